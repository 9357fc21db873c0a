// A slow, plain model of R3 to R15, written from the spec's words. It walks the whole book after
// every message, and shares no code with the program.

pub data Starters { home: List<Text>, away: List<Text> }
pub data ShotPut { id: Text, time: Int, is_home: Bool, player: Text, points: Int }
pub data SubstitutionPut { id: Text, time: Int, is_home: Bool, leaving: Text, entering: Text }
pub data FloorPut { id: Text, time: Int, is_home: Bool, names: List<Text> }

pub type Step =
  | tick(Int)
  | shot(ShotPut)
  | substitution(SubstitutionPut)
  | floor(FloorPut)
  | void_shot(Text)
  | void_sub(Text)

type Item = shot(ShotPut) | substitution(SubstitutionPut) | floor(FloorPut)

fn Item.key(self) -> (Text, Text) {
  match self {
    :shot(shot) => ("shot", shot.id)
    :substitution(substitution) => ("sub", substitution.id)
    :floor(floor) => ("sub", floor.id)
  }
}

fn Item.time(self) -> Int {
  match self {
    :shot(shot) => shot.time
    :substitution(substitution) => substitution.time
    :floor(floor) => floor.time
  }
}

table Item.rank(self) -> Int {
  :shot(_)         => 1
  :substitution(_) => 2
  :floor(_)        => 3
}

pub fn letter(is_home: Bool) -> Text {
  if is_home { "H" } else { "A" }
}

pub type Model {
  starters: Starters,
  is_order_sent: Bool,
  watermark: Int = -1,
  highest_tick: Int = 0,
  waiting: List<Item> = [],
  book: List<Item> = [],
  queues: Map<Text, List<Text>> = Map(),  // Each feed's IDs, in the order that they took turns.
  printed: List<(Text, Text)> = [],       // Each log line's ID, and its row or "VOID".
}

pub fn Model.new(starters: Starters, is_order_sent: Bool) -> Model {
  Model { starters, is_order_sent }
}

pub fn Model.waiting_count(self, feed: Str) -> Int { @waiting.count(item => item.key().0 == feed) }

// Returns the log lines.
pub fn Model.handle(edit self, step: Step) -> Text {
  match step {
    :tick(time) => {
      @watermark = max(@watermark, time)
      @highest_tick = max(@highest_tick, time)
    }
    :shot(shot) => @put(:shot(shot))
    :substitution(substitution) => @put(:substitution(substitution))
    :floor(floor) => @put(:floor(floor))
    :void_shot(id) => @void(("shot", id))
    :void_sub(id) => @void(("sub", id))
  }

  @update()
}

pub fn Model.end_clock(edit self) -> Text {
  @watermark = Int.max_value()
  @update()
}

fn Model.put(edit self, item: Item) {
  is_correction = (@waiting + @book).any(other => other.key() == item.key())
  if not is_correction { @queues.get_or_insert(item.key().0, []).push(item.key().1) }
  @waiting.retain(other => other.key() != item.key())
  @waiting.push(item)
}

fn Model.void(edit self, key: (Text, Text)) {
  @waiting.retain(item => item.key() != key)
  @book.retain(item => item.key() != key)
}

fn Model.update(edit self) -> Text {
  for item in @waiting.filter(each => each.time() <= @watermark) {
    @void(item.key())
    @book.push(item)
  }

  // These orders mean nothing, but let run_model.tests see that two models are the same.
  @waiting.sort_by(item => item.key())
  @book.sort_by(item => item.key())

  rows = @walk().rows
  var lines = ""
  for id in Set.of(@printed.map(line => line.0)).keys() {
    is_in_book = rows.any(row => row.0 == id)
    if not is_in_book and @last_line(id) is some(last) and last != "VOID" {
      lines += "VOID {id} {@print(id, "VOID")}\n"
    }
  }

  for (id, row) in rows {
    last = @last_line(id)
    word = if last is none { "SHOT" } else { "REVISE" }
    if last != row { lines += "{word} {id} {@print(id, row)} {row}\n" }
  }

  lines
}

fn Model.last_line(self, id: Text) -> Text? { (try @printed.last_where(line => line.0 == id)).1 }

// Returns the line's version.
fn Model.print(edit self, id: Text, row: Text) -> Int {
  @printed.push((id, row))
  @printed.count(line => line.0 == id)
}

pub data Player {
  is_on_floor: Bool = false,
  points: Int = 0,
  plus_minus: Int = 0,
  seconds: Int = 0,
}

pub data Unit { seconds: Int = 0, scored: Int = 0, conceded: Int = 0 }

pub data Walk {
  rows: List<(Text, Text)> = [],  // Each shot's ID and row.
  skipped: List<Text> = [],
  changed: List<Text> = [],                    // Each CHANGED line's fields.
  players: Map<(Text, Text), Player> = Map(),  // By team and name.
  units: Map<(Text, Text), Unit> = Map(),      // By team and names.
  now: Int = 0,
  home: Int = 0,
  away: Int = 0,
}

fn Walk.lineup(self, team: Text) -> List<Text> {
  @players.keys().filter(key => key.0 == team and @players[key].is_on_floor).map(key => key.1)
}

fn Walk.names(self, team: Text) -> Text { @lineup(team).sorted().join(",") }

fn Walk.play_until(edit self, time: Int) {
  if time <= @now { return }
  for team in ["H", "A"] {
    @units.get_or_insert((team, @names(team)), Unit {}).seconds += time - @now
    for name in @lineup(team) { @players[(team, name)].seconds += time - @now }
  }

  @now = time
}

// The last step of game order. With `order sent`, the ID has no part in it.
fn Model.tiebreak(self, item: Item) -> (Int, Text) {
  (feed, id) = item.key()
  if not @is_order_sent { return (0, id) }
  (@queues[feed].find_last_where(each => each == id) else panic("it took a turn"), "")
}

pub fn Model.walk(self) -> Walk {
  var walk = Walk {}
  for name in @starters.home { walk.players[("H", name)] = Player { is_on_floor: true } }
  for name in @starters.away { walk.players[("A", name)] = Player { is_on_floor: true } }

  for item in @book.sorted_by(each => (each.time(), each.rank(), @tiebreak(each))) {
    match item {
      :shot(shot) => walk.shoot(shot)
      :substitution(substitution) => walk.substitute(substitution)
      :floor(floor) => walk.confirm(floor, @starters.home.size)
    }
  }

  walk.play_until(@highest_tick)
  walk
}

fn Walk.shoot(edit self, shot: ShotPut) {
  @play_until(shot.time)
  team = letter(shot.is_home)
  if shot.is_home { @home += shot.points } else { @away += shot.points }
  @players.get_or_insert((team, shot.player), Player {}).points += shot.points
  for name in @lineup(team) { @players[(team, name)].plus_minus += shot.points }
  other = letter(not shot.is_home)
  for name in @lineup(other) { @players[(other, name)].plus_minus -= shot.points }
  @units.get_or_insert((team, @names(team)), Unit {}).scored += shot.points
  @units.get_or_insert((other, @names(other)), Unit {}).conceded += shot.points

  var row = "{shot.time} {team} {shot.player} {shot.points} {@home}-{@away}"
  row += " {@names("H")} {@names("A")}"
  if not @lineup(team).has(shot.player) { row += " off" }
  @rows.push((shot.id, row))
}

fn Walk.substitute(edit self, substitution: SubstitutionPut) {
  team = letter(substitution.is_home)
  if @lineup(team).has(substitution.leaving) and not @lineup(team).has(substitution.entering) {
    @play_until(substitution.time)
    @players[(team, substitution.leaving)].is_on_floor = false
    @players.get_or_insert((team, substitution.entering), Player {}).is_on_floor = true
  } else {
    @skipped.push(substitution.id)
  }
}

fn Walk.confirm(edit self, floor: FloorPut, starter_count: Int) {
  if floor.names.size != starter_count {
    @skipped.push(floor.id)
    return
  }

  @play_until(floor.time)
  team = letter(floor.is_home)
  gone = Set.of(@lineup(team)).difference(Set.of(floor.names)).keys().sorted().join(",")
  come = Set.of(floor.names).difference(Set.of(@lineup(team))).keys().sorted().join(",")
  if come != "" {
    @changed.push("{floor.id} {floor.time} {team} {gone} {come}")
  }

  for name in @lineup(team) { @players[(team, name)].is_on_floor = false }
  for name in floor.names {
    @players.get_or_insert((team, name), Player {}).is_on_floor = true
  }
}

fn clock(seconds: Int) -> Text { "{seconds / 60}:{seconds % 60 / 10}{seconds % 10}" }

fn Walk.minutes(self) -> Text {
  var lines = ""
  for key in @players.keys().sorted_by(each => (each.0 == "A", each.1)) {
    lines += "TIME {key.0} {key.1} {clock(@players[key].seconds)}\n"
  }

  for key in @units.keys().sorted_by(each => (each.0 == "A", -@units[each].seconds, each.1)) {
    unit = @units[key]
    lines += "UNIT {key.0} {key.1} {clock(unit.seconds)} {unit.scored} {unit.conceded}\n"
  }

  lines
}

pub const feed_names: List<Text> = ["clock", "shot", "sub"]

// `states` and `failures` have an item for each feed.
pub fn Model.summary(self, states: [Text], failures: [Int], reports_minutes: Bool) -> Text {
  var lines = ""
  for item in @waiting.sorted_by(each => (each is not :shot(_), each.time(), each.key().1)) {
    lines += "HELD {item.key().0} {item.key().1}\n"
  }

  walk = @walk()
  for id in walk.skipped { lines += "SKIPPED {id}\n" }
  for fields in walk.changed { lines += "CHANGED {fields}\n" }
  for team in ["H", "A"] {
    for (_, name) in walk.players.keys().filter(key => key.0 == team).sorted() {
      player = walk.players[(team, name)]
      balance = if player.plus_minus > 0 { "+{player.plus_minus}" } else { "{player.plus_minus}" }
      lines += "PLAYER {team} {name} {player.points} {balance}\n"
    }
  }

  if reports_minutes { lines += walk.minutes() }
  lines += "FINAL {walk.home}-{walk.away}\n"
  for index, feed in feed_names { lines += "FEED {feed} {states[index]} {failures[index]}\n" }
  lines
}

pub fn Starters.lines(self) -> Text {
  "starters H {@home.join(" ")}\nstarters A {@away.join(" ")}\n"
}

// The step as a scenario file has it: its feed, and its outcome.
pub fn Step.words(self) -> (Text, Text) {
  match self {
    :tick(time) => ("clock", "tick {time}")
    :shot(s) => ("shot", "put {s.id} {s.time} {letter(s.is_home)} {s.player} {s.points}")
    :substitution(s) => ("sub", "put {s.id} {s.time} {letter(s.is_home)} {s.leaving} {s.entering}")
    :floor(f) => ("sub", "floor {f.id} {f.time} {letter(f.is_home)} {f.names.join(" ")}")
    :void_shot(id) => ("shot", "void {id}")
    :void_sub(id) => ("sub", "void {id}")
  }
}
