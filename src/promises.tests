// P4, P5, P10 and P12, over whole runs of generated scenarios with all three readers at work.
import random
import sim
import tasks
import ./feeds { Feeds, Operator }
import ./games { Game }
import ./model { Model }
import ./playback { Cues, Playback }
import ./readers
import ./run { Run }
import ./scenario
import ./summary

type SmallCapacity = Int where 1 <= it <= 5

// Gives each step a delay, and now and then a failed call first. No call can time out, and no feed
// can go down. Returns the file, and each feed's failures.
fn scenario_file(game: Game, capacity: Int, seed: u64) -> (Text, List<Int>) {
  var rng = random.new(seed), failed = List<Text>()
  var file = "{game.starters.lines()}buffer {capacity}\ntimeout 86400000\n"
  if game.is_order_sent { file += "order sent\n" }
  for step in game.steps {
    (feed, outcome) = step.words()
    if rng.below(10) == 0 {
      file += "{feed} {100 * rng.below(3)} fail\n"
      failed.push(feed)
    }

    file += "{feed} {100 * rng.below(3).pow(3)} {outcome}\n"
  }

  (file, ["clock", "shot", "sub"].map(feed => failed.count(each => each == feed)))
}

shared port Written = Transcript { add, text }

type Transcript { lines: Text = "" }

fn Transcript.add(edit self, lines: Str) { @lines.add(lines) }
fn Transcript.text(self) -> Text { @lines }

// Returns the finished run, and its log. Each test that calls this runs with fast and slow output.
fn play(file: Str) -> (Run, Text) { play_with(file, write_time: each(0s, 250ms)) }

fn play_with(file: Str, write_time: Duration) -> (Run, Text) {
  given = scenario.parse(file)
  var run = given.new_run()
  with Cues = copy given.script, Feeds, Operator = Playback {}, Written = Transcript {} {
    readers.follow(edit run, lines => {
      if write_time > 0s { expect tasks.sleep(write_time) is :woke }
      Written.add(lines)
    })

    (run, Written.text())
  }
}

// What a reader of the log believes in the end: the last row of each ID that isn't voided.
fn last_rows(log: Str) -> Map<Text, Text> {
  var rows = Map<Text, Text>(), versions = Map<Text, Int>()
  for line in log.lines() {
    fields = line.split(' ').list()
    id = fields[1]
    versions.increment(id)
    expect fields[2] == "{versions[id]}"  // R10
    if fields[0] == "VOID" {
      expect rows.swap_remove(id) is not none
    } else {
      row = fields[3..].join(" ")
      expect rows.get(id) != row
      rows[id] = row
    }
  }

  rows
}

fn expect_whole_game(game: Game, failures: [Int], run: Run, log: Str) {
  // The model knows nothing of the delays or the capacity.
  var plain = Model(game.starters, game.is_order_sent)
  for step in game.steps { _ = plain.handle(step) }
  _ = plain.end_clock()

  expect last_rows(log) == Map.of_pairs(plain.walk().rows)  // P4

  // P5
  for reports_minutes in [false, true] {
    expect summary.pages(run, reports_minutes).join("")
      == plain.summary(["ended", "ended", "ended"], failures, reports_minutes)
  }
}

test "P4, P5: any delays and capacity give the same rows and summary" (
  seed: u64,
  capacity: SmallCapacity,
) {
  game = games.either(seed, 40)
  (file, failures) = scenario_file(game, capacity, seed +% 1)
  (run, log) = play(file)
  expect_whole_game(game, failures, run, log)
}

test "P4, P5: any order of the tasks gives the same rows and summary" {
  game = games.either(7, 40)
  (file, failures) = scenario_file(game, 2, 8)
  (run, log) = simulate(only: [], () => play(file))
  expect_whole_game(game, failures, run, log)
}

// All that a game prints, with the delays that the seed gives it.
fn whole_output(game: Game, capacity: Int, seed: u64) -> Text {
  (run, log) = play_with(scenario_file(game, capacity, seed).0, write_time: 0s)
  log + summary.pages(run, reports_minutes: true).join("")
}

fn with_new_id(line: Str, new_ids: Map<Text, Text>) -> Text {
  fields = line.split(' ').list()
  if not ["SHOT", "REVISE", "VOID", "SKIPPED", "CHANGED"].has(fields[0]) { return line }
  "{fields[0]} {new_ids[fields[1]]} {fields[2..].join(" ")}".trim_end()
}

test "P10: with order sent, renaming the IDs changes nothing else in the output" (
  seed: u64,
  capacity: SmallCapacity,
) {
  sim.set_max_delay(0ms)
  game = Game { ..games.either(seed, 40), is_order_sent: true }
  new_ids = games.shuffled_ids(seed +% 2)
  output = whole_output(game, capacity, seed +% 1)
  expect whole_output(game.renamed(new_ids), capacity, seed +% 1)
    == output.lines().map(line => "{with_new_id(line, new_ids)}\n").join("")
}

fn summary_lines(file: Str) -> List<Text> {
  run = play_with(file, write_time: 0s).0
  summary.pages(run, reports_minutes: true).join("").lines().map(line => copy line)
}

test "P12: voiding a refused event changes nothing in the summary but its SKIPPED line" (
  seed: u64,
) {
  (file, _) = scenario_file(games.either(seed, 16), 64, seed +% 1)
  lines = summary_lines(file)
  for line in lines {
    id = line.strip_prefix("SKIPPED ") else continue
    expect summary_lines("{file}sub 0 void {id}\n") == lines.filter(other => other != line)
  }
}

// The model's book, if it has just the events that are in this run's.
fn model_of_book(run: Run, game: Game) -> Model {
  var plain = Model(game.starters, game.is_order_sent)
  for event in run.joiner.book.shots.events() {
    _ = plain.handle(:shot(model.ShotPut {
      id: event.id,
      time: event.time,
      is_home: event.play.team is :home,
      player: event.play.player,
      points: event.play.points,
    }))
  }

  for event in run.joiner.book.moves.events() {
    (id, time, is_home) = (event.id, event.time, event.play.team() is :home)
    _ = plain.handle(match event.play {
      :substitution(substitution) => :substitution(model.SubstitutionPut {
        id,
        time,
        is_home,
        leaving: substitution.leaving,
        entering: substitution.entering,
      })
      :floor_check(check) => :floor(model.FloorPut { id, time, is_home, names: check.players })
    })
  }

  _ = plain.end_clock()
  plain
}

test "P4: the log matches the book when a run is stopped, or feeds time out and go down" (
  seed: u64,
  capacity: SmallCapacity,
) {
  game = games.either(seed, 40)
  (file, _) = scenario_file(game, capacity, seed +% 1)
  ending = each("stop {seed % 4000}\ntimeout 2000", "retries 1\ntimeout 500")
  (run, log) = play(file.replace("timeout 86400000", ending))
  expect last_rows(log) == Map.of_pairs(model_of_book(run, game).walk().rows)
}
