// Reads and checks a scenario file.
import ./buffer { Capacity }
import ./feeds { Feed, Message }
import ./game { Event, FloorCheck, GameTime, Move, Points, Shot, Substitution, Team }
import ./health { Policy, Retries }
import ./joiner { Joiner }
import ./lineup { Lineups, is_distinct }
import ./ordering { Order }
import ./playback { Outcome, Script, Step }
import ./run { Run }

const default_capacity = 64
const max_ms = 86_400_000
const max_lineup_size = 5
const max_name_size = 32
const separators = ascii_set(" \t")
const name_bytes = ascii_set_where(c => c is 'a'..='z' | 'A'..='Z' | '0'..='9' | '_' | '-')

pub data Scenario {
  starters: Lineups,
  capacity: Capacity,
  policy: Policy,
  reports_minutes: Bool,
  order: Order,
  script: Script,
}

pub fn Scenario.new_run(self) -> Run {
  proved require @starters.is_legal()

  Run(Joiner(@starters, @capacity, @order), @policy)
}

pub type Malformed = line(Int) | starters

pub Malformed is Shown {
  fn text(self) -> LogLine {
    match self {
      :line(number) => "malformed line {number}"
      :starters => "malformed starters"
    }
  }
}

type BadLine {}

// What the lines so far have said. A setting is none until its line is read.
type Draft {
  home: List<Text>? = none,
  away: List<Text>? = none,
  capacity: Capacity? = none,
  timeout: Duration? = none,
  retries: Retries? = none,
  backoff: Duration? = none,
  stop: Duration? = none,
  reports_minutes: Bool? = none,
  order: Order? = none,
  script: Script = Script(),
}
  claim if @home is some(names) { is_distinct(names) }
  claim if @away is some(names) { is_distinct(names) }

pub fn parse(file: [u8]) -> Scenario {
  claim if succeeds { result.starters.is_legal() }

  // Only a comment can have bytes that aren't ASCII, so it doesn't matter what replaces them.
  text = file.utf8_lossy().replace("\r\n", "\n")
  var draft = Draft {}, line_number = 0
  for line in text.split('\n') {
    line_number += 1
    fields = line.split_in(separators).filter(field => not field.is_empty())
    if fields.is_empty() or fields[0].starts_with("#") { continue }
    draft.add_line(fields) catch BadLine(_) { fail Malformed.line(line_number) }
  }

  draft.finish()
}

fn Draft.add_line(edit self, fields: [Str]) {
  match fields {
    ["starters", team, ..] => match parse_team(team) {
      :home => set_once(edit @home, parse_lineup(fields[2..]))
      :away => set_once(edit @away, parse_lineup(fields[2..]))
    }
    ["buffer", size] =>
      set_once(edit @capacity, Capacity.of(parse_number(size)) else fail BadLine {})
    ["retries", count] =>
      set_once(edit @retries, Retries.of(parse_number(count)) else fail BadLine {})
    ["timeout", ms] => set_once(edit @timeout, parse_ms(ms, at_least: 1))
    ["backoff", ms] => set_once(edit @backoff, parse_ms(ms))
    ["stop", ms] => set_once(edit @stop, parse_ms(ms))
    ["report", "minutes"] => set_once(edit @reports_minutes, true)
    ["order", "sent"] => set_once(edit @order, :as_sent)
    [name, ms, ..] => {
      feed = Feed.from_name(name) else fail BadLine {}
      @script.add_step(feed, Step {
        delay: parse_ms(ms),
        outcome: parse_outcome(feed, fields[2..]),
      })
    }
    else => fail BadLine {}
  }
}

fn set_once<T>(edit setting: T?, take value: T) {
  if setting is not none { fail BadLine {} }
  setting = value
}

fn Draft.finish(take self) -> Scenario {
  (some(home), some(away)) = (@home, @away) else fail Malformed.starters
  if home.size != away.size { fail Malformed.starters }
  if @stop is some(delay) { @script.stop_after(delay) }

  defaults = Policy {}
  Scenario {
    starters: Lineups(home, away),
    capacity: @capacity else default_capacity,
    policy: Policy {
      timeout: @timeout else defaults.timeout,
      retries: @retries else defaults.retries,
      backoff: @backoff else defaults.backoff,
    },
    reports_minutes: @reports_minutes else false,
    order: @order else :by_id,
    script: take @script,
  }
}

fn parse_outcome(feed: Feed, fields: [Str]) -> Outcome {
  match fields {
    ["fail"] => :failure
    ["silence"] => :silence
    ["end"] => :message(:end)
    else => :message(parse_message(feed, fields))
  }
}

fn parse_message(feed: Feed, fields: [Str]) -> Message {
  match (feed, fields) {
    (:clock, ["tick", time]) => :tick(parse_time(time))
    (:shot, ["put", id, time, team, player, points]) => {
      play = Shot {
        team: parse_team(team),
        player: parse_name(player),
        points: Points.of(parse_number(points)) else fail BadLine {},
      }

      :shot(:put(parse_event(id, time, play)))
    }
    (:sub, ["put", id, time, team, leaving, entering]) => {
      play = Substitution {
        team: parse_team(team),
        leaving: parse_name(leaving),
        entering: parse_name(entering),
      }

      :move(:put(parse_event(id, time, Move.substitution(play))))
    }
    (:sub, ["floor", id, time, team, ..]) => {
      play = FloorCheck(parse_team(team), parse_lineup(fields[4..]))
      :move(:put(parse_event(id, time, Move.floor_check(play))))
    }
    (:shot, ["void", id]) => :shot(:void(parse_name(id)))
    (:sub, ["void", id]) => :move(:void(parse_name(id)))
    else => fail BadLine {}
  }
}

fn parse_lineup(fields: [Str]) -> List<Text> {
  claim if succeeds { is_distinct(result) }

  if not 1 <= fields.size <= max_lineup_size { fail BadLine {} }
  names = fields.map(field => parse_name(field))
  if Set.of(names).size < names.size { fail BadLine {} }
  names
}

fn parse_event<Play>(id: Str, time: Str, take play: Play) -> Event<Play> {
  Event { time: parse_time(time), id: parse_name(id), play }
}

// An ID or a player's name.
fn parse_name(field: Str) -> Text {
  if field.size > max_name_size or not field.bytes.all(c => name_bytes.has(c)) { fail BadLine {} }
  copy field
}

fn parse_team(field: Str) -> Team {
  Team.all.first_where(team => team.letter == field) else fail BadLine {}
}

fn parse_time(field: Str) -> GameTime { GameTime.of(parse_number(field)) else fail BadLine {} }

fn parse_ms(field: Str, at_least: Int = 0) -> Duration {
  ms = parse_number(field)
  if not at_least <= ms <= max_ms { fail BadLine {} }
  Duration.from_ms(ms)
}

fn parse_number(field: Str) -> Int { field.parse_digits(10) else fail BadLine {} }
