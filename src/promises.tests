// P4, P5, P10 and P12, over whole runs of generated scenarios with all three readers at work.
import sim
import tasks
import ./feeds { Feeds, Operator }
import ./games { Game, SmallCapacity }
import ./model { Model }
import ./playback { Cues, Playback }
import ./readers
import ./run { Run }
import ./run_model { Cue, Plan }
import ./scenario
import ./summary

shared port Written = Transcript { add, text }

type Transcript { lines: Text = "" }

fn Transcript.add(edit self, lines: Str) { @lines.add(lines) }
fn Transcript.text(self) -> Text { @lines }

// Returns the finished run, and its log. Each test that calls this runs with fast and slow output.
fn play(plan: Plan) -> (Run, Text) { play_with(plan, write_time: each(0s, 250ms)) }

fn play_with(plan: Plan, write_time: Duration) -> (Run, Text) {
  given = scenario.parse(plan.file())
  var run = given.new_run()
  with Cues = copy given.script, Feeds, Operator = Playback {}, Written = Transcript {} {
    readers.follow(edit run, lines => {
      if write_time > 0s { expect tasks.sleep(write_time) is :woke }
      Written.add(lines)
    })

    (run, Written.text())
  }
}

// What a reader of the log believes in the end: the last row of each ID that isn't voided.
fn last_rows(log: Str) -> Map<Text, Text> {
  var rows = Map<Text, Text>(), versions = Map<Text, Int>()
  for line in log.lines() {
    fields = line.split(' ').list()
    id = fields[1]
    versions.increment(id)
    expect fields[2] == "{versions[id]}"  // R10
    if fields[0] == "VOID" {
      expect rows.swap_remove(id) is not none
    } else {
      row = fields[3..].join(" ")
      expect rows.get(id) != row
      rows[id] = row
    }
  }

  rows
}

fn expect_whole_game(game: Game, plan: Plan, run: Run, log: Str) {
  // The model knows nothing of the delays or the capacity.
  var plain = Model(game.starters, game.is_order_sent)
  for step in game.steps { _ = plain.handle(step) }
  _ = plain.end_clock()

  expect last_rows(log) == Map.of_pairs(plain.walk().rows)  // P4

  // P5
  failures = model.feed_names.map(
    feed => plan.cues.count(cue => cue.feed == feed and cue.outcome is :failure)
  )
  for reports_minutes in [false, true] {
    expect summary.pages(run, reports_minutes).join("")
      == plain.summary(["ended", "ended", "ended"], failures, reports_minutes)
  }
}

test "P4, P5: any delays and capacity give the same rows and summary" (
  seed: u64,
  capacity: SmallCapacity,
) {
  game = games.either(seed, 40)
  plan = game.calm_plan(seed +% 1, capacity)
  (run, log) = play(plan)
  expect_whole_game(game, plan, run, log)
}

test "P4, P5: any order of the tasks gives the same rows and summary" {
  game = games.either(7, 40)
  plan = game.calm_plan(8, capacity: 2)
  (run, log) = simulate(only: [], () => play(plan))
  expect_whole_game(game, plan, run, log)
}

// All that a game prints, with the delays that the seed gives it.
fn whole_output(game: Game, capacity: Int, seed: u64) -> Text {
  (run, log) = play_with(game.calm_plan(seed, capacity), write_time: 0s)
  log + summary.pages(run, reports_minutes: true).join("")
}

fn with_new_id(line: Str, new_ids: Map<Text, Text>) -> Text {
  fields = line.split(' ').list()
  if not ["SHOT", "REVISE", "VOID", "SKIPPED", "CHANGED"].has(fields[0]) { return line }
  "{fields[0]} {new_ids[fields[1]]} {fields[2..].join(" ")}".trim_end()
}

test "P10: with order sent, renaming the IDs changes nothing else in the output" (
  seed: u64,
  capacity: SmallCapacity,
) {
  sim.set_max_delay(0ms)
  game = Game { ..games.either(seed, 40), is_order_sent: true }
  new_ids = games.shuffled_ids(seed +% 2)
  output = whole_output(game, capacity, seed +% 1)
  expect whole_output(game.renamed(new_ids), capacity, seed +% 1)
    == output.lines().map(line => "{with_new_id(line, new_ids)}\n").join("")
}

fn summary_lines(plan: Plan) -> List<Text> {
  run = play_with(plan, write_time: 0s).0
  summary.pages(run, reports_minutes: true).join("").lines().map(line => copy line)
}

test "P12: voiding a refused event changes nothing in the summary but its SKIPPED line" (
  seed: u64,
) {
  plan = games.either(seed, 16).calm_plan(seed +% 1, capacity: 64)
  lines = summary_lines(plan)
  for line in lines {
    id = line.strip_prefix("SKIPPED ") else continue
    void = Cue { feed: "sub", delay: 0, outcome: :message(:void_sub(id)) }
    expect summary_lines(Plan { ..plan, cues: plan.cues + [void] })
      == lines.filter(other => other != line)
  }
}

// The model's book, if it has just the events that are in this run's.
fn model_of_book(run: Run, game: Game) -> Model {
  var plain = Model(game.starters, game.is_order_sent)
  for event in run.joiner.book.shots.events() {
    _ = plain.handle(:shot(model.ShotPut {
      id: event.id,
      time: event.time,
      is_home: event.play.team is :home,
      player: event.play.player,
      points: event.play.points,
    }))
  }

  for event in run.joiner.book.moves.events() {
    (id, time, is_home) = (event.id, event.time, event.play.team() is :home)
    _ = plain.handle(match event.play {
      :substitution(substitution) => :substitution(model.SubstitutionPut {
        id,
        time,
        is_home,
        leaving: substitution.leaving,
        entering: substitution.entering,
      })
      :floor_check(check) => :floor(model.FloorPut { id, time, is_home, names: check.players })
    })
  }

  _ = plain.end_clock()
  plain
}

test "P4: the log matches the book when a run is stopped, or feeds time out and go down" (
  seed: u64,
  capacity: SmallCapacity,
) {
  game = games.either(seed, 40)
  plan = game.calm_plan(seed +% 1, capacity)
  stopped = Plan { ..plan, stop: Int(seed % 4000), timeout: 2000 }
  failing = Plan { ..plan, retries: 1, timeout: 500 }
  (run, log) = play(each(stopped, failing))
  expect last_rows(log) == Map.of_pairs(model_of_book(run, game).walk().rows)
}
