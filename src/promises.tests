// P4 and P5, over whole runs of generated scenarios with all three readers at work.
import random
import sim
import ./feeds { Outside }
import ./joiner { Joiner }
import ./model { Model, Step }
import ./playback { Cues, Playback }
import ./readers
import ./run { Run }
import ./scenario
import ./summary

type SmallCapacity = Int where 1 <= it <= 5

// Gives each step a delay, and now and then a failed call first. No call can time out, and no feed
// can go down. Returns the file, and each feed's failures.
fn scenario_file(steps: [Step], capacity: Int, seed: u64) -> (Text, List<Int>) {
  var rng = random.new(seed), failed = List<Text>()
  names = model.starters.join(" ")
  var file = "starters H {names}\nstarters A {names}\nbuffer {capacity}\ntimeout 86400000\n"
  for step in steps {
    (feed, outcome) = step.words()
    if rng.below(10) == 0 {
      file += "{feed} {100 * rng.below(3)} fail\n"
      failed.push(feed)
    }

    file += "{feed} {100 * rng.below(3).pow(3)} {outcome}\n"
  }

  (file, ["clock", "shot", "sub"].map(feed => failed.count(each => each == feed)))
}

// Returns the finished run, and its log.
fn play(file: Str) -> (Run, Text) {
  given = scenario.parse(file)
  var run = Run(Joiner(given.starters, given.capacity), given.policy), log = ""
  with Cues = copy given.script, Outside = Playback {} {
    readers.follow(edit run, lines => log.add(lines))
  }

  (run, log)
}

// What a reader of the log believes in the end: the last row of each ID that isn't voided.
fn last_rows(log: Str) -> Map<Text, Text> {
  var rows = Map<Text, Text>(), versions = Map<Text, Int>()
  for line in log.lines() {
    fields = line.split(' ').list()
    id = fields[1]
    versions.increment(id)
    expect fields[2] == "{versions[id]}"  // R10
    if fields[0] == "VOID" {
      expect rows.swap_remove(id) is not none
    } else {
      row = fields[3..].join(" ")
      expect rows.get(id) != row
      rows[id] = row
    }
  }

  rows
}

fn expect_whole_game(steps: [Step], failures: [Int], run: Run, log: Str) {
  // The model knows nothing of the delays or the capacity.
  var plain = Model()
  for step in steps { _ = plain.handle(step) }
  _ = plain.end_clock()

  expect last_rows(log) == Map.of_pairs(plain.walk().rows)  // P4
  expect summary.text(run) == plain.summary(failures)       // P5
}

test "P4, P5: any delays and capacity give the same rows and summary" (
  seed: u64,
  capacity: SmallCapacity,
) {
  steps = model.random_steps(seed, 40)
  (file, failures) = scenario_file(steps, capacity, seed +% 1)
  (run, log) = play(file)
  expect_whole_game(steps, failures, run, log)
}

test "P4, P5: so does any order of the tasks" {
  steps = model.random_steps(7, 40)
  (file, failures) = scenario_file(steps, 2, 8)
  (run, log) = simulate(only: [], () => play(file))
  expect_whole_game(steps, failures, run, log)
}

// The model's book, if it has just the events that are in this run's.
fn model_of_book(run: Run) -> Model {
  var plain = Model()
  for event in run.joiner.book.shots.events() {
    _ = plain.handle(:shot(model.ShotPut {
      id: model.Id.from_name(event.place.id) else panic("the ID is the model's"),
      time: event.place.time,
      is_home: event.play.team is :home,
      player: player(event.play.player),
      points: event.play.points,
    }))
  }

  for event in run.joiner.book.subs.events() {
    _ = plain.handle(:sub(model.SubPut {
      id: model.Id.from_name(event.place.id) else panic("the ID is the model's"),
      time: event.place.time,
      is_home: event.play.team is :home,
      leaving: player(event.play.leaving),
      entering: player(event.play.entering),
    }))
  }

  _ = plain.end_clock()
  plain
}

fn player(name: Str) -> model.Name {
  model.Name.from_name(name) else panic("the name is the model's")
}

test "P4: the log matches the book when a run is stopped, or feeds time out and go down" (
  seed: u64,
  capacity: SmallCapacity,
) {
  (file, _) = scenario_file(model.random_steps(seed, 40), capacity, seed +% 1)
  ending = each("stop {seed % 4000}\ntimeout 2000", "retries 1\ntimeout 500")
  (run, log) = play(file.replace("timeout 86400000", ending))
  expect last_rows(log) == Map.of_pairs(model_of_book(run).walk().rows)
}
