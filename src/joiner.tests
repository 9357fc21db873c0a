import ./game { Event, Place, Team }
import ./model { Model, Step }

fn team(is_home: Bool) -> Team {
  if is_home { :home } else { :away }
}

fn message_of(step: Step) -> (Feed, Message) {
  match step {
    :tick(time) => (:clock, :tick(time))
    :shot(put) => {
      play = Shot { team: team(put.is_home), player: put.player.name, points: put.points }
      (:shot, :shot(:put(Event { place: Place { time: put.time, id: put.id.name }, play })))
    }
    :sub(put) => {
      play = Substitution {
        team: team(put.is_home),
        leaving: put.leaving.name,
        entering: put.entering.name,
      }

      (:sub, :sub(:put(Event { place: Place { time: put.time, id: put.id.name }, play })))
    }
    :void_shot(id) => (:shot, :shot(:void(id.name)))
    :void_sub(id) => (:sub, :sub(:void(id.name)))
  }
}

// Gives the joiner and the model each step whose feed has room, and then ends the clock.
fn compare_with_model(steps: [Step], capacity: Capacity) {
  var joiner = Joiner(Lineups(model.starters, model.starters), capacity), plain = Model()
  for step in steps {
    (feed, message) = message_of(step)
    expect joiner.has_room(feed) == (plain.waiting_count(feed.name) < capacity)
    if not joiner.has_room(feed) { continue }

    expect joiner.handle(feed, message) == plain.handle(step)
    expect joiner.waiting_shots.events.size <= capacity  // P5
    expect joiner.waiting_subs.events.size <= capacity
  }

  expect joiner.handle(:shot, :end) == "" and joiner.handle(:sub, :end) == ""
  expect joiner.handle(:clock, :end) == plain.end_clock()
}

type SmallCapacity = Int where 1 <= it <= 5

test "every message gives the model's log lines" (steps: List<Step>, capacity: SmallCapacity) {
  compare_with_model(steps, capacity)
}

// Generated lists are mostly too short to fill the book and then correct it.
test "long games give the model's log lines" (seed: u64, capacity: SmallCapacity) {
  compare_with_model(model.random_steps(seed, 60), capacity)
}
