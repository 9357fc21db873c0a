import ./game { Event, FloorCheck, Substitution, Team }
import ./games { Game, SmallCapacity }
import ./model { FloorPut, Model, ShotPut, Step, SubstitutionPut }

fn team(is_home: Bool) -> Team {
  if is_home { :home } else { :away }
}

fn message_of(step: Step) -> (Feed, Message) {
  match step {
    :tick(time) => (:clock, :tick(time))
    :shot(put) => {
      play = Shot { team: team(put.is_home), player: put.player, points: put.points }
      (:shot, :shot(:put(Event { time: put.time, id: put.id, play })))
    }
    :substitution(put) => {
      play = Substitution { team: team(put.is_home), leaving: put.leaving, entering: put.entering }
      (:sub, :move(:put(Event { time: put.time, id: put.id, play: :substitution(play) })))
    }
    :floor(put) => {
      play = FloorCheck(team(put.is_home), put.names)
      (:sub, :move(:put(Event { time: put.time, id: put.id, play: :floor_check(play) })))
    }
    :void_shot(id) => (:shot, :shot(:void(id)))
    :void_sub(id) => (:sub, :move(:void(id)))
  }
}

// Gives the joiner and the model each step whose feed has room, and then ends the clock.
fn compare_with_model(game: Game, capacity: Capacity) {
  order: Order = if game.is_order_sent { :as_sent } else { :by_id }
  var joiner = Joiner(Lineups(game.starters.home, game.starters.away), capacity, order)
  var plain = Model(game.starters, game.is_order_sent)
  for step in game.steps {
    (feed, message) = message_of(step)
    expect joiner.has_room(feed) == (plain.waiting_count(feed.name) < capacity)
    if not joiner.has_room(feed) { continue }

    expect joiner.handle(feed, message) == plain.handle(step)
    expect joiner.waiting_shots.events.size <= capacity  // P5
    expect joiner.waiting_moves.events.size <= capacity
  }

  expect joiner.handle(:shot, :end) == "" and joiner.handle(:sub, :end) == ""
  expect joiner.handle(:clock, :end) == plain.end_clock()
}

// These types have few values, so that generated steps often meet, and a failure shrinks well.
type Id = s1 | s10 | s2 | t
type Name = a | b | c | d
type Second = Int where 0 <= it <= 5
type Worth = Int where 0 <= it <= 3

type SmallStep =
  | tick(Second)
  | shot(Id, Second, Bool, Name, Worth)
  | substitution(Id, Second, Bool, Name, Name)
  | floor(Id, Second, Bool, Name, Name)
  | void_shot(Id)
  | void_sub(Id)

fn SmallStep.step(self) -> Step {
  match self {
    :tick(time) => :tick(time)
    :shot(id, time, is_home, player, points) =>
      :shot(ShotPut { id: id.name, time, is_home, player: player.name, points })
    :substitution(id, time, is_home, leaving, entering) => :substitution(SubstitutionPut {
      id: id.name,
      time,
      is_home,
      leaving: leaving.name,
      entering: entering.name,
    })
    :floor(id, time, is_home, first, second) => {
      names: List<Text> = if first == second { [first.name] } else { [first.name, second.name] }
      :floor(FloorPut { id: id.name, time, is_home, names })
    }
    :void_shot(id) => :void_shot(id.name)
    :void_sub(id) => :void_sub(id.name)
  }
}

test "every message gives the model's log lines" (steps: List<SmallStep>, capacity: SmallCapacity) {
  game = Game {
    starters: games.small_starters,
    steps: steps.map(small => small.step()),
    is_order_sent: each(false, true),
  }

  compare_with_model(game, capacity)
}

// Generated lists are mostly too short to fill the book and then correct it.
test "long games give the model's log lines" (seed: u64, capacity: SmallCapacity) {
  compare_with_model(games.either(seed, 60), capacity)
}

test "games whose buffers never fill give the model's log lines" (seed: u64) {
  compare_with_model(games.wide(seed, 100), 64)
}
