import ./game { Shot }

fn event(id: Text, time: GameTime, turn: Size = 0) -> Event<Shot> {
  Event { time, turn, id, play: Shot { team: :home, player: "a", points: 2 } }
}

fn ids(events: [Event<Shot>]) -> Text { events.map(each => each.id).join(" ") }

test "an event at the watermark is released, and a later one is kept" {
  (released, kept) = release([event("c", 11), event("a", 10), event("b", 0)], 10)
  expect ids(released) == "a b" and ids(kept) == "c"
}

test "nothing is due before the first tick, and everything is after the clock's end" {
  waiting: List<Event<Shot>> = [event("a", 0), event("b", game.max_time)]
  expect ids(release(waiting, before_game).1) == "a b"
  expect ids(release(waiting, after_game).0) == "a b"
}

test "events wait by time and then ID, and leave room when they go" {
  var buffer = Buffer.new<Shot>(3)
  for each in [event("s2", 5), event("s10", 5), event("t", 4)] { buffer.hold(each) }
  expect ids(buffer.events) == "t s10 s2" and not buffer.has_room()

  buffer.discard("unknown")
  expect not buffer.has_room()
  buffer.discard("s10")
  expect ids(buffer.events) == "t s2" and buffer.has_room()

  expect ids(buffer.take_due(4)) == "t"
  buffer.discard("t")
  expect ids(buffer.events) == "s2"
}

test "a turn counts for more than an ID, and for less than a time" {
  var buffer = Buffer.new<Shot>(3)
  for turn, (id, time) in [("s9", 5), ("s10", 5), ("t", 4)] { buffer.hold(event(id, time, turn)) }

  expect ids(buffer.events) == "t s9 s10"
  buffer.discard("s10")
  expect ids(buffer.events) == "t s9"
}
