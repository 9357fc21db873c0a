// These timelines keep a running total of their numbers.
type Totals = Timeline<Number, Int>

data Number { value: Int }

Number is Ranked {
  fn rank(self) -> u8 { 0 }
}

fn number(id: Text, time: GameTime, value: Int, turn: Size = 0) -> Event<Number> {
  Event { time, turn, id, play: Number { value } }
}

fn changes(edit totals: Totals) -> Text {
  totals
    .settle((before, _, play) => (before else 0) + play.value)
    .map(((place, total)) => "{place.id}={total}")
    .join(" ")
}

fn three_numbers() -> Totals {
  var totals: Totals = Timeline.new()
  for event in [number("c", 30, 4), number("a", 10, 1), number("b", 20, 2)] { totals.put(event) }
  expect changes(edit totals) == "a=1 b=3 c=7"
  totals
}

test "an exact repeat, or removing an unknown ID, changes nothing" {
  var totals = three_numbers()
  totals.put(number("b", 20, 2))
  expect not totals.remove("z")
  expect changes(edit totals) == ""
}

test "a removal changes the states after it" {
  var totals = three_numbers()
  expect totals.remove("a")
  expect changes(edit totals) == "b=2 c=6"
}

test "an event that moves changes only the states that it passes" {
  var totals = three_numbers()
  totals.put(number("a", 25, 1))
  expect changes(edit totals) == "b=2 a=3"
  expect totals.events().map(event => event.id) == ["b", "a", "c"]
}

test "a walk that stops early doesn't hide a later change" {
  var totals = three_numbers()
  totals.put(number("d", 40, 1))
  totals.put(number("first", 0, 0))
  expect changes(edit totals) == "first=0 d=8"
}

test "the events of a second are walked by turn, and still found by ID" {
  var totals: Totals = Timeline.new()
  for turn, id in ["c", "b", "a"] { totals.put(number(id, 10, 1, turn)) }

  expect changes(edit totals) == "c=1 b=2 a=3"
  expect totals.remove("b")
  expect changes(edit totals) == "a=2"
}
