// One feed's events in order, each with the state that a walk of them reaches there. After a
// change, only the stretch whose states differ is walked again.
import sorted { SortedMap }
import ./game { Event, GameTime, Place }

// `state` is none from when the event is put until the next `settle`.
data Entry<Play, State> { play: Play, state: State? }

pub type Timeline<Play, State> {
  entries: SortedMap<Place, Entry<Play, State>>,
  times: Map<Text, GameTime>,  // Each ID's time, by which its entry is found.
  // The first event at or after each of these places may have the wrong state. If it does, so may
  // the one after it, and so on.
  pub readonly unsettled: List<Place>,
}

pub fn Timeline.new<Play, State>() -> Timeline<Play, State> {
  Timeline { entries: SortedMap.new(), times: Map(), unsettled: [] }
}

// Replaces any event with the same ID. An exact repeat changes nothing.
pub fn Timeline.put<Play: Equal, State>(edit self, take event: Event<Play>) {
  Event { place, play } = take event
  if @entries.get(place) is some(entry) and entry.play == play { return }
  _ = @remove(place.id)
  @times[place.id] = place.time
  @unsettle(place)
  _ = @entries.put(place, Entry { play, state: none })
}

// Returns whether there was an event with this ID.
pub fn Timeline.remove<Play, State>(edit self, id: Str) -> Bool {
  time = @times.swap_remove(id) else return false
  place = Place { time, id }
  _ = @entries.remove(place)
  @unsettle(place)
  true
}

// Has the next `settle` walk from this place, because something that its step reads has changed.
pub fn Timeline.unsettle<Play, State>(edit self, take place: Place) { @unsettled.push(place) }

// Returns none if no event comes before this place.
pub fn Timeline.state_before<Play, State: Copy>(self, place: Place) -> State? {
  previous = try @entries.iter().less_than(place).descending().next()
  previous.value.state else panic("the events before the place are settled")
}

// Brings every state up to date, and returns those that are new or changed, in order. `step` works
// out an event's state from the previous one, which is none for the first event.
pub fn Timeline.settle<Play, State: Copy + Equal + Owned>(
  edit self,
  step: fn(State?, Place, Play) -> State,
) -> List<(Place, State)> {
  var changes = List<(Place, State)>()
  @unsettled.sort()
  for start in replace(edit @unsettled, []) {
    first_change = changes.size
    var previous = @state_before(start)
    for entry in @entries.iter().at_least(start) {
      state = step(previous, entry.key, entry.value.play)
      if entry.value.state == state { break }
      changes.push((entry.key, state))
      previous = state
    }

    for (place, state) in changes[first_change..] {
      edit entry = @entries.get(place) else panic("the walk found this place")
      entry.state = state
    }
  }

  changes
}

pub fn Timeline.events<Play: Copy + Owned, State>(self) -> List<Event<Play>> {
  @entries.iter().map((place, entry) => Event { place, play: entry.play })
}
