// One feed's events in order, each with the state that a walk of them reaches there. After a
// change, only the stretch whose states differ is walked again.
part proofs/timeline

import sorted { SortedMap }
import ./game { Event, GameTime, Place, Ranked, Slot, is_in_order }

// `state` is none from when the event is put until the next `settle`.
pub data Entry<Play, State> { play: Play, state: State? }

pub type Entries<Play, State> = SortedMap<Place, Entry<Play, State>>

// An entry with its place, as a claim finds it in `entries()`.
pub type Listed<Play, State> = sorted.Entry<Place, Entry<Play, State>>

pub type Timeline<Play: Ranked, State> {
  pub readonly entries: Entries<Play, State>,
  slots: Map<Text, Slot>,  // By ID, to find an entry.
  // The first event at or after each of these places may have the wrong state. If it does, so may
  // the one after it, and so on.
  pub readonly unsettled: List<Place>,
  // The entries as the last `settle` left them.
  pub readonly settled: ProofOnly<Entries<Play, State>>,
}
  claim @entries.is_valid() and @settled.is_valid()

  // `entries` and `slots` agree, so an ID has at most one event (R4), and it can always be found.
  claim every place: Place {
    (@entries.value_of(place) is not none) == (@slots.get(place.id) == place.with_id(()))
  }

  // Each event is at its own place, so the entries are in game order.
  claim every place: Place {
    if @entries.value_of(place) is some(entry) { place.rank == entry.play.rank() }
  }

  // No edit goes unnoted, and only `settle` gives an entry a state.
  claim every entry in @settled.entries() { entry.value.state is not none }
  claim every entry in @entries.entries() {
    entry.value.state is none or identical(@settled.value_of(entry.key), some(entry.value))
  }
  claim every place: Place {
    @unsettled.has(place) or identical(@entries.value_of(place), @settled.value_of(place))
  }

// The play of the event at this place, if there is one.
pub spec fn Timeline.play_at<Play, State>(self, place: Place) -> Play? {
  if @entries.value_of(place) is some(entry) { some(entry.play) } else { none }
}

pub spec fn Timeline.has<Play: Equal, State>(self, event: Event<Play>) -> Bool {
  @play_at(event.place()) == event.play
}

pub fn Timeline.new<Play, State>() -> Timeline<Play, State> {
  claim result.entries.entries().is_empty()
    and result.unsettled.is_empty()
    and identical(result.settled, result.entries)

  entries: Entries<Play, State> = SortedMap.new()
  Timeline { settled: proof_only(entries), entries, slots: Map(), unsettled: [] }
}

// Replaces any event with the same ID. An exact repeat changes nothing.
pub fn Timeline.put<Play: Equal, State>(edit self, take event: Event<Play>) {
  claim identical(@settled, old @settled)
  claim if (old self).has(old event) { identical(self, old self) }
  claim @play_at((old event).place()) == old event.play
  claim every place: Place {
    if place != (old event).place() {
      @play_at(place) == if place.id == old event.id { none } else { (old self).play_at(place) }
    }
  }

  slot = event.slot()
  Event { id, play, .. } = take event
  place = slot.with_id(id)
  if @entries.get(place) is some(entry) and entry.play == play { return }
  _ = @remove(place.id)
  @unsettle(place)
  @slots[place.id] = slot
  _ = @entries.put(place, Entry { play, state: none })
}

// Returns whether there was an event with this ID.
pub fn Timeline.remove<Play: Equal, State>(edit self, id: Str) -> Bool {
  claim identical(@settled, old @settled)
  claim result == any entry in (old @entries).entries() { entry.key.id == id }
  claim result or @unsettled == old @unsettled
  claim every place: Place {
    @play_at(place) == if place.id == id { none } else { (old self).play_at(place) }
  }

  slot = @slots.swap_remove(id) else return false
  place = slot.with_id(copy id)
  _ = @entries.remove(place)
  @unsettled.push(place)
  true
}

// Has the next `settle` walk from this place, because something that its step reads has changed.
pub fn Timeline.unsettle<Play, State>(edit self, take place: Place) { @unsettled.push(place) }

// Whether there's an entry at this place, and its state.
pub spec fn state_at<Play, State>(entries: Entries<Play, State>, place: Place) -> (Bool, State?) {
  if entries.value_of(place) is some(entry) { (true, entry.state) } else { (false, none) }
}

// The state of the last entry before this place, or none if there's no such entry.
pub spec fn state_below<Play, State>(entries: [Listed<Play, State>], place: Place) -> State? {
  state_ahead_of(entries, sorted.count_below(entries, place))
}

pub spec fn state_ahead_of<Play, State>(entries: [Listed<Play, State>], index: Int) -> State? {
  if 0 < index <= entries.size { entries[index - 1].value.state } else { none }
}

// Returns none if no event comes before this place. The entries before it have to be settled.
pub fn state_before<Play, State: Copy>(entries: Entries<Play, State>, place: Place) -> State? {
  claim if entries.is_valid() { identical(result, state_below(entries.entries(), place)) }

  previous = try entries.iter().less_than(place).descending().next()
  previous.value.state
}

// Brings every state up to date, and returns those that are new or changed, in order. `step` works
// out an event's state from the previous one, which is none for the first event.
pub fn Timeline.settle<Play: Equal, State: Copy + Equal + Owned>(
  edit self,
  step: fn(State?, Place, Play) -> State,
) -> List<(Place, State)> {
  spec was = (old @entries).entries()
  claim @unsettled.is_empty() and identical(@settled, @entries)
  claim has_same_events(@entries.entries(), was)

  // Each state follows from the one before it, unless neither changed and no walk was asked for.
  claim every i, entry in @entries.entries() {
    entry.value.state == step(state_ahead_of(@entries.entries(), i), entry.key, entry.value.play)
      or is_passed_over(@entries.entries(), was, old @unsettled, i)
  }

  // Every change is reported once and in order, and nothing else is (R9).
  claim lists_changes(result, was, @entries.entries())
  claim if (old @unsettled).is_empty() { result.is_empty() }

  var changes = List<(Place, State)>()
  spec var reached = 0
  @unsettled.sort()
  starts = replace(edit @unsettled, [])
  for at, start in starts {
    invariant @entries.is_valid() and has_same_events(@entries.entries(), was)
    invariant every i, entry in @entries.entries() {
      entry.value.state == step(state_ahead_of(@entries.entries(), i), entry.key, entry.value.play)
        or is_passed_over(@entries.entries(), was, starts[..at], i)
    }

    invariant lists_changes(changes, was, @entries.entries())
    invariant at > 0 or changes.is_empty()

    // The starts are in order, so a later walk changes nothing that an earlier one reached.
    invariant 0 <= reached <= was.size
    invariant every i in reached..was.size {
      @entries.entries()[i].value.state == was[i].value.state
    }

    invariant every i in 0..reached {
      at == starts.size
        or was[i].key < starts[at]
        or @entries.entries()[i].value.state == step(
          state_ahead_of(@entries.entries(), i),
          @entries.entries()[i].key,
          @entries.entries()[i].value.play,
        )
    }

    spec before = @entries.entries()
    spec first = sorted.count_below(before, start)
    proof keys_ascend(@entries)
    proof counts_below(before, start)
    proof counts_below(was, start)
    stretch = walk_from(@entries, start, step)
    prove stretch.is_empty() or reached <= first
    spec reached = if stretch.is_empty() { reached } else { first + stretch.size }
    store(edit @entries, stretch, proof_only(first))
    changes.append(stretch)
  }

  prove every i, entry in @entries.entries() { entry.value.state is not none } by {
    new_entry_starts_walk(old self, i)
  }

  @settled = proof_only(@entries)
  changes
}

// The list has each entry whose state differs from what it was, once and in order, and no other.
pub spec fn lists_changes<Play, State: Equal>(
  changes: [(Place, State)],
  was: [Listed<Play, State>],
  now: [Listed<Play, State>],
) -> Bool {
  now.size == was.size
    and (every j in 0..changes.size {
      every i in 0..j { changes[i].0 < changes[j].0 }
    })
    and (every change in changes {
      any i, entry in now {
        entry.key == change.0 and entry.value.state == change.1 and was[i].value.state != change.1
      }
    })
    and every i, entry in now {
      entry.value.state == was[i].value.state or any change in changes { change.0 == entry.key }
    }
}

pub spec fn has_same_events<Play: Equal, State>(
  now: [Listed<Play, State>],
  was: [Listed<Play, State>],
) -> Bool {
  now.size == was.size and every i, entry in now {
    entry.key == was[i].key and entry.value.play == was[i].value.play
  }
}

// No walk had a reason to visit this entry: none starts there, and the state before it is as it
// was. So is its own.
pub spec fn is_passed_over<Play, State: Equal>(
  now: [Listed<Play, State>],
  was: [Listed<Play, State>],
  starts: [Place],
  index: Int,
) -> Bool {
  state_ahead_of(now, index + 1) == state_ahead_of(was, index + 1)
    and state_ahead_of(now, index) == state_ahead_of(was, index)
    and every start in starts { sorted.count_below(was, start) != index }
}

// Returns the new states from the first entry at or after `start`, up to one that's unchanged.
fn walk_from<Play, State: Copy + Equal + Owned>(
  entries: Entries<Play, State>,
  start: Place,
  step: fn(State?, Place, Play) -> State,
) -> List<(Place, State)> {
  proved require entries.is_valid()
  spec all = entries.entries()
  spec first = sorted.count_below(all, start)
  claim first + result.size <= all.size
  claim every i in first..first + result.size {
    result[i - first].0 == all[i].key
      and all[i].value.state != result[i - first].1
      and result[i - first].1 == step(
        if i == first { state_ahead_of(all, i) } else { some(result[i - first - 1].1) },
        all[i].key,
        all[i].value.play,
      )
  }

  claim if all.get(first + result.size) is some(next) {
    next.value.state == step(
      if result.size == 0 { state_ahead_of(all, first) } else { some(result[result.size - 1].1) },
      next.key,
      next.value.play,
    )
  }

  var stretch = List<(Place, State)>(), previous = state_before(entries, start)
  for entry in entries.iter().at_least(start) {
    invariant first + stretch.size <= all.size
      and identical(_rest.entries(), all[first + stretch.size..])
    invariant identical(
      previous,
      if stretch.size == 0 {
        state_ahead_of(all, first)
      } else {
        some(stretch[stretch.size - 1].1)
      },
    )
    invariant every i in first..first + stretch.size {
      stretch[i - first].0 == all[i].key
        and all[i].value.state != stretch[i - first].1
        and stretch[i - first].1 == step(
          if i == first { state_ahead_of(all, i) } else { some(stretch[i - first - 1].1) },
          all[i].key,
          all[i].value.play,
        )
    }

    state = step(previous, entry.key, entry.value.play)
    if entry.value.state == state { break }
    stretch.push((entry.key, state))
    previous = state
  }

  stretch
}

// Gives a run of entries their new states. `first` is the index of the first of them.
fn store<Play: Equal, State: Copy + Equal>(
  edit entries: Entries<Play, State>,
  stretch: [(Place, State)],
  first: ProofOnly<Int>,
) {
  from stretch

  spec was = (old entries).entries()
  proved require entries.is_valid()
    and 0 <= first
    and first + stretch.size <= entries.entries().size
  proved require every i, change in stretch { change.0 == entries.entries()[first + i].key }
  claim entries.is_valid() and has_same_events(entries.entries(), was)
  claim every i, entry in entries.entries() {
    identical(
      entry.value.state,
      if first <= i < first + stretch.size {
        some(stretch[i - first].1)
      } else {
        was[i].value.state
      },
    )
  }

  for at, (place, state) in stretch {
    invariant entries.is_valid() and has_same_events(entries.entries(), was)
    invariant every i, entry in entries.entries() {
      identical(
        entry.value.state,
        if first <= i < first + at { some(stretch[i - first].1) } else { was[i].value.state },
      )
    }

    spec before = entries.entries()
    spec index = first + at
    proof splits_at(entries, index)
    prove identical(sorted.entries_below(before, place), before[..index])
    prove identical(sorted.entries_above(before, place), before[index + 1..])
    edit entry = entries.get(place) else panic("the walk found this place")
    entry.state = state
    spec stored = sorted.Entry {
      key: place,
      value: Entry { play: before[index].value.play, state: some(state) },
    }

    prove identical(entries.entries(), sorted.with_entry(before, stored))
    prove identical(entries.entries(), before[..index] + [stored] + before[index + 1..])
  }
}

// Returns 0 if there are no events.
pub fn Timeline.last_time<Play, State>(self) -> GameTime { @entries.last()?.key.time else 0 }

pub spec fn Timeline.listed_events<Play, State>(self) -> [Event<Play>] {
  @entries.entries().map(entry => Event {
    time: entry.key.time,
    turn: entry.key.turn,
    id: entry.key.id,
    play: entry.value.play,
  })
}

pub fn Timeline.events<Play: Copy + Equal + Owned, State>(self) -> List<Event<Play>> {
  claim is_in_order(result) and result == @listed_events()

  spec all = @entries.entries()
  proof keys_ascend(@entries)
  var events = List<Event<Play>>()
  events.reserve(@entries.size)
  for entry in @entries.iter() {
    invariant events.size <= all.size and identical(_rest.entries(), all[events.size..])
    invariant every i, event in events {
      event.place() == all[i].key and event.play == all[i].value.play
    }

    Place { time, turn, id, .. } = entry.key
    events.push(Event { time, turn, id, play: entry.value.play })
  }

  events
}
