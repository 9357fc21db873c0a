// Lemmas about a timeline's entries.
part of timeline

pub spec fn are_ascending<Play, State>(entries: [Listed<Play, State>]) -> Bool {
  every j in 0..entries.size {
    every i in 0..j { entries[i].key < entries[j].key }
  }
}

pub proof fn keys_ascend<Play, State>(entries: Entries<Play, State>) {
  require entries.is_valid()
  claim are_ascending(entries.entries())

  entries.is_ascending_when_valid()
}

pub proof fn counts_below<Play, State>(entries: [Listed<Play, State>], place: Place) {
  require are_ascending(entries)
  claim every i, entry in entries {
    (i < sorted.count_below(entries, place)) == (entry.key < place)
  }
}

// `value_of` finds just what `entries()` lists.
pub proof fn finds_entries<Play, State>(entries: Entries<Play, State>) {
  require entries.is_valid()
  claim every entry in entries.entries() {
    identical(entries.value_of(entry.key), some(entry.value))
  }

  claim every i, entry in entries.entries() {
    sorted.count_below(entries.entries(), entry.key) == i
  }

  keys_ascend(entries)
  prove every i, entry in entries.entries() {
    sorted.count_below(entries.entries(), entry.key) == i
  } by {
    counts_below(entries.entries(), entry.key)
  }
}

// So an edit of this entry leaves all the others where they are.
proof fn splits_at<Play, State>(entries: Entries<Play, State>, index: Int) {
  spec all = entries.entries()

  require entries.is_valid() and 0 <= index < all.size

  claim identical(sorted.entries_below(all, all[index].key), all[..index])
  claim identical(sorted.entries_above(all, all[index].key), all[index + 1..])

  finds_entries(entries)
}

proof fn new_entry_starts_walk<Play: Ranked, State>(timeline: Timeline<Play, State>, index: Int) {
  spec all = timeline.entries.entries()

  require 0 <= index < all.size

  claim if all[index].value.state is none {
    timeline.unsettled.has(all[index].key) and sorted.count_below(all, all[index].key) == index
  }

  finds_entries(timeline.entries)
}

// The entries that `count_below` counts end with the last one before the place.
pub proof fn finds_last_below<Play, State>(entries: Entries<Play, State>, place: Place) {
  spec all = entries.entries()
  spec count = sorted.count_below(all, place)

  require entries.is_valid()

  claim if count > 0 {
    all[count - 1].key < place
      and identical(entries.value_of(all[count - 1].key), some(all[count - 1].value))
  }

  claim every other: Place {
    if other < place and entries.value_of(other) is not none {
      count > 0 and other <= all[count - 1].key
    }
  }

  keys_ascend(entries)
  counts_below(all, place)
}

// If two timelines are alike from `from` up to `to`, they reach `to` in the same state, or else
// each in the state that it had at `from`.
pub proof fn same_state_below<Play, State: Equal>(
  a: Entries<Play, State>,
  b: Entries<Play, State>,
  from: Place,
  to: Place,
) {
  require a.is_valid() and b.is_valid() and from <= to
  require every place: Place {
    if from <= place < to { state_at(a, place) == state_at(b, place) }
  }

  claim state_below(a.entries(), to) == state_below(b.entries(), to)
    or (state_below(a.entries(), to) == state_below(a.entries(), from)
      and state_below(b.entries(), to) == state_below(b.entries(), from))

  finds_last_below(a, from)
  finds_last_below(a, to)
  finds_last_below(b, from)
  finds_last_below(b, to)
}

// An entry at which no walk starts is as the last `settle` left it, and follows the same entry.
pub proof fn is_as_settled<Play: Ranked, State>(timeline: Timeline<Play, State>, index: Int) {
  spec all = timeline.entries.entries()
  spec settled = timeline.settled.entries()

  require 0 <= index < all.size and (index == 0 or all[index - 1].value.state is not none)
  require every start in timeline.unsettled { sorted.count_below(all, start) != index }

  spec at = sorted.count_below(settled, all[index].key)
  claim at < settled.size and identical(settled[at], all[index])
  claim if index == 0 { at == 0 } else { at > 0 and identical(settled[at - 1], all[index - 1]) }

  finds_entries(timeline.entries)
  finds_entries(timeline.settled)
  finds_last_below(timeline.settled, all[index].key)
  if at > 0 {
    keys_ascend(timeline.entries)
    counts_below(all, settled[at - 1].key)
  }
}
