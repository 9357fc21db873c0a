// Lemmas about a timeline's entries.
part of timeline

pub spec fn are_ascending<Play, State>(entries: [Listed<Play, State>]) -> Bool {
  every j in 0..entries.size {
    every i in 0..j { entries[i].key < entries[j].key }
  }
}

pub proof fn keys_ascend<Play, State>(entries: Entries<Play, State>) {
  require entries.is_valid()
  claim are_ascending(entries.entries())

  entries.is_ascending_when_valid()
}

pub proof fn counts_below<Play, State>(entries: [Listed<Play, State>], place: Place) {
  require are_ascending(entries)
  claim every i, entry in entries {
    (i < sorted.count_below(entries, place)) == (entry.key < place)
  }
}

// `value_of` finds just what `entries()` lists.
pub proof fn finds_entries<Play, State>(entries: Entries<Play, State>) {
  require entries.is_valid()
  claim every entry in entries.entries() {
    identical(entries.value_of(entry.key), some(entry.value))
  }

  claim every i, entry in entries.entries() {
    sorted.count_below(entries.entries(), entry.key) == i
  }

  keys_ascend(entries)
  prove every i, entry in entries.entries() {
    sorted.count_below(entries.entries(), entry.key) == i
  } by {
    counts_below(entries.entries(), entry.key)
  }
}

proof fn new_entry_starts_walk<Play, State>(timeline: Timeline<Play, State>, index: Int) {
  spec all = timeline.entries.entries()

  require 0 <= index < all.size

  claim if all[index].value.state is none {
    timeline.unsettled.has(all[index].key) and sorted.count_below(all, all[index].key) == index
  }

  finds_entries(timeline.entries)
}
