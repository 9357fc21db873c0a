// Why comparing the book's lineups finds the floor checks that changed them.
part of changing_checks

// The book's lineups are sorted, so they differ just when their players do.
proof fn compares_lineups(book: Book, index: Int) {
  spec all = book.moves.entries.entries()

  require book.is_right() and 0 <= index < all.size

  spec team = all[index].value.play.team()
  spec before = timeline.state_ahead_of(all, index) else book.starters
  spec after = timeline.state_ahead_of(all, index + 1) else book.starters
  claim ChangingCheck { place: all[index].key, team, before, after }.describes(book, index)
  claim is_changing_check(book, index)
    == (all[index].value.play is :floor_check(_) and before.of(team) != after.of(team))

  lineups_are_true(book, index, team)
  lineups_are_true(book, index + 1, team)
  if has_same_players(before.of(team), after.of(team)) {
    same_members_sorted(before.of(team), after.of(team), (a, b) => a < b)
  }
}
