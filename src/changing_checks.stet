// The floor checks that changed a lineup, and how.
part proofs/changing_checks

import ./book { Book, lineups_are_true }
import ./game { Place, Team }
import ./lineup { Lineups }
import ./rules
import ./timeline

// It shares the book's lineups, since copying their names could delay the summary past P6's limit.
pub data ChangingCheck { place: Place, team: Team, before: Frozen<Lineups>, after: Frozen<Lineups> }

// Who is on the floor for the team after the book's first `count` moves, by R8.
pub spec fn floor(book: Book, team: Team, count: Int) -> [Text] {
  moves = book.moves.listed_events()
  rules.floor_after(book.starters.of(team), team, moves[..count.clamp(0, moves.size)])
}

pub spec fn has_same_players(a: [Text], b: [Text]) -> Bool {
  every name: Text { a.has(name) == b.has(name) }
}

// The book's move at this index is a floor check that changes who is on the floor.
pub spec fn is_changing_check(book: Book, index: Int) -> Bool {
  event = book.moves.listed_events().get(index) else return false
  event.play is :floor_check(check)
    and not has_same_players(floor(book, check.team, index), floor(book, check.team, index + 1))
}

pub spec fn ChangingCheck.describes(self, book: Book, index: Int) -> Bool {
  event = book.moves.listed_events().get(index) else return false
  @place == event.place()
    and @team == rules.team_of(event.play)
    and @before.is_legal()
    and has_same_players(@before.of(@team), floor(book, @team, index))
    and @after.is_legal()
    and has_same_players(@after.of(@team), floor(book, @team, index + 1))
}

// These are just the floor checks among the first `count` moves that changed a lineup, in order.
pub spec fn are_changing_checks(found: [ChangingCheck], book: Book, count: Int) -> Bool {
  indexes = range_list(0, count).filter(index => is_changing_check(book, index))
  found.size == indexes.size and every i, check in found { check.describes(book, indexes[i]) }
}

pub fn find(book: Book) -> List<ChangingCheck> {
  proved require book.is_right()
  spec all = book.moves.entries.entries()
  claim are_changing_checks(result, book, all.size)

  var found = List<ChangingCheck>(), before = book.starters
  spec var done = 0
  for entry in book.moves.entries.iter() {
    invariant 0 <= done <= all.size and identical(_rest.entries(), all[done..])
    invariant before == (timeline.state_ahead_of(all, done) else book.starters)
    invariant are_changing_checks(found, book, done)

    proof compares_lineups(book, done)
    after = entry.value.state else panic("the book is settled")
    if entry.value.play is :floor_check(check)
        and after.names(check.team) != before.names(check.team) {
      found.push(ChangingCheck { place: entry.key, team: check.team, before, after })
    }

    before = after
    spec done += 1
  }

  found
}

pub fn ChangingCheck.left(self) -> List<Str> {
  claim every name: Text {
    result.has(name) == (@before.of(@team).has(name) and not @after.of(@team).has(name))
  }

  absent_from(@after.names(@team), @before.names(@team))
}

pub fn ChangingCheck.came_on(self) -> List<Str> {
  claim every name: Text {
    result.has(name) == (@after.of(@team).has(name) and not @before.of(@team).has(name))
  }

  absent_from(@before.names(@team), @after.names(@team))
}

fn absent_from(lineup: [Text], names: [Text]) -> List<Str> {
  from names

  names.map(name => name[..]).filter(name => not lineup.has(name))
}
