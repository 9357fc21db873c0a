// The floor checks that changed a lineup, and how.
import ./book { Book }
import ./game { Place, Team }
import ./lineup { Lineups }

// It shares the book's lineups, since copying their names could delay the summary past P6's limit.
pub data Correction { place: Place, team: Team, before: Frozen<Lineups>, after: Frozen<Lineups> }

// In game order.
pub fn find(book: Book) -> List<Correction> {
  var found = List<Correction>(), before = book.starters
  for entry in book.subs.entries.iter() {
    after = entry.value.state else panic("the book is settled")
    if entry.value.play is :check(check) and after.names(check.team) != before.names(check.team) {
      found.push(Correction { place: entry.key, team: check.team, before, after })
    }

    before = after
  }

  found
}

pub fn Correction.left(self) -> List<Str> { absent_from(@after.names(@team), @before.names(@team)) }

pub fn Correction.came_on(self) -> List<Str> {
  absent_from(@before.names(@team), @after.names(@team))
}

fn absent_from(lineup: [Text], names: [Text]) -> List<Str> {
  from names

  names.map(name => name[..]).filter(name => not lineup.has(name))
}
