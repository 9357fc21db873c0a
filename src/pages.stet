// Divides a team's players into ranges of names, which can be sorted and printed side by side.
import parallel
import ./tally { Players }

// The positions of some players in their map, in no particular order.
pub type Page = List<Int>

// Each player is on one page, and all of a page's names come before those of the next. The pages
// have about `size` players on average, since one player in that many starts a new one.
pub fn divide(players: Players, size: Int) -> List<Page> {
  require size > 0

  starts = List.filled_by(players.size / size, i => players.key_at(i * size)[..]).sorted()
  numbers = parallel.filled_by(
    players.size,
    position => starts.partition_point(start => start <= players.key_at(position)),
  )

  var pages = List.filled(starts.size + 1, List<Int>())
  for position, number in numbers { pages[number].push(position) }
  pages
}

type SmallSize = Int where 1 <= it <= 4

test "sorting each page sorts all the names" (names: List<Text>, size: SmallSize) {
  players: Players = Map.of(names, name => (name, tally.Figures {}))
  all = players.keys()
  expect divide(players, size).flat_map(page => page.map(position => all[position]).sorted())
    == all.sorted()
}
