// Divides the players into groups by team and name, which can be sorted and printed side by side.
import parallel
import ./game { Team }
import ./tally { BoxScore, Figures, Players }

// Enough to be worth a thread's while, and few enough that a group's names stay in its cache.
const players_per_group = 16_384

// Some of a team's players, by their positions in its map, in no particular order.
pub data Group { team: Team, positions: List<Int> }

pub data Player { name: Str, figures: Figures, position: Int }

// Each player is in one group. The home team's groups come first, and all of a group's names come
// before those of its team's next.
pub fn groups(box: BoxScore) -> List<Group> {
  (home, away) = parallel.both_complete(
    () => divide(:home, box.home, players_per_group),
    () => divide(:away, box.away, players_per_group),
  )

  home + away
}

// The groups have about `size` players on average, since one player in that many starts a new one.
fn divide(team: Team, players: Players, size: Int) -> List<Group> {
  require size > 0

  starts = List.filled_by(players.size / size, i => players.key_at(i * size)[..]).sorted()
  numbers = parallel.filled_by(
    players.size,
    position => starts.partition_point(start => start <= players.key_at(position)),
  )

  var divided = List.filled(starts.size + 1, Group { team, positions: [] })
  for position, number in numbers { divided[number].positions.push(position) }
  divided
}

pub fn Group.by_name(self, box: BoxScore) -> List<Player> {
  players = box.players(@team)
  var listed = @positions.map(position => Player {
    name: players.key_at(position),
    figures: players.value_at(position),
    position,
  })

  listed.sort_by(player => player.name)
  listed
}

type SmallSize = Int where 1 <= it <= 4

test "sorting each group sorts all the names" (names: List<Text>, size: SmallSize) {
  players: Players = Map.of(names, name => (name, Figures {}))
  all = players.keys()
  divided = divide(:home, players, size)
  expect divided.flat_map(group => group.positions.map(position => all[position]).sorted())
    == all.sorted()
}
