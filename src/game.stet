// The words of the game, which all other modules share. The limits come from the spec.
import ./lineup { Lineup, is_distinct }

pub const max_time = 36_000

// Elapsed game time, in seconds.
pub type GameTime = Int where 0 <= it <= max_time
pub type Points = Int where 0 <= it <= 3

pub table Team | letter: Str {
  home         | "H"
  away         | "A"
}

// Where an event stands among those of its feed. They're ordered by time, then with floor checks
// last, then by turn, and then by ID (R8). Without `order sent`, every turn is 0.
pub data Place { time: GameTime, is_check: Bool = false, turn: Size = 0, id: Text }

pub Place is Ordered

// A place without its ID.
pub data Slot { time: GameTime, is_check: Bool, turn: Size }

pub fn Place.slot(self) -> Slot { Slot { time: @time, is_check: @is_check, turn: @turn } }

pub fn Slot.place(self, take id: Text) -> Place {
  Place { time: @time, is_check: @is_check, turn: @turn, id }
}

pub data Shot { team: Team, player: Text, points: Points }
pub data Substitution { team: Team, leaving: Text, entering: Text }

// Who the scorer's table says is on the floor for a team. The names are sorted.
pub type FloorCheck { pub readonly team: Team, pub readonly players: Lineup }
  claim is_distinct(@players) and @players.is_sorted()

pub fn FloorCheck.new(team: Team, players: [Text]) -> FloorCheck {
  proved require is_distinct(players)

  FloorCheck { team, players: Frozen.of(players.sorted()) }
}

// What the sub feed reports. The spec has no one word for both kinds.
pub type Move = substitution(Substitution) | floor_check(FloorCheck)

pub fn Move.team(self) -> Team {
  match self {
    :substitution(substitution) => substitution.team
    :floor_check(check) => check.team
  }
}

// A shot or a move, as its feed reports it.
pub data Event<Play> { place: Place, play: Play }

// The place puts a floor check after the substitutions of its second, as game order does.
pub fn is_placed_by_kind(event: Event<Move>) -> Bool {
  event.place.is_check == (event.play is :floor_check(_))
}

pub fn Move.event(take self, time: GameTime, take id: Text) -> Event<Move> {
  claim is_placed_by_kind(result)

  Event { place: Place { time, is_check: self is :floor_check(_), id }, play: self }
}

pub spec fn is_in_order<Play: Any>(events: [Event<Play>]) -> Bool {
  every j in 0..events.size {
    every i in 0..j { events[i].place < events[j].place }
  }
}

pub data Score { home: Int = 0, away: Int = 0 }

pub fn Score.after(self, shot: Shot) -> Score {
  match shot.team {
    :home => Score { home: @home + shot.points, away: @away }
    :away => Score { home: @home, away: @away + shot.points }
  }
}

pub Score is Shown {
  fn text(self) -> Text { "{@home}-{@away}" }
}
