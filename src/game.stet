// The words of the game, which all other modules share. The limits come from the spec.
import ./lineup { Lineup, is_distinct }
import ./rules

pub const max_time = 36_000

// Elapsed game time, in seconds.
pub type GameTime = Int where 0 <= it <= max_time
pub type Points = Int where 0 <= it <= 3

pub table Team | letter: Str {
  home         | "H"
  away         | "A"
}

pub data Shot { team: Team, player: Text, points: Points }
pub data Substitution { team: Team, leaving: Text, entering: Text }

// Who the scorer's table says is on the floor for a team. The names are sorted.
pub type FloorCheck { pub readonly team: Team, pub readonly players: Lineup }
  claim is_distinct(@players) and @players.is_sorted()

pub fn FloorCheck.new(team: Team, players: [Text]) -> FloorCheck {
  proved require is_distinct(players)

  FloorCheck { team, players: Frozen.of(players.sorted()) }
}

// What the sub feed reports. The spec has no one word for both kinds.
pub type Move = substitution(Substitution) | floor_check(FloorCheck)

pub fn Move.team(self) -> Team {
  match self {
    :substitution(substitution) => substitution.team
    :floor_check(check) => check.team
  }
}

// A shot or a move, as its feed reports it. Its turn is 0 unless `order sent` gives it one.
pub data Event<Play> { time: GameTime, turn: Size = 0, id: Text, play: Play }

// Within a second, shots come first, then substitutions, and then floor checks (R8).
pub trait Ranked { rank(self) -> u8 uses nothing }

pub Shot is Ranked {
  fn rank(self) -> u8 { 0 }
}

pub Move is Ranked {
  fn rank(self) -> u8 {
    match self {
      :substitution(_) => 1
      :floor_check(_) => 2
    }
  }
}

// Game order is the order of places, which compare field by field.
pub data Place<Id = Text> { time: GameTime, rank: u8, turn: Size, id: Id }

pub Place is Ordered

// A place without its ID, which can be kept and compared without a copy of that.
pub type Slot = Place<()>

pub fn Place.with_id<Id, NewId>(self, take id: NewId) -> Place<NewId> {
  Place { time: @time, rank: @rank, turn: @turn, id }
}

pub fn Event.slot<Play: Ranked>(self) -> Slot {
  Place { time: @time, rank: @play.rank(), turn: @turn, id: () }
}

pub fn Event.place<Play: Ranked>(self) -> Place { @slot().with_id(copy @id) }

// Whatever is kept by place, as the buffers and the book are, is in R8's order.
pub proof fn places_are_in_game_order(
  shot: Event<Shot>,
  other_shot: Event<Shot>,
  move: Event<Move>,
  other_move: Event<Move>,
) {
  claim (shot.place() < other_shot.place()) == rules.comes_before(:shot(shot), :shot(other_shot))
  claim (shot.place() < move.place()) == rules.comes_before(:shot(shot), :move(move))
  claim (move.place() < other_move.place()) == rules.comes_before(:move(move), :move(other_move))
}

// A place before every event at this time, since no ID is empty.
pub fn start_of(time: GameTime) -> Place { Place { time, rank: 0, turn: 0, id: "" } }

pub spec fn is_in_order<Play: Ranked>(events: [Event<Play>]) -> Bool {
  every j in 0..events.size {
    every i in 0..j { events[i].place() < events[j].place() }
  }
}

pub data Score { home: Int = 0, away: Int = 0 }

pub fn Score.after(self, shot: Shot) -> Score {
  match shot.team {
    :home => Score { home: @home + shot.points, away: @away }
    :away => Score { home: @home, away: @away + shot.points }
  }
}

pub Score is Shown {
  fn text(self) -> Text { "{@home}-{@away}" }
}
