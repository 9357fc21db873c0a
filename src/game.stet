// The words of the game, which all other modules share. The limits come from the spec.

pub const max_time = 36_000

// Elapsed game time, in seconds.
pub type GameTime = Int where 0 <= it <= max_time
pub type Points = Int where 0 <= it <= 3

pub table Team | letter: Str {
  home         | "H"
  away         | "A"
}

// Where an event stands among those of its feed. They're ordered by time, and then by ID (R8).
pub data Place { time: GameTime, id: Text }

pub Place is Ordered

pub data Shot { team: Team, player: Text, points: Points }
pub data Substitution { team: Team, leaving: Text, entering: Text }

// A shot or a substitution, as its feed reports it.
pub data Event<Play> { place: Place, play: Play }

pub spec fn is_in_order<Play: Any>(events: [Event<Play>]) -> Bool {
  every j in 0..events.size {
    every i in 0..j { events[i].place < events[j].place }
  }
}

pub data Score { home: Int = 0, away: Int = 0 }

pub fn Score.after(self, shot: Shot) -> Score {
  match shot.team {
    :home => Score { home: @home + shot.points, away: @away }
    :away => Score { home: @home, away: @away + shot.points }
  }
}

pub Score is Shown {
  fn text(self) -> Text { "{@home}-{@away}" }
}
