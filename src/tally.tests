import ./game { Points }

fn shot(team: Team, player: Text, points: Points) -> Happening {
  :shot(Event { time: 0, id: "s", play: Shot { team, player, points } })
}

fn substitution(id: Text, team: Team, leaving: Text, entering: Text) -> Happening {
  :move(Event { time: 0, id, play: Move.substitution(Substitution { team, leaving, entering }) })
}

fn players(rows: [(Text, Int, Int)]) -> Players {
  Map.of(rows, ((name, points, plus_minus)) => (name, Figures { points, plus_minus }))
}

test "a game with no events lists the starters" {
  box = tally(["a"], ["x"], [])
  expect box.score == Score {}
  expect box.home == players([("a", 0, 0)]) and box.away == players([("x", 0, 0)])
}

test "plus-minus counts only the shots made while a player is on the floor" {
  box = tally(
    ["b", "a"],
    ["x", "y"],
    [
      shot(:home, "a", 2),
      substitution("u1", :home, "a", "c"),
      shot(:away, "x", 3),
      substitution("u2", :home, "b", "a"),
      shot(:home, "c", 1),
    ],
  )

  expect box.score == Score { home: 3, away: 3 }
  expect box.home == players([("a", 2, 3), ("b", 0, -1), ("c", 1, -2)])
  expect box.away == players([("x", 3, 0), ("y", 0, 0)])
}

test "a shooter off the floor is listed, and a refused substitute isn't" {
  box = tally(
    ["a"],
    ["a"],
    [substitution("u1", :home, "z", "c"), shot(:away, "q", 0), shot(:away, "r", 2)],
  )
  expect box.skipped == ["u1"]
  expect box.home == players([("a", 0, -2)])
  expect box.away == players([("a", 0, 2), ("q", 0, 0), ("r", 2, 0)])
}
