// Generated games, for the tests that compare the program with the model.
import random { Rng }
import ./model { FloorPut, ShotPut, Starters, Step, SubstitutionPut }
import ./run_model { Cue, Outcome, Plan }

pub data Game { starters: Starters, steps: List<Step>, is_order_sent: Bool }

pub type SmallCapacity = Int where 1 <= it <= 5

// What one game is drawn from. The lists are short, so that its steps often meet.
data Cast { starters: Starters, ids: List<Text>, names: List<Text>, times: List<Int> }

pub const small_starters = Starters { home: ["c", "a"], away: ["c", "a"] }
const small_ids: List<Text> = ["s1", "s10", "s2", "t"]

// A crowded game, in which nearly every step corrects or ties with an earlier one.
pub fn small(seed: u64, step_count: Size) -> Game {
  var rng = random.new(seed)
  cast = Cast {
    starters: small_starters,
    ids: small_ids,
    names: ["a", "b", "c", "d"],
    times: [0, 1, 2, 3, 4, 5],
  }

  cast.draw_game(edit rng, step_count)
}

// Every kind of byte, prefixes of each other, the longest size, and the formats' own words.
const words: List<Text> = "a A b B z Z ab aB a- a_ a0 - _ 0 7 007 9 10 H off end VOID".split(' ')
    .map(word => copy word)
  + ["x".repeat(31), "x".repeat(32), "x".repeat(31) + "X"]

// Each of these is used along with the second after it.
const edge_times: List<Int> = [0, 9, 255, 32_767, 35_999]

// A game with any number of starters, with names of every kind, and with times over their range.
pub fn wide(seed: u64, step_count: Size) -> Game {
  var rng = random.new(seed), times = List<Int>()
  for _ in 0..=rng.below(5) {
    time = if rng.below(2) == 0 { rng.below(36_000) } else { pick(edit rng, edge_times) }
    times += [time, time + 1]
  }

  lineup_size = 1 + rng.below(5)
  names = pick_several(edit rng, words, lineup_size + 1 + rng.below(3))
  home = pick_several(edit rng, names, lineup_size)
  away = pick_several(edit rng, names, lineup_size)
  ids = pick_several(edit rng, words, 1 + rng.below(words.size))
  cast = Cast { starters: Starters { home, away }, ids, names, times: times.sorted() }
  cast.draw_game(edit rng, step_count)
}

// Each test that calls this runs on both kinds of game.
pub fn either(seed: u64, step_count: Size) -> Game {
  if each(false, true) { wide(seed, step_count) } else { small(seed, step_count) }
}

// The clock creeps up through the steps, so that some events wait and others are late.
// Each test that draws a game runs with and without `order sent`.
fn Cast.draw_game(self, edit rng: Rng, step_count: Size) -> Game {
  var steps = List<Step>()
  for index in 0..step_count {
    id = pick(edit rng, @ids)
    time = pick(edit rng, @times)
    is_home = rng.below(3) > 0
    player = pick(edit rng, @names)
    steps.push(match rng.below(12) {
      0 | 1 => :tick(min(time, @times[min(index / 6, @times.size - 1)]))
      2..=4 => :shot(ShotPut { id, time, is_home, player, points: rng.below(4) })
      5..=7 => :substitution(SubstitutionPut {
        id,
        time,
        is_home,
        leaving: player,
        entering: pick(edit rng, @names),
      })
      8 => :void_shot(id)
      9 => :void_sub(id)
      else => :floor(FloorPut { id, time, is_home, names: @draw_floor(edit rng) })
    })
  }

  Game { starters: @starters, steps, is_order_sent: each(false, true) }
}

// Most floor checks name as many players as there are starters.
fn Cast.draw_floor(self, edit rng: Rng) -> List<Text> {
  count = if rng.below(4) > 0 { @starters.home.size } else { 1 + rng.below(min(5, @names.size)) }
  pick_several(edit rng, @names, count)
}

// The same game, with its IDs called by other names.
pub fn Game.renamed(self, new_ids: Map<Text, Text>) -> Game {
  steps = @steps.map(step => match step {
    :tick(time) => Step.tick(time)
    :shot(put) => :shot(ShotPut { ..put, id: new_ids[put.id] })
    :substitution(put) => :substitution(SubstitutionPut { ..put, id: new_ids[put.id] })
    :floor(put) => :floor(FloorPut { ..put, id: new_ids[put.id] })
    :void_shot(id) => :void_shot(new_ids[id])
    :void_sub(id) => :void_sub(new_ids[id])
  })

  Game { ..self, steps }
}

// Swaps around all the IDs that a game can have.
pub fn shuffled_ids(seed: u64) -> Map<Text, Text> {
  var rng = random.new(seed)
  ids = small_ids + words
  shuffled = pick_several(edit rng, ids, ids.size)
  Map.of_pairs(List.filled_by(ids.size, i => (ids[i], shuffled[i])))
}

// A scenario that gives each of the game's steps a delay, and now and then a failed call first. No
// call can time out, and no feed can go down.
pub fn Game.calm_plan(self, seed: u64, capacity: Int) -> Plan {
  var rng = random.new(seed), cues = List<Cue>()
  for step in @steps {
    feed = step.words().0
    if rng.below(10) == 0 {
      cues.push(Cue { feed, delay: 100 * rng.below(3), outcome: :failure })
    }

    cues.push(Cue { feed, delay: 100 * rng.below(3).pow(3), outcome: :message(step) })
  }

  Plan {
    starters: @starters,
    cues,
    capacity,
    timeout: 86_400_000,
    retries: 2,
    backoff: 100,
    stop: none,
    reports_minutes: true,
    is_order_sent: @is_order_sent,
  }
}

// A scenario for the game, in which any feed may fail, time out, go down or end early, and the
// operator may stop the run. Each delay is below `spread` beats, so a low spread makes many ties.
pub fn Game.troubled_plan(self, seed: u64, spread: Int) -> Plan {
  var rng = random.new(seed), cues = List<Cue>()
  for step in @steps {
    feed = step.words().0
    while rng.below(8) == 0 {
      outcome: Outcome = match rng.below(10) {
        0 => :end
        1..=3 => :silence
        else => :failure
      }

      cues.push(Cue { feed, delay: beat * rng.below(spread), outcome })
    }

    delay = if rng.below(4) == 0 { 0 } else { beat * rng.below(spread) }
    cues.push(Cue { feed, delay, outcome: :message(step) })
  }

  Plan {
    starters: @starters,
    cues,
    capacity: pick(edit rng, [1, 2, 3, 5, 64]),
    timeout: beat * (spread - rng.below(spread / 4 + 3)).clamp(0, spread) + beat / 2,
    retries: rng.below(4),
    backoff: beat * rng.below(spread),
    stop: if rng.below(2) == 0 { beat * rng.below(spread * @steps.size / 3 + 1) } else { none },
    reports_minutes: rng.below(2) == 0,
    is_order_sent: @is_order_sent,
  }
}

// Delays are whole beats and a timeout ends on a half, so happenings tie or are 200 ms apart (R1).
pub const beat = 400

fn pick<T: Copy + Owned>(edit rng: Rng, choices: [T]) -> T { choices[rng.below(choices.size)] }

fn pick_several(edit rng: Rng, choices: [Text], count: Int) -> List<Text> {
  var shuffled = copy choices
  rng.shuffle(edit shuffled)
  copy shuffled[..count]
}
