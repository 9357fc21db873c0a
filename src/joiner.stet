// Joins the three feeds' messages into one log (R3 to R10). It knows nothing of real time.
import ./book { Book }
import ./buffer { Buffer, Capacity, Watermark }
import ./feeds { Change, Feed, Message }
import ./game { Event, GameTime, Move, Place, Ranked, Shot }
import ./lineup { Lineups }
import ./log { GameLog }
import ./ordering { Order, TurnKeeper }
import ./timeline { Timeline }

pub type Joiner {
  pub readonly watermark: Watermark,
  pub readonly highest_tick: GameTime = 0,  // Unlike the watermark, it ignores the clock's end.
  pub readonly shot_turns: TurnKeeper,
  pub readonly move_turns: TurnKeeper,
  pub readonly waiting_shots: Buffer<Shot>,
  pub readonly waiting_moves: Buffer<Move>,
  pub readonly book: Book,
  log: GameLog,
}
  // The rows are always up to date with the events.
  claim @book.is_right() and @book.has_nothing_to_walk()

  // No line is kept back for a later message.
  claim @log.unwritten == ""

  // Nothing is in the book before the clock reaches it, and nothing waits after that.
  claim is_split_at(@watermark, @waiting_shots, @book.shots)
  claim is_split_at(@watermark, @waiting_moves, @book.moves)

  // Every event has its ID's turn, so a correction that waits has that of the event it will
  // replace.
  claim @shot_turns.order == @move_turns.order
  claim has_turns_from(@shot_turns, @waiting_shots, @book.shots)
  claim has_turns_from(@move_turns, @waiting_moves, @book.moves)

  // The watermark never falls, and the settings never change.
  claim every method {
    @watermark >= old @watermark and @book.starters == old @book.starters
  }
  claim every method {
    @waiting_shots.capacity == old @waiting_shots.capacity
      and @waiting_moves.capacity == old @waiting_moves.capacity
      and @shot_turns.order == old @shot_turns.order
  }

pub spec fn is_split_at<Play: Ranked, State>(
  watermark: Int,
  waiting: Buffer<Play>,
  in_force: Timeline<Play, State>,
) -> Bool {
  (every event in waiting.events { event.time > watermark })
    and every place: Place { in_force.play_at(place) is none or place.time <= watermark }
}

pub spec fn has_turns_from<Play: Ranked, State>(
  keeper: TurnKeeper,
  waiting: Buffer<Play>,
  in_force: Timeline<Play, State>,
) -> Bool {
  (every event in waiting.events { keeper.agrees_with(event.place()) })
    and every place: Place { in_force.play_at(place) is none or keeper.agrees_with(place) }
}

// P10 and P11: with `order sent`, no ID decides which of a feed's events in the book comes first,
// and without it, no turn does.
pub proof fn breaks_ties_as_set(joiner: Joiner, a: Place, b: Place) {
  require (joiner.book.shots.play_at(a) is not none and joiner.book.shots.play_at(b) is not none)
    or (joiner.book.moves.play_at(a) is not none and joiner.book.moves.play_at(b) is not none)
  claim (a < b) == match joiner.shot_turns.order {
    :as_sent => (a.time, a.rank, a.turn) < (b.time, b.rank, b.turn)
    :by_id => (a.time, a.rank, a.id) < (b.time, b.rank, b.id)
  }
}

// R5 and R6, for a put or a void.
pub spec fn is_applied<Play: Equal + Ranked, State>(
  change: Change<Play>,
  watermark: Int,
  waited: Buffer<Play>,
  was_in_force: Timeline<Play, State>,
  waiting: Buffer<Play>,
  in_force: Timeline<Play, State>,
) -> Bool {
  every event: Event<Play> {
    match change {
      :put(given) if given.id == event.id => if given.time <= watermark {
        not waiting.events.has(event) and in_force.has(event) == (event == given)
      } else {
        waiting.events.has(event) == (event == given)
          and in_force.has(event) == was_in_force.has(event)
      }
      :void(id) if id == event.id => not waiting.events.has(event) and not in_force.has(event)
      else => waiting.events.has(event) == waited.events.has(event)
        and in_force.has(event) == was_in_force.has(event)
    }
  }
}

// R5, for any other message: each event that's due enters the book, in place of any with its ID.
pub spec fn is_admitted<Play: Equal + Ranked, State>(
  watermark: Int,
  waited: Buffer<Play>,
  was_in_force: Timeline<Play, State>,
  waiting: Buffer<Play>,
  in_force: Timeline<Play, State>,
) -> Bool {
  due = waited.events.filter(event => event.time <= watermark)
  waiting.events == waited.events.filter(event => event.time > watermark)
    and every event: Event<Play> {
      in_force.has(event)
        == (due.has(event)
          or (was_in_force.has(event) and every other in due { other.id != event.id }))
    }
}

// The change asks for what the book has already. A feed doesn't send a turn, so any will do.
pub spec fn is_moot<Play: Equal + Ranked, State>(
  change: Change<Play>,
  in_force: Timeline<Play, State>,
) -> Bool {
  match change {
    :put(event) => any turn: Size { in_force.has(Event { ..event, turn }) }
    :void(id) => every entry in in_force.entries.entries() { entry.key.id != id }
  }
}

pub fn Joiner.new(starters: Lineups, capacity: Capacity, order: Order) -> Joiner {
  proved require starters.is_legal()
  claim result.highest_tick == 0
  claim result.shot_turns.order == order
  claim result.shot_turns.turns.is_empty() and result.move_turns.turns.is_empty()
  claim result.watermark < 0 and result.book.starters.value == starters
  claim result.waiting_shots.capacity == capacity and result.waiting_moves.capacity == capacity

  Joiner {
    watermark: buffer.before_game,
    shot_turns: TurnKeeper(order),
    move_turns: TurnKeeper(order),
    waiting_shots: Buffer.new(capacity),
    waiting_moves: Buffer.new(capacity),
    book: Book(starters),
    log: GameLog(),
  }
}

// Whether this feed may be called (R7).
pub fn Joiner.has_room(self, feed: Feed) -> Bool {
  claim result == match feed {
    :clock => true
    :shot => @waiting_shots.events.size < @waiting_shots.capacity
    :sub => @waiting_moves.events.size < @waiting_moves.capacity
  }

  match feed {
    :clock => true
    :shot => @waiting_shots.has_room()
    :sub => @waiting_moves.has_room()
  }
}

// R13
pub fn Joiner.game_length(self) -> GameTime {
  claim result >= @highest_tick
  claim every time: Int {
    if @book.has_play_at(time) { time <= result }
  }

  claim result == @highest_tick or @book.has_play_at(result)

  max(@highest_tick, max(@book.shots.last_time(), @book.last_move_time()))
}

// Returns the log lines that the message decides.
pub fn Joiner.handle(edit self, feed: Feed, take message: Message) -> Text {
  proved require feed.can_send(message) and @has_room(feed)

  // No feed takes up another's room.
  claim every other: Feed {
    if other != feed and (old self).has_room(other) { @has_room(other) }
  }

  // R3
  claim match old message {
    :tick(time) => @watermark == max(old @watermark, time)
    :end if feed is :clock => @watermark > game.max_time
    else => @watermark == old @watermark
  }

  // R13
  claim @highest_tick
    == if old message is :tick(time) { max(old @highest_tick, time) } else { old @highest_tick }

  // R15. Nothing but a feed's own puts and voids changes its turns, as P5 needs.
  claim if old message is :shot(change) {
    @shot_turns.follows(old @shot_turns, change)
  } else {
    identical(@shot_turns, old @shot_turns)
  }

  claim if old message is :move(change) {
    @move_turns.follows(old @move_turns, change)
  } else {
    identical(@move_turns, old @move_turns)
  }

  claim if old message is :shot(change) {
    is_applied(
      @shot_turns.stamped(change),
      @watermark,
      old @waiting_shots,
      old @book.shots,
      @waiting_shots,
      @book.shots,
    )
  } else {
    is_admitted(@watermark, old @waiting_shots, old @book.shots, @waiting_shots, @book.shots)
  }

  claim if old message is :move(change) {
    is_applied(
      @move_turns.stamped(change),
      @watermark,
      old @waiting_moves,
      old @book.moves,
      @waiting_moves,
      @book.moves,
    )
  } else {
    is_admitted(@watermark, old @waiting_moves, old @book.moves, @waiting_moves, @book.moves)
  }

  // R9: an exact repeat of a shot in the book prints nothing, and nor does voiding any other ID.
  claim if old message is :shot(change) and is_moot(change, old @book.shots) { result == "" }

  var reached = @watermark
  match take message {
    :tick(time) => {
      reached = time
      @highest_tick = max(@highest_tick, time)
    }
    :end => if feed is :clock { reached = buffer.after_game }
    :shot(change) => {
      withdrawn = apply(change, @watermark, edit @shot_turns, edit @waiting_shots, edit @book.shots)
      if withdrawn is some(id) { @log.add_void(id) }
    }
    :move(change) =>
      _ = apply(change, @watermark, edit @move_turns, edit @waiting_moves, edit @book.moves)
  }

  prove has_turns_from(@shot_turns, @waiting_shots, @book.shots)
  prove has_turns_from(@move_turns, @waiting_moves, @book.moves)
  if reached > @watermark {
    @watermark = reached
    admit_due(reached, edit @waiting_shots, edit @book.shots)
    admit_due(reached, edit @waiting_moves, edit @book.moves)
  }

  prove has_turns_from(@shot_turns, @waiting_shots, @book.shots)
  prove has_turns_from(@move_turns, @waiting_moves, @book.moves)
  for (place, row) in @book.settle() { @log.add_row(place.id, row) }
  @log.take_lines()
}

// Moves one feed's events that are due into the book (R5).
fn admit_due<Play: Copy + Equal + Ranked, State>(
  watermark: Watermark,
  edit waiting: Buffer<Play>,
  edit in_force: Timeline<Play, State>,
) {
  claim identical(in_force.settled, (old in_force).settled)
    and waiting.capacity == old waiting.capacity
  claim is_admitted(watermark, old waiting, old in_force, waiting, in_force)
  claim every place: Place {
    in_force.play_at(place) is none
      or (old in_force).play_at(place) is not none
      or any event in (old waiting).events { event.place() == place }
  }

  claim if (every place: Place {
    (old in_force).play_at(place) is none or place.time <= watermark
  }) {
    is_split_at(watermark, waiting, in_force)
  }

  spec due = waiting.events.filter(event => event.time <= watermark)
  prove every j in 0..due.size {
    every i in 0..j { due[i].id != due[j].id }
  }

  for at, event in waiting.take_due(watermark) {
    invariant every place: Place {
      in_force.play_at(place) is none
        or place.time <= watermark
        or (old in_force).play_at(place) is not none
    }

    invariant every place: Place {
      in_force.play_at(place) is none
        or (old in_force).play_at(place) is not none
        or any each in due { each.place() == place }
    }

    invariant every each: Event<Play> {
      in_force.has(each)
        == (due[..at].has(each)
          or ((old in_force).has(each) and every other in due[..at] { other.id != each.id }))
    }

    in_force.put(event)
  }
}

// Applies R5, R6 and R15 to one feed's events. If an ID leaves the book, returns it.
fn apply<Play: Equal + Ranked, State>(
  take change: Change<Play>,
  watermark: Watermark,
  edit keeper: TurnKeeper,
  edit waiting: Buffer<Play>,
  edit in_force: Timeline<Play, State>,
) -> Text? {
  proved require waiting.has_room() and has_turns_from(keeper, waiting, in_force)
  claim keeper.follows(old keeper, old change) and has_turns_from(keeper, waiting, in_force)
  claim identical(in_force.settled, (old in_force).settled)
    and waiting.capacity == old waiting.capacity
  claim is_applied(
    keeper.stamped(old change),
    watermark,
    old waiting,
    old in_force,
    waiting,
    in_force,
  )
  claim if is_moot(old change, old in_force) {
    result is none and in_force.unsettled == (old in_force).unsettled
  }

  claim if is_split_at(watermark, old waiting, old in_force) {
    is_split_at(watermark, waiting, in_force)
  }

  match keeper.stamp(change) {
    :put(event) => {
      waiting.discard(event.id)
      if buffer.is_due(event.time, watermark) { in_force.put(event) } else { waiting.hold(event) }
      none
    }
    :void(id) => {
      waiting.discard(id)
      if in_force.remove(id) { id } else { none }
    }
  }
}
