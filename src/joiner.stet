// Joins the three feeds' messages into one log (R3 to R10). It knows nothing of real time.
import ./book { Book }
import ./buffer { Buffer, Capacity, Watermark }
import ./feeds { Change, Feed, Message }
import ./game { Shot, Substitution }
import ./lineup { Lineups }
import ./log { GameLog }
import ./timeline { Timeline }

pub type Joiner {
  watermark: Watermark,
  pub readonly waiting_shots: Buffer<Shot>,
  pub readonly waiting_subs: Buffer<Substitution>,
  pub readonly book: Book,
  log: GameLog,
}
  // The rows are always up to date with the events.
  claim @book.is_right()

pub fn Joiner.new(starters: Lineups, capacity: Capacity) -> Joiner {
  proved require starters.is_legal()

  Joiner {
    watermark: buffer.before_game,
    waiting_shots: Buffer.new(capacity),
    waiting_subs: Buffer.new(capacity),
    book: Book(starters),
    log: GameLog(),
  }
}

// Whether this feed may be called (R7).
pub fn Joiner.has_room(self, feed: Feed) -> Bool {
  match feed {
    :clock => true
    :shot => @waiting_shots.has_room()
    :sub => @waiting_subs.has_room()
  }
}

// Returns the log lines that the message decides. Its feed must have room.
pub fn Joiner.handle(edit self, feed: Feed, take message: Message) -> Text {
  var reached = @watermark
  match take message {
    :tick(time) => reached = time
    :end => if feed is :clock { reached = buffer.after_game }
    :shot(change) => {
      withdrawn = apply(change, @watermark, edit @waiting_shots, edit @book.shots)
      if withdrawn is some(id) { @log.add_void(id) }
    }
    :sub(change) => _ = apply(change, @watermark, edit @waiting_subs, edit @book.subs)
  }

  if reached > @watermark {
    @watermark = reached
    admit_due(reached, edit @waiting_shots, edit @book.shots)
    admit_due(reached, edit @waiting_subs, edit @book.subs)
  }

  for (place, row) in @book.settle() { @log.add_row(place.id, row) }
  @log.take_lines()
}

// Moves one feed's events that are due into the book (R5).
fn admit_due<Play: Copy + Equal, State>(
  watermark: Watermark,
  edit waiting: Buffer<Play>,
  edit in_force: Timeline<Play, State>,
) {
  claim identical(in_force.settled, (old in_force).settled)

  for event in waiting.take_due(watermark) { in_force.put(event) }
}

// Applies R5 and R6 to one feed's events. If an ID leaves the book, returns it.
fn apply<Play: Equal, State>(
  take change: Change<Play>,
  watermark: Watermark,
  edit waiting: Buffer<Play>,
  edit in_force: Timeline<Play, State>,
) -> Text? {
  match take change {
    :put(event) => {
      waiting.discard(event.place.id)
      if buffer.is_due(event.place, watermark) { in_force.put(event) } else { waiting.hold(event) }
      none
    }
    :void(id) => {
      waiting.discard(id)
      if in_force.remove(id) { id } else { none }
    }
  }
}
