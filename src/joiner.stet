// Joins the three feeds' messages into one log (R3 to R10). It knows nothing of real time.
import ./book { Book }
import ./buffer { Buffer, Capacity, Watermark }
import ./feeds { Change, Feed, Message }
import ./game { Shot, Substitution }
import ./lineup { Lineups }
import ./log { GameLog }
import ./timeline { Timeline }

pub type Joiner {
  watermark: Watermark,
  pub readonly waiting_shots: Buffer<Shot>,
  pub readonly waiting_subs: Buffer<Substitution>,
  pub readonly book: Book,
  log: GameLog,
}

pub fn Joiner.new(starters: Lineups, capacity: Capacity) -> Joiner {
  Joiner {
    watermark: buffer.before_game,
    waiting_shots: Buffer.new(capacity),
    waiting_subs: Buffer.new(capacity),
    book: Book(starters),
    log: GameLog(),
  }
}

// Whether this feed may be called (R7).
pub fn Joiner.has_room(self, feed: Feed) -> Bool {
  match feed {
    :clock => true
    :shot => @waiting_shots.has_room()
    :sub => @waiting_subs.has_room()
  }
}

// Returns the log lines that the message decides. Its feed must have room.
pub fn Joiner.handle(edit self, feed: Feed, take message: Message) -> Text {
  match take message {
    :tick(time) => @raise_watermark(time)
    :end => if feed is :clock { @raise_watermark(buffer.after_game) }
    :shot(change) => {
      withdrawn = apply(change, @watermark, edit @waiting_shots, edit @book.shots)
      if withdrawn is some(id) { @log.add_void(id) }
    }
    :sub(change) => _ = apply(change, @watermark, edit @waiting_subs, edit @book.subs)
  }

  for (place, row) in @book.settle() { @log.add_row(place.id, row) }
  @log.take_lines()
}

fn Joiner.raise_watermark(edit self, to: Watermark) {
  if to <= @watermark { return }
  @watermark = to
  for shot in @waiting_shots.take_due(to) { @book.shots.put(shot) }
  for sub in @waiting_subs.take_due(to) { @book.subs.put(sub) }
}

// Applies R5 and R6 to one feed's events. If an ID leaves the book, returns it.
fn apply<Play: Equal, State>(
  take change: Change<Play>,
  watermark: Watermark,
  edit waiting: Buffer<Play>,
  edit in_force: Timeline<Play, State>,
) -> Text? {
  match take change {
    :put(event) => {
      waiting.discard(event.place.id)
      if buffer.is_due(event.place, watermark) { in_force.put(event) } else { waiting.hold(event) }
      none
    }
    :void(id) => {
      waiting.discard(id)
      if in_force.remove(id) { id } else { none }
    }
  }
}
