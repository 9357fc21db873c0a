// The three feeds, and what they can say.
import ./game { Event, GameTime, Shot, Move }

// In the order of the summary.
pub type Feed = clock | shot | sub

pub type Change<Play> = put(Event<Play>) | void(Text)
pub type Message = tick(GameTime) | shot(Change<Shot>) | move(Change<Move>) | end

pub table Feed.can_send(self, message: Message) -> Bool {
  _      | :end     => true
  :clock | :tick(_) => true
  :shot  | :shot(_) => true
  :sub   | :move(_) => true
  _      | _        => false
}

// These two ports are all that the program knows of the outside. Each call waits until it's
// answered or canceled.
pub port Feeds {
  read(feed: Feed) within forever -> message(Message) | failed
    guarded claim if result is :message(message) { feed.can_send(message) }
}

// This is apart from Feeds so that signals can be added to it without wrapping a feed's call. If
// the system held the program up past that call's deadline, the wrapper's inner call would never
// begin, and even an answer that was ready would time out.
pub port Operator {
  wait_for_stop() within forever -> stop
}
