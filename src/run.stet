// The state of a run: which feeds may be called, and whether it's over (R1, R7, R11). It uses no
// ports, and src/readers.stet makes the calls.
import ./feeds { Feed, Message }
import ./health { Health, Policy }
import ./joiner { Joiner }

// How a call ended.
pub type News = answer(Feed, Message) | failure(Feed) | stop

// A reader's leave to make one call, after a pause.
pub data Turn { feed: Feed, pause: Duration }

pub type Run {
  pub readonly joiner: Joiner,
  pub readonly policy: Policy,
  healths: [Health; 3],  // In the order of Feed.
  has_turn: [Bool; 3] = [false; 3],
  is_stopped: Bool = false,
}

pub fn Run.new(take joiner: Joiner, policy: Policy) -> Run {
  Run { joiner, policy, healths: [Health(); 3] }
}

pub fn Run.health(self, feed: Feed) -> Health { @healths[Int(feed)] }

pub fn Run.is_over(self) -> Bool {
  @is_stopped or @health(:clock).state is :down or @healths.all(each => each.state is not :live)
}

// Returns none if the feed isn't to be called now. A turn lasts until its news is handled.
pub fn Run.start_turn(edit self, feed: Feed) -> Turn? {
  if @has_turn[Int(feed)] or @health(feed).state is not :live or not @joiner.has_room(feed) {
    return none
  }

  @has_turn[Int(feed)] = true
  Turn { feed, pause: @health(feed).pause_before_call(@policy) }
}

// Returns the log lines that the news decides.
pub fn Run.handle(edit self, take news: News) -> Text {
  match take news {
    :answer(feed, message) => {
      @has_turn[Int(feed)] = false
      @healths[Int(feed)].record_answer(is_end: message is :end)
      return @joiner.handle(feed, message)
    }
    :failure(feed) => {
      @has_turn[Int(feed)] = false
      @healths[Int(feed)].record_failure(@policy)
    }
    :stop => @is_stopped = true
  }

  ""
}
