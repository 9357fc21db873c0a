// The state of a run: which feeds may be called, and whether it's over (R1, R7, R11). It uses no
// ports, and src/readers.stet makes the calls.
import ./feeds { Feed, Message }
import ./game
import ./health { Health, Policy }
import ./joiner { Joiner }

// How a call ended.
pub type News = answer(Feed, Message) | failure(Feed) | stop

// A reader's leave to make one call, after a pause (R1).
pub data Grant { feed: Feed, pause: Duration }

pub type Run {
  pub readonly joiner: Joiner,
  pub readonly policy: Policy,
  healths: [Health; 3],  // In the order of Feed.
  has_grant: [Bool; 3] = [false; 3],
  is_stopped: Bool = false,
}
  // A feed is only called while it's live and has room, and it keeps that room until it answers.
  claim every feed: Feed {
    if @has_grant[Int(feed)] {
      @healths[Int(feed)].state == :live and @joiner.has_room(feed)
    }
  }

  // R2
  claim every health in @healths {
    (health.state == :down) == (health.failures_in_a_row > @policy.retries)
  }

  // Nothing is left waiting for a clock that has ended.
  claim if @healths[Int(Feed.clock)].state == :ended { @joiner.watermark > game.max_time }

  // A feed that has ended or is down stays so.
  claim every method {
    every i, health in old @healths {
      if health.state != :live { @healths[i] == health }
    }
  }

pub spec fn Run.may_call(self, feed: Feed) -> Bool {
  @healths[Int(feed)].state == :live and @joiner.has_room(feed)
}

// Full buffers can't leave the run with nobody to call.
pub proof fn is_never_stuck(run: Run) {
  require not run.is_over()
  claim run.may_call(:clock) or run.may_call(:shot) or run.may_call(:sub)
}

pub fn Run.new(take joiner: Joiner, policy: Policy) -> Run {
  Run { joiner, policy, healths: [Health(); 3] }
}

pub fn Run.health(self, feed: Feed) -> Health { @healths[Int(feed)] }

pub fn Run.is_over(self) -> Bool {
  @is_stopped or @health(:clock).state is :down or @healths.all(each => each.state is not :live)
}

// Returns none if the feed isn't to be called now. A grant lasts until its news is handled.
pub fn Run.grant_call(edit self, feed: Feed) -> Grant? {
  claim (result is not none) == (not old @has_grant[Int(feed)] and (old self).may_call(feed))

  if @has_grant[Int(feed)] or @health(feed).state is not :live or not @joiner.has_room(feed) {
    return none
  }

  @has_grant[Int(feed)] = true
  Grant { feed, pause: @health(feed).pause_before_call(@policy) }
}

// Returns the log lines that the news decides.
pub fn Run.handle(edit self, take news: News) -> Text {
  // News comes from other tasks through a queue, which a proof can't follow.
  require match news {
    :answer(feed, message) => @has_grant[Int(feed)] and feed.can_send(message)
    :failure(feed) => @has_grant[Int(feed)]
    :stop => true
  }

  match take news {
    :answer(feed, message) => {
      @has_grant[Int(feed)] = false
      @healths[Int(feed)].record_answer(is_end: message is :end)
      return @joiner.handle(feed, message)
    }
    :failure(feed) => {
      @has_grant[Int(feed)] = false
      @healths[Int(feed)].record_failure(@policy)
    }
    :stop => @is_stopped = true
  }

  ""
}
