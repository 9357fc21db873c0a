// Plays the outside from a scenario's steps. No other module can look into a Script, so none can
// see a delay or an outcome ahead.
import tasks
import ./feeds { Feed, Feeds, Message, Operator }

pub type Outcome = message(Message) | failure | silence
pub data Step { delay: Duration, outcome: Outcome }

// The steps that each feed has left, and when the operator stops the run.
pub type Script { steps: Map<Feed, Deque<Step>> = Map(), stop_delay: Duration = forever }

pub fn Script.new() -> Script { Script {} }

pub fn Script.add_step(edit self, feed: Feed, take step: Step) {
  @steps.get_or_insert(feed, Deque()).push_back(step)
}

pub fn Script.stop_after(edit self, delay: Duration) { @stop_delay = delay }

fn Script.next_step(edit self, feed: Feed) -> Step {
  @steps.get_or_insert(feed, Deque()).pop_front() else Step { delay: 0s, outcome: :message(:end) }
}

fn Script.stop_time(self) -> Duration { @stop_delay }

// A locked value's methods can't wait, so the script is a port of its own, which Playback calls.
pub locked port Cues = Script { next_step, stop_time }

pub data Playback {}

pub Playback is Feeds {
  fn read(self, feed: Feed) -> Feeds.read {
    Step { delay, outcome } = Cues.next_step(feed)
    wait = if outcome is :silence { forever } else { delay }

    // A sleep of 0s would let other tasks run, and their work could outlast this call's deadline.
    if wait > 0s and tasks.sleep(wait) is not :woke { return :canceled }
    match take outcome {
      :message(message) => :message(message)
      :failure => :failed
      :silence => panic("only a cancel ends a silence")
    }
  }
}

pub Playback is Operator {
  fn wait_for_stop(self) -> Operator.wait_for_stop {
    if tasks.sleep(Cues.stop_time()) is :woke { :stop } else { :canceled }
  }
}
