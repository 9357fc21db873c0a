// Makes a run's calls. Each feed has a reader task, and another task waits for the operator. They
// send their news to the one task that owns the run, which handles it in the order that it came.
import queue
import tasks
import ./feeds { Feed, Outside }
import ./run { News, Run, Turn }

// Each reader and the operator have at most one piece of news waiting.
const inbox_capacity = Feed.all.size + 1

shared port Inbox = queue.Queue<News> { handle }

fn inbox(take request: queue.Request<News>) -> queue.Response<News> { Inbox.handle(request) }

const turn_given = tasks.Notify.new()

shared port Turns = TurnBoard { give, next }

type TurnBoard { pauses: Map<Feed, Duration> = Map() }

fn TurnBoard.give(edit self, turn: Turn) {
  @pauses[turn.feed] = turn.pause
  turn_given.wake_all()
}

fn TurnBoard.next(edit self, feed: Feed) -> Duration? { @pauses.swap_remove(feed) }

// Plays the run to its end, passing on log lines as they're decided. By the time that this returns
// or fails, every call and pause has been canceled and has ended.
pub fn follow<E>(edit run: Run, write: fn(Str) fails E) {
  timeout = run.policy.timeout
  with Inbox = queue.Queue<News>.new(inbox_capacity), Turns = TurnBoard {} {
    tasks.cancel_when(
      () => direct(edit run, write),
      () => {
        _ = tasks.all(() => tasks.map(Feed.all, feed => read_feed(feed, timeout)), watch_operator)
      },
    )
  }
}

fn direct<E>(edit run: Run, write: fn(Str) fails E) {
  while not run.is_over() {
    for feed in Feed.all {
      if run.start_turn(feed) is some(turn) { Turns.give(turn) }
    }

    :ok(news) = queue.pop(inbox) else panic("nothing closes the inbox or cancels this task")
    lines = run.handle(news)
    if not lines.is_empty() { write(lines) }
  }
}

// Goes on until it's canceled.
fn read_feed(feed: Feed, timeout: Duration) {
  while turn_given.wait_for_item(() => Turns.next(feed)) is :ok(pause) {
    if pause > 0s and tasks.sleep(pause) is not :woke { return }
    answer = tasks.limit_waits(timeout, () => Outside.read(feed))
    if tasks.is_canceled() { return }  // The run is over, so this isn't a failure (R11).

    news: News = match take answer {
      :message(message) => :answer(feed, message)
      :failed | :timed_out | :canceled | :malformed => :failure(feed)
    }

    if not queue.put(inbox, news) { return }
  }
}

fn watch_operator() {
  if Outside.wait_for_stop() is :stop { _ = queue.put(inbox, :stop) }
}
