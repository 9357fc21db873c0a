// Makes a run's calls. Each feed has a reader task, and another task waits for the operator. They
// send their news to the one task that owns the run, which handles it in the order that it came.
// One more task writes the log, so that the run can end while a write is waiting.
import queue
import tasks
import ./feeds { Feed, Feeds, Operator }
import ./run { Grant, News, Run }

type Notice = news(News) | lines_written

// Each feed and the operator have at most one notice or batch of lines on its way.
const queue_capacity = Feed.all.size + 1

shared port Inbox = queue.Queue<Notice> { handle }
shared port Outbox = queue.Queue<Text> { handle }

fn inbox(take request: queue.Request<Notice>) -> queue.Response<Notice> { Inbox.handle(request) }
fn outbox(take request: queue.Request<Text>) -> queue.Response<Text> { Outbox.handle(request) }

const call_granted = tasks.Notify.new().core_local()  // The thread for signals never waits on it.

shared port Grants = GrantBoard { give, next }

type GrantBoard { pauses: Map<Feed, Duration> = Map() }

fn GrantBoard.give(edit self, grant: Grant) {
  @pauses[grant.feed] = grant.pause
  call_granted.wake_all()
}

fn GrantBoard.next(edit self, feed: Feed) -> Duration? { @pauses.swap_remove(feed) }

// Plays the run to its end, passing on log lines as they're decided. Every call and pause is
// canceled when the run ends or a write fails. Returns once all the lines are written.
pub fn follow<E>(edit run: Run, write: concurrent fn(Str) fails E) {
  timeout = run.policy.timeout
  with Inbox = queue.Queue<Notice>.new(queue_capacity),
      Outbox = queue.Queue<Text>.new(queue_capacity),
      Grants = GrantBoard {} {
    _ = tasks.all(
      () => {
        tasks.cancel_when(() => direct(edit run), () => make_calls(timeout))
        queue.close(outbox)
      },
      () => write_log(write),
    )
  }
}

fn direct(edit run: Run) {
  var writes_waiting = 0
  while not run.is_over() {
    // Slow output pauses the feeds, or unwritten lines could fill the memory.
    if writes_waiting == 0 {
      for feed in Feed.all {
        if run.grant_call(feed) is some(grant) { Grants.give(grant) }
      }
    }

    :ok(notice) = queue.pop(inbox) else return  // A write has failed.
    match take notice {
      :lines_written => writes_waiting -= 1
      :news(news) => {
        lines = run.handle(news)
        if lines.is_empty() { continue }
        if not queue.put(outbox, lines) { return }
        writes_waiting += 1
        _ = tasks.sleep(0s)  // Lets the write start now, since the next news may take long.
      }
    }
  }
}

fn write_log<E>(write: fn(Str) fails E) {
  while queue.pop(outbox) is :ok(lines) {
    write(lines)
    _ = queue.put(inbox, :lines_written)
  }
}

fn make_calls(timeout: Duration) {
  _ = tasks.all(() => tasks.map(Feed.all, feed => read_feed(feed, timeout)), watch_operator)
}

// Goes on until it's canceled.
fn read_feed(feed: Feed, timeout: Duration) {
  while call_granted.wait_for_item(() => Grants.next(feed)) is :ok(pause) {
    if pause > 0s and tasks.sleep(pause) is not :woke { return }
    answer = tasks.limit_waits(timeout, () => Feeds.read(feed))
    if tasks.is_canceled() { return }  // The run is over, so this isn't a failure (R11).

    news: News = match take answer {
      :message(message) => :answer(feed, message)
      :failed | :timed_out | :canceled | :malformed => :failure(feed)
    }

    if not queue.put(inbox, :news(news)) { return }
  }
}

fn watch_operator() {
  if Operator.wait_for_stop() is :stop { _ = queue.put(inbox, :news(:stop)) }
}
