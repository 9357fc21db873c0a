// A plain model of a whole run (R1, R2, R7, R11), written from the spec's words. It works out when
// each call ends, with no tasks and no clock, and shares no code with the program.
import ./model { Model, Starters, Step }

pub type Outcome = message(Step) | failure | silence | end

// All times here are in milliseconds.
pub data Cue { feed: Text, delay: Int, outcome: Outcome }

// What a scenario file says.
pub data Plan {
  starters: Starters,
  cues: List<Cue>,
  capacity: Int,
  timeout: Int,
  retries: Int,
  backoff: Int,
  stop: Int?,
  reports_minutes: Bool,
  is_order_sent: Bool,
}

pub fn Plan.file(self) -> Text {
  var file = "{@starters.lines()}buffer {@capacity}\ntimeout {@timeout}\n"
  for cue in @cues {
    outcome = match cue.outcome {
      :message(step) => step.words().1
      :failure => "fail"
      :silence => "silence"
      :end => "end"
    }

    file += "{cue.feed} {cue.delay} {outcome}\n"
  }

  if @stop is some(stop) { file += "stop {stop}\n" }
  if @reports_minutes { file += "report minutes\n" }
  if @is_order_sent { file += "order sent\n" }
  file + "retries {@retries}\nbackoff {@backoff}\n"
}

// The call that's under way, or that will be after a backoff.
data Call { ends_at: Int, outcome: Outcome }

data Reader {
  feed: Text,
  state: Text = "live",
  call: Call? = none,
  calls_made: Int = 0,
  failures: Int = 0,
  failures_in_a_row: Int = 0,
}

data World { joined: Model, readers: List<Reader>, log: Text = "" }

pub data Ending { output: Text, exit_code: Int }

// Happenings at the same moment may be taken in any order, so there can be several endings. A plan
// has to keep all others 200 ms apart, and no delay may equal the timeout.
pub fn Plan.endings(self) -> List<Ending> {
  var start = World {
    joined: Model(@starters, @is_order_sent),
    readers: model.feed_names.map(feed => Reader { feed }),
  }

  start.make_calls(self, now: 0)
  var worlds: List<World> = [start], endings = List<Ending>()
  while not worlds.is_empty() {
    for world in replace(edit worlds, []) {
      if world.is_over() {
        endings.push_unique(world.ending(self))
        continue
      }

      now = world.readers.filter_map(reader => reader.call?.ends_at).min()
        else panic("the clock has a call, or no buffer is full")
      if @stop is some(stop) and stop <= now {
        endings.push_unique(world.ending(self))
        if stop < now { continue }
      }

      for index, reader in world.readers {
        if reader.call is some(call) and call.ends_at == now {
          var next = copy world
          next.end_call(self, index, call.outcome)
          next.make_calls(self, now)
          worlds.push_unique(next)
        }
      }
    }
  }

  endings
}

fn World.is_over(self) -> Bool {
  @readers[0].state == "down" or @readers.all(reader => reader.state != "live")
}

fn World.make_calls(edit self, plan: Plan, now: Int) {
  for edit reader in @readers {
    is_full = @joined.waiting_count(reader.feed) == plan.capacity
    if reader.state != "live" or reader.call is not none or is_full { continue }

    cues = plan.cues.filter(cue => cue.feed == reader.feed)
    cue = cues.get(reader.calls_made) else Cue { feed: reader.feed, delay: 0, outcome: :end }
    begins_at = if reader.failures_in_a_row > 0 { now + plan.backoff } else { now }
    reader.calls_made += 1
    reader.call = if cue.outcome is :silence or cue.delay > plan.timeout {
      Call { ends_at: begins_at + plan.timeout, outcome: :failure }
    } else {
      Call { ends_at: begins_at + cue.delay, outcome: cue.outcome }
    }
  }
}

fn World.end_call(edit self, plan: Plan, index: Int, outcome: Outcome) {
  edit reader = @readers[index]
  reader.call = none
  match outcome {
    :message(step) => {
      reader.failures_in_a_row = 0
      @log += @joined.handle(step)
    }
    :end => {
      reader.state = "ended"
      if reader.feed == "clock" { @log += @joined.end_clock() }
    }
    :failure | :silence => {
      reader.failures += 1
      reader.failures_in_a_row += 1
      if reader.failures_in_a_row > plan.retries { reader.state = "down" }
    }
  }
}

fn World.ending(self, plan: Plan) -> Ending {
  states = @readers.map(reader => reader.state.replace("live", "stopped"))
  Ending {
    output: @log
      + @joined.summary(states, @readers.map(reader => reader.failures), plan.reports_minutes),
    exit_code: if states.has("down") { 1 } else if states.has("stopped") { 3 } else { 0 },
  }
}
