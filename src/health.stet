// When a failing feed is tried again, and when it's given up on (R2).

pub type Retries = Int where 0 <= it <= 100

// The defaults come from the spec.
pub data Policy { timeout: Duration = 2000ms, retries: Retries = 2, backoff: Duration = 100ms }

pub type State = live | ended | down

pub type Health {
  pub readonly state: State = :live,
  pub readonly failures: Int = 0,
  pub readonly failures_in_a_row: Int = 0,
}

pub fn Health.new() -> Health { Health {} }

pub fn Health.record_answer(edit self, is_end: Bool) {
  @failures_in_a_row = 0
  if is_end { @state = :ended }
}

pub fn Health.record_failure(edit self, policy: Policy) {
  @failures += 1
  @failures_in_a_row += 1
  if @failures_in_a_row > policy.retries { @state = :down }
}

pub fn Health.pause_before_call(self, policy: Policy) -> Duration {
  if @failures_in_a_row > 0 { policy.backoff } else { 0s }
}

test "a feed is down when its failures in a row exceed the retries" {
  policy = Policy { retries: 1 }
  var health = Health()
  health.record_failure(policy)
  expect health.state == :live and health.pause_before_call(policy) == 100ms

  health.record_answer(is_end: false)
  expect health.pause_before_call(policy) == 0s

  health.record_failure(policy)
  expect health.state == :live
  health.record_failure(policy)
  expect health.state == :down and health.failures == 3
}
