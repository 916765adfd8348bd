// The time that a worker surely slept, which is the gaps between samples that it slept right
// through.
//
// That time is divided up in two ways. Any wakeup ends a *sleep*, and a long one shows a worker
// that isn't keeping pace. A *wait* goes on after a message, and a few long ones show unlike steps.

pub type SureSleep {
  pub readonly total: Duration = 0s,
  pub readonly current_sleep: Duration = 0s,
  pub readonly longest_sleep: Duration = 0s,
  wait_ends: List<Duration> = [],  // what `total` was as each wait ended
}
  claim 0s <= @current_sleep <= @longest_sleep <= @total

pub fn SureSleep.new() -> SureSleep { SureSleep {} }

pub fn SureSleep.add(edit self, gap: Duration) {
  require gap >= 0s

  @total += gap
  @current_sleep += gap
  @longest_sleep = max(@longest_sleep, @current_sleep)
}

pub fn SureSleep.end_sleep(edit self) { @current_sleep = 0s }

pub fn SureSleep.end_wait(edit self) {
  if @total > (@wait_ends.last() else 0s) { @wait_ends.push(@total) }
}

// Returns the time in the `count` longest waits, of which one may not have ended.
pub fn SureSleep.longest_waits(self, count: Size) -> Duration {
  ends = @wait_ends + [@total]
  waits = List.filled_by(ends.size, index => ends[index] - (ends.get(index - 1) else 0s))
  var sum = 0s
  for wait in waits.sorted().last_items(count) { sum += wait }
  sum
}
