// What the tests expect of a verdict.
import ../diagnosis { Diagnosis }
import ../verdict { Verdict }

pub fn found_in(outcome: Verdict) -> Diagnosis {
  :clear(found, _, _) = outcome else panic("the rounds should be clear, but got {outcome}")
  found
}

pub fn saving_in(outcome: Verdict) -> Int {
  :clear(found, :change(_, proposal), _) = outcome else return 0
  (found.round_length - proposal.round_length) * 100 / found.round_length
}

// Allows 5% on the length. Workers are numbered from 0 here.
pub fn expect_rounds(outcome: Verdict, length: Duration, straggler: Size) {
  expect (found_in(outcome).round_length - length).abs() <= length / 20
  expect found_in(outcome).stragglers() == [straggler]
}

// Allows 5 ms on a wait.
pub fn expect_waits(outcome: Verdict, waits: [Int]) {
  found = found_in(outcome)
  for worker, wait in waits {
    expect (found.round_length - found.workers[worker].finish - 1ms * wait).abs() <= 5ms
  }
}

// Allows 5 rows on a width, and 5 points on the saving.
pub fn expect_proposal(outcome: Verdict, widths: [Int], saving_percent: Int) {
  :clear(found, :change(_, proposal), _) = outcome else panic("expected a proposal")
  for worker, width in widths { expect (proposal.widths[worker] - width).abs() <= 5 }
  saving = (found.round_length - proposal.round_length) * 100 / found.round_length
  expect (saving - saving_percent).abs() <= 5
}

// Allows 1 ms on the length.
pub fn expect_pace(outcome: Verdict, length: Duration, named: [Size]) {
  expect (found_in(outcome).round_length - length).abs() <= 1ms
  expect found_in(outcome).stragglers().sorted() == named
}

// Allows 3 rows on a width, and 1 ms on the estimate.
pub fn expect_estimate(outcome: Verdict, widths: [Int], length: Duration) {
  :clear(_, :change(_, proposal), _) = outcome else panic("expected a proposal")
  for worker, width in widths { expect (proposal.widths[worker] - width).abs() <= 3 }
  expect (proposal.round_length - length).abs() <= 1ms
}
