// Reads a printed report, and says what the tests expect of one.

pub const refusal = "No rebalancing is offered."
pub const second_estimate = "If such sleeps are the workers' own, a round would take about"
pub const left_out = "Those rounds cover only "
pub const overall_saving = "If the rest stays as it is, the saving is "
pub const what_is_assumed = "That assumes that the workers sleep only to wait for each other.\n"

// Returns the milliseconds that follow `words` in a report.
pub fn time_after(words: Str, text: Str) -> Duration? {
  rest = try text.cut_text(words).1
  1us * try (try (try rest.words().first()).to_float() * 1000.0).to_int()
}

pub fn percent_after(words: Str, text: Str) -> Int? {
  (try text.cut_text(words).1).cut('%').0.to_int()
}

pub fn proposed_widths(text: Str) -> List<Int>? {
  line = (try text.cut_text("Proposed widths: ").1).cut('\n').0
  line.split(',').filter_map(rows => rows.to_int())
}

// Returns what the warning about small slabs says before it gives its reason.
pub fn small_slabs_named(text: Str) -> Str? {
  (before, some(after)) = text.cut_text(" had too little work to show a rival") else return none
  expect after.contains("a processor to itself") and after.contains("watch again after the change")
  before.cut_last('\n').1
}

pub fn expect_time_after(words: Str, text: Str, expected: Duration) {
  time = time_after(words, text) else panic("expected {words} in {text}")
  expect (time - expected).abs() <= 2500us
}

pub fn expect_percent_after(words: Str, text: Str, expected: Int) {
  given = percent_after(words, text) else panic("expected {words} in {text}")
  expect (given - expected).abs() <= 2
}

// Allows 3 rows on a width.
pub fn expect_advice(text: Str, widths: [Int], round_length: Duration) {
  proposed = proposed_widths(text) else panic("expected a proposal in {text}")
  for worker, width in widths { expect (proposed[worker] - width).abs() <= 3 }
  expect_time_after("A round would take about", text, round_length)
}

// Allows no rows on a width.
pub fn expect_exact_advice(text: Str, widths: [Int], round_length: Duration) {
  expect proposed_widths(text) == widths
  expect_time_after("A round would take about", text, round_length)
}

// Workers are numbered from 1 here, as in the report.
pub fn expect_sleep_warning(text: Str, workers: [Int], round_length: Duration) {
  expect workers.any(worker => text.contains("That takes worker {worker}'s sleeps partway"))
  expect_time_after(second_estimate, text, round_length)
}

pub fn expect_no_warning(text: Str) {
  expect text.lines().last()?.starts_with("A round would take about") == true
}
