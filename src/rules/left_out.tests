// There's a warning if the rounds that are reported leave out much of the watch.
import ../testing/messaging { Barrier, simulation_of, with_output }
import ../testing/ranges { LightWorks }
import ../testing/reports {
  expect_advice, expect_exact_advice, expect_no_warning, expect_percent_after, expect_time_after,
  left_out, overall_saving, percent_after, proposed_widths,
}
import ../testing/watches { report_of }

test "I'm warned if the rounds leave out much of the watch" {
  (blocked, covered, saving) = each((200ms, 20, 8), (15ms, 75, 30))
  text = report_of(with_output([20, 50, 20], blocked).frames(5s))
  expect text.contains("Everyone waits for worker 2 ")
  expect_time_after("rounds of", text, 50ms)
  expect_advice(text, [120, 60, 120], 30ms)
  expect_percent_after(left_out, text, covered)
  expect_percent_after(overall_saving, text, saving)
}

test "the rounds that are lost at the ends of a watch bring no warning" {
  expect_no_warning(report_of(simulation_of([20, 50, 20]).frames(5s)))
  expect_no_warning(report_of(simulation_of([300, 800, 300]).frames(7150ms)))
}

type BlockedMs = Int where 1 <= it <= 300

// With no warning, an eighth of this watch may be left out, and as much of a saving of up to 75%.
// The saving may be understated, if some of the output is joined to the rounds before it.
test "however long the output takes, a whole step saves as much as the report says last" (
  others: LightWorks,
  blocked: BlockedMs,
  barrier: Barrier,
  seed: u8,
) {
  simulation = with_output(others.map(ms => Int(ms)) + [50], 1ms * blocked, barrier)
  text = report_of(simulation.frames(4s, seed))
  widths = proposed_widths(text) else return
  (before, _) = simulation.ten_rounds()
  (after, _) = simulation.with_widths(widths).ten_rounds()
  promised = percent_after(overall_saving, text) else percent_after("a saving of ", text)
  expect promised is some(saving) and saving <= (before - after) * 100 / before + 10
}

test "the saving over the whole watch is for the blocks that are proposed" {
  text = report_of(with_output([20, 50, 20], 50ms).frames(5s), block: 25)
  expect_exact_advice(text, [125, 50, 125], 32500us)
  expect_percent_after("a saving of ", text, 35)
  expect_percent_after(left_out, text, 49)
  expect_percent_after(overall_saving, text, 17)
  expect text.lines().last()?.starts_with(overall_saving) == true
}
