// A slab that's too small to show its rival brings a warning, if it would more than double.
import ../testing/lockstep { Load }
import ../testing/messaging { Barrier, Messaging, halfway, simulation_of }
import ../testing/reports {
  expect_advice, expect_no_warning, proposed_widths, second_estimate, small_slabs_named,
}
import ../testing/watches { report_of, report_on_sleeper }

// A rival that never keeps its worker queued leaves these very samples.
test "I'm warned of a slab that's too small to show its rival" {
  text = report_of(simulation_of([1, 45, 45], each(Barrier.all)).frames(1s), [2, 90, 90])
  expect_advice(text, [60, 61, 61], 30ms)
  expect small_slabs_named(text) == "Worker 1 has"
  expect not text.contains("sleeps partway")
}

test "a slab with 8 ms of work may more than double with no warning" {
  text = report_of(simulation_of([8, 40, 40]).frames(1s), [16, 80, 80])
  expect_advice(text, [58, 59, 59], 29500us)
  expect_no_warning(text)
}

test "one warning names every small slab, and comes after the one about sleeps" {
  text = report_on_sleeper([20, 2, 90, 3, 2], halfway(0, 25ms))
  expect small_slabs_named(text) == "Workers 2, 4 and 5 have"
  expect text.cut_text(second_estimate).1?.contains("too little work") == true
  expect text.count("too little work") == 1
}

// A slab's work in tenths of a millisecond, and whether its worker is seen to have a rival.
type Tenths = Int where 3 <= it <= 120
type LightSlabs = List<(Tenths, Bool)> where 1 <= it.size <= 6
type HeavyMs = Int where 30 <= it <= 60

test "I'm told of just those small slabs whose work would more than double, and might meet a rival" (
  light: LightSlabs,
  heavy: HeavyMs,
  place: u8,
  seed: u8,
) {
  var loads = light.map(((tenths, has_rival)) => {
    Load { work: 100us * tenths, queued: if has_rival { 3ms } else { 0s } }
  })

  loads.insert(Int(place) % (loads.size + 1), Load { work: 1ms * heavy })
  simulation = Messaging { rounds: [loads], barrier: :plain }
  text = report_of(simulation.frames(850ms, seed))
  widths = proposed_widths(text) else return
  words = (small_slabs_named(text) else "").replace(",", "")
  named = words.words().filter_map(word => word.to_int())

  // Measured work also has the barrier's messages, so it's only known to about 0.2 ms.
  for worker, after in simulation.with_widths(widths).rounds[0] {
    (work, is_queued) = (loads[worker].work, loads[worker].queued > 0s)
    if not is_queued and work < 4800us and after.work > work * 2 + 600us {
      expect named.has(worker + 1)
    }

    if is_queued or work > 5200us or after.work < work * 2 - 600us {
      expect not named.has(worker + 1)
    }
  }
}
