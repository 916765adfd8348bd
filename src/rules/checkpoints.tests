// A long pause in one round doesn't change the advice for the others.
import ../testing/lockstep { Load }
import ../testing/messaging { Barrier, Messaging, OwnSleep, loads_of }
import ../testing/ranges { Lighter, with_heaviest }
import ../testing/verdicts { expect_proposal, found_in }
import ../testing/watches { watch }

// One worker stops for a second in one round, as it might to write a checkpoint.
fn with_checkpoint(loads: List<Load>, worker: Int) -> Messaging {
  own_sleeps = [OwnSleep { worker, percent: 50, length: 1s, only_round: 10 }]
  Messaging { rounds: [loads], barrier: :plain, own_sleeps }
}

test "a light worker's checkpoint doesn't hide what the other rounds would save" {
  // Twenty rounds take 1,960 ms. With even work, they would take 1,600.
  outcome = watch(with_checkpoint(loads_of([10, 50, 30]), worker: 0), 2030ms)
  expect_proposal(outcome, [140, 60, 100], saving_percent: 18)
}

test "a heavy worker's checkpoint isn't a reason to make the other rounds slower" {
  // Any row that the first worker gives up goes to the second, which finishes just before it.
  loads = [Load { work: 50ms }, Load { work: 24500us, queued: 24500us }, Load { work: 10ms }]
  expect watch(with_checkpoint(loads, worker: 0), 2070ms) is :clear(_, :keep(1), _)
}

// Returns the average round that's promised, and the one that following the advice really gives.
fn promised_and_real(simulation: Messaging, seed: Int) -> (Duration, Duration) {
  (end, present) = simulation.ten_rounds()

  // A release isn't counted until a worker with a rival has had the processor.
  outcome = watch(simulation, end + 85ms, seed)
  expect found_in(outcome).round_count == 9
  :clear(_, :change(_, proposal), _) = outcome else return (present, present)
  (proposal.round_length, simulation.with_widths(proposal.widths).ten_rounds().1)
}

type PauseMs = Int where 110 <= it <= 900

// The pause is so long that everyone waits for it, before the change and after.
test "whoever pauses in one round, the advice is as good as without that, and the estimate is true" (
  others: Lighter,
  place: u8,
  pauser: u8,
  pause: PauseMs,
  has_rival: Bool,
  barrier: Barrier,
  seed: u8,
) {
  var loads = loads_of(with_heaviest(others, Int(place) % (others.size + 1)))
  if has_rival { loads.insert(1, Load { work: 20ms, queued: 70ms }) }
  steady = Messaging { rounds: [loads], barrier }
  worker = Int(pauser) % loads.size
  own_sleeps = [OwnSleep { worker, percent: 10, length: 1ms * pause, only_round: 4 }]
  (promised, real) = promised_and_real(Messaging { ..steady, own_sleeps }, seed)
  expect (promised - real).abs() <= 3ms

  // A saving of under 2% may be passed up.
  (_, without_pause) = promised_and_real(steady, seed)
  expect real <= without_pause + 1ms * pause / 9 + real / 50 + 2ms
}
