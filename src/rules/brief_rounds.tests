// Rounds that are too brief to distinguish get no rebalancing.
import ../testing/lockstep { Load, drawn }
import ../testing/messaging { Barrier, Messaging, loads_of }
import ../testing/watches { watch }

test "brief rounds get no rebalancing on any barrier" {
  rounds = [loads_of([200, 300, 400, 500], unit: 1us)]
  expect watch(Messaging { rounds, barrier: each(Barrier.all) }) == :unclear(:too_brief)
}

type BriefMicros = Int where 20 <= it <= 3500
type BriefWorks = List<BriefMicros> where 2 <= it.size <= 6

test "brief rounds are never joined into long ones, however the workers pass their barrier" (
  drawn: BriefWorks,
  barrier: Barrier,
  seed: u8,
) {
  rounds = [drawn.map(work => Load { work: work * 1us })]
  expect watch(Messaging { rounds, barrier }, 200ms, seed) == :unclear(:too_brief)
}

test "brief rounds aren't written off as the messages of a long one" {
  rounds = [loads_of([6, 6, 6, 12])] + List.filled(7, loads_of([700, 700, 700, 900], unit: 1us))
  expect watch(Messaging { rounds, barrier: each(Barrier.all) }) == :unclear(:too_brief)
}
