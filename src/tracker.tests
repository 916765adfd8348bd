// These go from frames to rounds, and so also test src/release.stet and src/round.stet.
import ./testing/lockstep { Load, Lockstep, drawn }

fn rounds_in(frames: [Frame]) -> List<Round> {
  var tracker = Tracker.new(frames[0]), found = List<Round>()
  for frame in frames[1..] { found.append(tracker.add(frame)) }
  found
}

fn Round.last_workers(self) -> List<Int> {
  List.filled_by(@finishes.size, worker => Int(worker)).filter(worker => @was_last(worker))
}

fn lengths(rows: [Str]) -> List<Int> { rounds_in(drawn(rows)).map(round => round.length.ms()) }

test "a round runs from one shared wakeup to the next" {
  [first, second] = rounds_in(drawn([
    "..###.......#########.##",
    "..######....####......##",
    "###################...##",
  ])) else panic("expected two rounds")
  expect first.length == 10ms and first.finishes == [3ms, 6ms, 10ms]
  expect first.last_workers() == [2]
  expect second.length == 10ms and second.finishes == [9ms, 4ms, 7ms]
  expect second.last_workers() == [0]
}

test "a release that's seen over two frames is one release" {
  expect lengths([
    "..###.......###.......###",
    "...###.......###.......##",
    "#########################",
  ]) == [10, 10]
  expect lengths([
    "..#!#.......#!#.......#!#",
    "#########################",
  ]) == [10, 10]
}

test "in a long round, the workers may be woken in turn" {
  expect lengths([
    "..####....................................#######",
    "..####......................................#####",
    "..####........................................###",
    "#################################################",
  ]) == [44]
}

test "one worker's own sleep isn't a release" {
  [round] = rounds_in(drawn([
    "..###..###......##",
    "..###########...##",
    "##################",
  ])) else panic("expected one round")
  expect round.length == 14ms and round.finishes[0] == 8ms and round.strays == 1
}

test "workers that arrive together needn't sleep" {
  expect lengths([
    "......######......######......##",
    "################################",
    "################################",
    "################################",
  ]) == [12, 12]
}

test "nobody sleeps through a release" {
  expect lengths([
    "..##............##",
    "#########..#######",
  ]) == [14]
}

test "the end of a wait for the disk isn't a wakeup" {
  expect lengths([
    "..##DDD###......##",
    "##################",
  ]) == [14]
}

test "a sleep that's too short to see ends a round, in which nobody is known to be last" {
  [round] = rounds_in(drawn([
    "##!#########!#",
    "##############",
  ])) else panic("expected one round")
  expect round.length == 10ms and round.last_workers().is_empty()
}

test "only a gap in which something happened blurs a round" {
  frames = drawn([
    "..####..............##",
    "######################",
  ])
  expect rounds_in(frames[..8] + frames[16..]).map(round => round.blur) == [1ms]
  expect rounds_in(frames[..4] + frames[12..]).map(round => round.blur) == [9ms]
}

test "a worker that wakes only for a message is still waiting" {
  [round] = rounds_in(drawn([
    "..####....m.....m...##",
    "..########......m...##",
    "..##############....##",
    "######################",
  ])) else panic("expected one round")
  expect round.length == 18ms and round.finishes == [4ms, 8ms, 14ms, 18ms] and round.strays == 0
}

test "a message isn't a release, even if it wakes everyone who's waiting" {
  expect lengths([
    "..######....m.......##",
    "..##########.m......##",
    "######################",
  ]) == [18]
  expect lengths([
    "..######....m.......##",
    "######################",
  ]) == [18]
}

test "a message isn't a release if its sender is seen just before it sleeps" {
  expect lengths([
    "..m.........m.......m.",
    "..###########.......##",
    "######################",
  ]) == [18]
}

test "a message and the end of another worker's own sleep don't make a release together" {
  expect lengths([
    "..########....................m...................##",
    "..############################....................##",
    "..######################........############......##",
    "####################################################",
  ]) == [48]
}

test "nor do they when the sleep was the last worker's" {
  expect lengths([
    "..########....................m...................##",
    "..############################....................##",
    "###########################.########################",
  ]) == [48]
}

test "short stretches between a worker's own sleeps are still its work" {
  [round] = rounds_in(drawn([
    "..##..................##",
    "#####.m.m.m.############",
  ])) else panic("expected one round")
  expect round.activities[1].work == 13300us and round.message_work == 0s
}

test "a slab that's as small as a message still shows the releases" {
  expect lengths([
    "..m.........m.........#.........m.........m.",
    "############################################",
  ]) == [10, 10, 10, 10]
}

test "a release isn't counted until it's known not to be a message" {
  frames = drawn([
    "..######......qqq##",
    "###################",
  ])
  expect rounds_in(frames[..17]).is_empty()
  expect rounds_in(frames).map(round => round.length) == [12ms]
}

test "one worker's finish that starts another isn't a release, while a third is computing" {
  expect lengths([
    "..####......######......##",
    "..##########............##",
    "##########################",
  ]) == [22]
}

test "a worker that starts when another finishes, and works through the release, is out of step" {
  [round] = rounds_in(drawn([
    "##############################",
    "......##########............##",
    "##########......##############",
  ])) else panic("expected one round")
  expect round.is_staggered
}

test "a worker with a sleep of its own may be last, whenever that sleep ends" {
  [round] = rounds_in(drawn([
    "..################......##",
    "..##########............##",
    "######......##############",
  ])) else panic("expected one round")
  expect not round.is_staggered and round.last_workers() == [2]
}

type WorkMs = Int where 1 <= it <= 30
type Works = List<WorkMs> where 1 <= it.size <= 8

test "finds every round of a simulation, and who was last" (
  others: Works,
  place: u8,
  has_coordinator: Bool,
  seed: u8,
) {
  last = Int(place) % (others.size + 1)
  var loads = others.map(ms => Load { work: ms * 1ms })
  loads.insert(last, Load { work: 33ms })
  simulation = Lockstep { loads, handover: if has_coordinator { 300us } else { 0s } }

  found = rounds_in(simulation.frames(350ms, seed))
  expect found.size == 9
  for round in found {
    expect (round.length - simulation.period()).abs() <= 1200us
    expect round.last_workers() == [last] and round.strays == 0
    for worker, load in loads { expect (round.finishes[worker] - load.work).abs() <= 1500us }
  }
}

fn Round.unhindered_ms(self) -> List<Int> {
  List.filled_by(@finishes.size, worker => @unhindered_finish(worker).ms())
}

test "only the last worker's sleeps are its own" {
  [round] = rounds_in(drawn([
    "..##................##",
    "..###...####........##",
    "#######...############",
  ])) else panic("expected one round")
  expect round.unhindered_ms() == [2, 7, 18]
}

test "if the workers all finish together, their sleeps are all their own" {
  [round] = rounds_in(drawn([
    "##!####..#########!#",
    "##!#########..####!#",
    "####################",
  ])) else panic("expected one round")
  expect round.last_workers().is_empty() and round.unhindered_ms() == [16, 16, 16]
}

test "of two that finish together, one that has only just woken was waiting for the other" {
  [round] = rounds_in(drawn([
    "..########................................##",
    "..####################................####!#",
    "############################################",
  ])) else panic("expected one round")
  expect round.last_workers() == [2] and round.unhindered_ms() == [8, 24, 40]
}

test "a worker that has resumed, and computes through a wakeup with another, is in mid-step" {
  [round] = rounds_in(drawn([
    "......####......##########..........##",
    "......######..........######........##",
    "######################################",
  ])) else panic("expected one round")
  expect round.last_workers() == [2] and round.unhindered_ms() == [14, 12, 30]
}

test "but one with a sleep of its own may reach the barrier together with another, every time" {
  [first, second] = rounds_in(drawn([
    "......####................####................##",
    "############......##############......##########",
    "################################################",
  ])) else panic("expected two rounds")
  expect first.unhindered_ms() == [4, 20, 20] and second.unhindered_ms() == [4, 20, 20]
}

test "short sleeps end a round if most of the workers wake from them together" {
  (sleeper, busy) = ("..########..########..##", "########################")
  expect lengths([sleeper, sleeper, sleeper, busy, busy]) == [10, 10]
  expect lengths([sleeper, sleeper, busy, busy, busy]).is_empty()
}

test "one worker's sleep doesn't end a round if it's under an eighth of it" {
  sleeper = "......" + "#".repeat(60) + "......" + "#".repeat(20) + ".".repeat(20) + "##"
  busy = "#".repeat(sleeper.size)
  expect lengths([sleeper, busy, busy, busy]) == [106]
}

test "the last worker may be seen asleep just as it releases the other" {
  expect lengths([
    "..####......####......###",
    "############.#########.##",
  ]) == [10, 10]
}

test "a worker that woke for under half as much work again, and is waiting, didn't start a step" {
  expect lengths([
    "..########..............................................###...............##",
    "..########....................................................###.........##",
    "############################################################################",
  ]) == [72]
}

test "a waiting worker that wakes as the last one finishes was only the first to be released" {
  [round] = rounds_in(drawn([
    "..##########..............................................######",
    "..####################........................................##",
    "##########################################################....##",
  ])) else panic("expected one round")
  expect round.finishes == [10ms, 20ms, 56ms] and round.last_workers() == [2]
}

test "nor is the first of several that are woken in turn the last to finish" {
  [round] = rounds_in(drawn([
    "..##########............................................########",
    "..####################.....................................#####",
    "####################################################..........##",
  ])) else panic("expected one round")
  expect round.finishes == [10ms, 20ms, 50ms] and round.last_workers() == [2]
}

test "nor is one that woke early and is asleep again well before the release" {
  [round] = rounds_in(drawn([
    "..##....................................................##......",
    "..####################........................................##",
    "####################################################..........##",
  ])) else panic("expected one round")
  expect round.last_workers() == [2]
}

test "a worker that woke late isn't last if another finished within a sample of the release" {
  [round] = rounds_in(drawn([
    "..####################....................................######",
    "#############################################################.##",
    "..##########..................................................##",
  ])) else panic("expected one round")
  expect round.last_workers() == [1] and round.unhindered_ms() == [23, 59, 10]
}

test "a release that wakes the workers in turn doesn't move the start of the next round's middle" {
  [round] = rounds_in(drawn([
    "..................................#######..######...............................##",
    "......................................###########...............................##",
    "##################################################################################",
  ])) else panic("expected one round")
  expect round.length == 42ms and round.strays == 1
}
