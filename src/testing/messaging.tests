// Made-up simulations whose workers wait by passing messages, played out one message at a time.
import random
import ./lockstep { Load, sample_times }
import ../sample { Frame, Sample }

// The ways to hold every worker until the last has finished.
pub type Barrier = plain | collector | exchange | tree | doubling

// A worker sleeps at `hear` until it has a message from each of those workers.
type Action = compute(Load) | sleep(Duration) | send(to: List<Int>) | hear(from: List<Int>)

fn send_each(others: [Int]) -> List<Action> { others.map(other => Action.send([other])) }
fn hear_each(others: [Int]) -> List<Action> { others.map(other => Action.hear([other])) }

fn workers_where(count: Size, is_wanted: fn(Int) -> Bool) -> List<Int> {
  List.filled_by(count, worker => Int(worker)).filter(is_wanted)
}

fn Messaging.edge_actions(self, worker: Int, count: Size) -> List<Action> {
  neighbors = workers_where(count, other => {
    distance = (other - worker).abs()
    distance == 1 or (@is_ring and distance == count - 1)
  })

  if not @is_acknowledged { return send_each(neighbors) + hear_each(neighbors) }
  replies = neighbors.flat_map(other => hear_each([other]) + send_each([other]))
  send_each(neighbors) + replies + hear_each(neighbors)
}

fn tree_actions(worker: Int, count: Size, branches: Int) -> List<Action> {
  children = workers_where(count, other => other > 0 and (other - 1) / branches == worker)
  parents = workers_where(count, other => worker > 0 and (worker - 1) / branches == other)
  hear_each(children) + send_each(parents) + hear_each(parents) + send_each(children)
}

fn Barrier.actions(self, worker: Int, count: Size, edges: [Action]) -> List<Action> {
  match self {
    :plain => {
      others = workers_where(count, other => other != worker)
      [Action.send(others), Action.hear(others)]
    }
    :collector => tree_actions(worker, count, branches: count)
    :exchange => edges + Barrier.plain.actions(worker, count, edges)
    :tree => tree_actions(worker, count, branches: 2)
    :doubling => {
      var actions = List<Action>(), distance = 1
      while distance < count {
        actions.push(:send([(worker + distance) % count]))
        actions.push(:hear([(worker - distance).floor_mod(count)]))
        distance *= 2
      }

      actions
    }
  }
}

type Doing = working | queued | asleep

// A stretch of one worker's life, with the kernel's totals at its start.
data Span { from: Duration, doing: Doing, totals: Sample }

data Life {
  spans: List<Span> = [],
  starts: List<Duration> = [],  // when it began each round
  now: Duration = 0s,
  totals: Sample = Sample { state: :running, sleeps: 0, work: 0s, queued: 0s },
}

fn Life.spend(edit self, doing: Doing, time: Duration) {
  if time == 0s { return }
  if doing is :asleep { @totals.sleeps += 1 }
  @spans.push(Span { from: @now, doing, totals: @totals })
  @now += time
  if doing is :working { @totals.work += time }
  if doing is :queued { @totals.queued += time }
}

// As in Linux, the time of a running worker is only brought up to date at each tick.
fn Life.sample(self, time: Duration) -> Sample {
  span = @spans[@spans.partition_point(earlier => earlier.from <= time) - 1]
  match span.doing {
    :working => {
      counted = max(time.round_down(4ms) - span.from, 0s)
      Sample { ..span.totals, work: span.totals.work + counted }
    }
    :queued => span.totals
    :asleep => Sample { ..span.totals, state: :asleep }
  }
}

// A worker sleeps for reasons of its own, after `percent` of its work.
pub data OwnSleep {
  worker: Int,
  percent: Int,
  length: Duration,
  only_round: Int? = none,  // counted from 0; by default it sleeps in them all
}

// `rounds` has each worker's load for each round of a step. With no barrier, the workers only
// exchange their edges.
pub data Messaging {
  rounds: List<List<Load>>,
  barrier: Barrier?,
  is_ring: Bool = false,          // whether the first and last slabs are neighbors
  is_acknowledged: Bool = false,  // whether a worker waits to hear that its edges were taken
  message_work: Duration = 20us,  // to send or take one message
  rival_delay: Duration = 0s,     // how long a worker that has a rival is queued after each wakeup
  exchange_percent: Int? = none,  // how much of the work comes before an exchange partway through
  own_sleeps: List<OwnSleep> = [],
}

fn percent_of(load: Load, percent: Int) -> Action {
  :compute(Load { work: load.work * percent / 100, queued: load.queued * percent / 100 })
}

// What a worker does in a round before it reaches the barrier.
fn Messaging.slab_actions(
  self,
  worker: Int,
  round: Int,
  load: Load,
  edges: [Action],
) -> List<Action> {
  var breaks = List<(Int, List<Action>)>()
  if @exchange_percent is some(percent) { breaks.push((percent, edges)) }
  for own in @own_sleeps {
    if own.worker != worker or (own.only_round else round) != round { continue }
    breaks.push((own.percent, [Action.sleep(own.length)]))
  }

  var actions = List<Action>(), done = 0
  for (percent, between) in breaks.sorted_by(pause => pause.0) {
    actions += [percent_of(load, percent - done)] + between
    done = percent
  }

  actions + [percent_of(load, 100 - done)]
}

const wakeup_time = 30us

fn Messaging.play_round(self, loads: [Load], edit lives: List<Life>) {
  var to_do = List<Deque<Action>>(), sent = Map<(Int, Int), Deque<Duration>>()
  for worker, load in loads {
    round = lives[worker].starts.size
    lives[worker].starts.push(lives[worker].now)
    edges = @edge_actions(worker, loads.size)
    waiting = @barrier.map(kind => kind.actions(worker, loads.size, edges)) else edges
    to_do.push(Deque.of(@slab_actions(worker, round, load, edges) + waiting))
  }

  while to_do.any(actions => not actions.is_empty()) {
    for worker, load in loads {
      edit life = lives[worker]
      match to_do[worker].first() else continue {
        :compute(part) => {
          life.spend(:queued, part.queued)
          life.spend(:working, part.work)
        }
        :sleep(length) => life.spend(:asleep, length)
        :send(others) => {
          life.spend(:working, @message_work)
          for other in others {
            sent.get_or_insert((worker, other), Deque()).push_back(life.now + wakeup_time)
          }
        }
        :hear(others) => {
          if others.any(other => sent.get((other, worker))?.is_empty() else true) { continue }
          var arrival = 0s
          for other in others {
            edit mailbox = sent.get((other, worker)) else panic("it has a message")
            arrival = max(arrival, mailbox.pop_front() else panic("it has a message"))
          }

          if arrival > life.now {
            life.spend(:asleep, arrival - life.now)
            if load.queued > 0s { life.spend(:queued, @rival_delay) }
          }

          life.spend(:working, @message_work)
        }
      }

      to_do[worker].pop_front()
    }
  }
}

fn Messaging.play(self, length: Duration) -> List<Life> {
  var lives = List.filled(@rounds[0].size, Life {})
  while lives.any(life => life.now <= length + 10ms) {
    for loads in @rounds { @play_round(loads, edit lives) }
  }

  lives
}

// Returns when each worker began each of its rounds.
pub fn Messaging.starts(self, length: Duration) -> List<List<Duration>> {
  @play(length).map(life => life.starts)
}

// The workers are read one after another, so a frame can show a message's end and not its start.
pub fn Messaging.frames(self, length: Duration, seed: Int = 0) -> List<Frame> {
  lives = @play(length)
  read_time = min(30us, 1ms / lives.size)
  sample_times(length, seed).map(time => Frame {
    at: time,
    samples: List.filled_by(lives.size, worker => lives[worker].sample(time + read_time * worker)),
  })
}

// The same simulation on new slabs. Each had 100 rows, and a row takes its cost along.
pub fn Messaging.with_widths(self, widths: [Int]) -> Messaging {
  rounds = @rounds.map(loads => {
    List.filled_by(loads.size, worker => {
      start = widths[..worker].sum()
      var work = 0s
      for row in start..start + widths[worker] { work += loads[row / 100].work / 100 }
      Load { work, queued: loads[worker].queued * work.micros() / loads[worker].work.micros() }
    })
  })

  Messaging { ..self, rounds }
}

// When the tenth round ends, and the average length of the nine after the first.
pub fn Messaging.ten_rounds(self) -> (Duration, Duration) {
  starts = @starts(4s)[0]
  (starts[10], (starts[10] - starts[1]) / 9)
}

pub fn loads_of(works: [Int], unit: Duration = 1ms) -> List<Load> {
  works.map(work => Load { work: unit * work })
}

// Takes each worker's milliseconds of work.
pub fn simulation_of(works: [Int], barrier: Barrier? = :plain) -> Messaging {
  Messaging { rounds: [loads_of(works)], barrier }
}

// Workers in a line, which exchange edges at the end of each step and have no barrier.
pub fn line_of(works: [Int], unit: Duration = 1ms) -> Messaging {
  Messaging { rounds: [loads_of(works, unit)], barrier: none }
}

// Each worker's load varies by up to `percent` from one step to the next, as a real one does.
pub fn varying(works: [Duration], percent: Int, barrier: Barrier?, seed: Int = 0) -> Messaging {
  var rng = random.new(seed)
  rounds = List.filled_by(50, _ => {
    works.map(work => Load { work: work * (100 - percent + rng.below(percent * 2 + 1)) / 100 })
  })

  Messaging { rounds, barrier }
}

pub fn halfway(worker: Int, length: Duration) -> OwnSleep {
  OwnSleep { worker, percent: 50, length }
}

// The workers exchange their edges after `percent` of their work, and end at a plain barrier.
pub fn exchanging(works: [Int], percent: Int = 90) -> Messaging {
  Messaging { ..simulation_of(works, :plain), exchange_percent: percent }
}

// After each step, the first worker computes for 2 ms and blocks, while the others wait for it at a
// second barrier.
pub fn with_output(works: [Int], blocked: Duration, barrier: Barrier = :plain) -> Messaging {
  output = List.filled_by(works.size, worker => Load { work: if worker == 0 { 2ms } else { 20us } })
  own_sleeps = List.filled_by(100, step => {
    OwnSleep { worker: 0, percent: 100, length: blocked, only_round: step * 2 + 1 }
  })

  Messaging { rounds: simulation_of(works).rounds + [output], barrier, own_sleeps }
}

// A watch that begins once the light workers have run as far ahead as they can.
pub fn Messaging.later_frames(
  self,
  length: Duration = 2s,
  seed: Int = 0,
  after: Duration = 1s,
) -> List<Frame> {
  @frames(after + length, seed).filter(frame => frame.at >= after)
}

pub fn orders_of(works: [Int]) -> List<List<Int>> {
  if works.is_empty() { return [[]] }
  works.flat_map(first => {
    orders_of(works.filter(work => work != first)).map(rest => [first] + rest)
  })
}
