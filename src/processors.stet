// The processors that the workers may run on, and how to read that from /proc's text.
import ./sample

// The numbers of the processors that one worker may run on.
pub type Allowed = Set<Int> where it.size > 0

type Count = Int where it >= 1

pub type Processors {
  pub readonly allowed: List<Allowed>,  // for each worker, as the watch began
  pub readonly count: Count,            // how many the workers have between them
}

// A worker may be allowed processors that aren't `online`, as in many virtual machines.
pub fn Processors.new(allowed: List<Allowed>, online: Count? = none) -> Processors {
  require not allowed.is_empty()

  var all = Set<Int>()
  for own in allowed { all.add_all(own) }
  Processors { allowed, count: min(all.size, online else all.size) }
}

spec fn Processors.micros_of(self, worker: Int, pool: Allowed, works: [Duration]) -> Int {
  is_confined = @allowed.get(worker) is some(own) and pool.has_all(own)
  if is_confined { (works.get(worker) else 0s).micros() } else { 0 }
}

// The work of all the workers that may run only on the processors in `pool`.
spec fn Processors.micros_on(self, pool: Allowed, works: [Duration]) -> Int {
  range_list(0, @allowed.size).sum(worker => @micros_of(worker, pool, works))
}

// In a round of this length, each worker's processors have time for all the work that can go
// nowhere else, and all of them together have time for all of it.
pub spec fn Processors.have_time_for(self, works: [Duration], round_micros: Int) -> Bool {
  works.sum(work => work.micros()) <= round_micros * @count and every pool in @allowed {
    @micros_on(pool, works) <= round_micros * min(pool.size, @count)
  }
}

// The shortest round in which these `pools`, and all the processors together, have enough time.
spec fn Processors.shortest_for(self, pools: [Allowed], works: [Duration]) -> Int {
  claim works.sum(work => work.micros()) <= result * @count
  claim every pool in pools { @micros_on(pool, works) <= result * min(pool.size, @count) }

  last = pools.last() else return works.sum(work => work.micros()).ceil_div(@count)
  share = @micros_on(last, works).ceil_div(min(last.size, @count))
  max(@shortest_for(pools[..pools.size - 1], works), share)
}

pub spec fn Processors.shortest_micros(self, works: [Duration]) -> Int {
  claim @have_time_for(works, result)

  @shortest_for(@allowed, works)
}

// Returns the work of the workers that may run only on the processors in `pool`, in microseconds.
fn Processors.work_on(self, pool: Allowed, works: [Duration]) -> Int {
  claim result == @micros_on(pool, works)

  var micros = 0
  for worker, own in @allowed {
    if pool.has_all(own) { micros += works[worker].micros() }
  }

  micros
}

proof fn same_work(available: Processors, one: Allowed, other: Allowed, works: [Duration]) {
  require one == other

  claim available.micros_on(one, works) == available.micros_on(other, works)

  prove every worker in 0..available.allowed.size {
    available.micros_of(worker, one, works) == available.micros_of(worker, other, works)
  }
}

pub fn Processors.shortest_round(self, works: [Duration]) -> Duration {
  require works.size == @allowed.size

  claim result.micros() == @shortest_micros(works)

  // Where the pools overlap, each may have time for its own workers, and all together too little.
  var micros = works.sum(work => work.micros()).ceil_div(@count)
  for worker, pool in @allowed {
    invariant micros == @shortest_for(@allowed[..worker], works)

    // Hundreds of workers may have the same processors, which need to be weighed only once.
    if @allowed[..worker].find(pool) is some(earlier) {
      proof same_work(self, pool, @allowed[earlier], works)
      continue
    }

    micros = max(micros, @work_on(pool, works).ceil_div(min(pool.size, @count)))
  }

  Duration.checked_from_micros(micros) else panic("a round lasts less than centuries")
}

// Whether some group of workers outnumbers its processors, and so couldn't all work at once.
//
// Give every worker the same work, and a round has to be longer than that just if some group has to
// take turns. Asking `shortest_round` means that these are the very groups that limit the
// estimates.
pub fn Processors.are_shared(self) -> Bool {
  any_work = 1us
  @shortest_round(@allowed.map(_ => any_work)) > any_work
}

// Takes the contents of /proc/PID/status, whose mask has the first processors in its last digit.
pub fn parse_allowed(status: [u8]) -> Allowed? {
  digits = (try sample.field(status, "\nCpus_allowed:")).replace(",", "")
  var numbers = Set<Int>()
  for place, digit in digits.reversed() {
    bits = try digit.to_digit(16)
    for bit in 0..4 {
      if (bits >> bit) % 2 == 1 { numbers.add(place * 4 + bit) }
    }
  }

  Allowed.of(numbers)
}

// Takes the contents of /proc/stat, which has a line for each processor that's online.
pub fn parse_online(stat: [u8]) -> Count? {
  names = stat.split('\n').filter_map(line => line.strip_prefix("cpu"))
  Count.of(names.count(rest => rest.first()?.is_digit() == true))
}
