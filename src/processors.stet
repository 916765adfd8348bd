// The processors that the workers may run on, and how to read that from /proc's text.
import ./sample

// The numbers of the processors that one worker may run on.
pub type Allowed = Set<Int> where it.size > 0

type Count = Int where it >= 1

pub type Processors {
  pub readonly allowed: List<Allowed>,  // for each worker, as the watch began
  pub readonly count: Count,            // how many the workers have between them
}

// A worker may be allowed processors that aren't `online`, as in many virtual machines.
pub fn Processors.new(allowed: List<Allowed>, online: Count? = none) -> Processors {
  require not allowed.is_empty()

  var all = Set<Int>()
  for own in allowed { all.add_all(own) }
  Processors { allowed, count: min(all.size, online else all.size) }
}

// The work of all the workers that may run only on the processors in `pool`.
spec fn Processors.micros_on(self, pool: Allowed, works: [Duration]) -> Int {
  range_list(0, @allowed.size).sum(worker => {
    is_confined = @allowed.get(worker) is some(own) and pool.has_all(own)
    if is_confined { (works.get(worker) else 0s).micros() } else { 0 }
  })
}

// In a round of this length, each worker's processors have time for all the work that can go
// nowhere else, and all of them together have time for all of it.
pub spec fn Processors.have_time_for(self, works: [Duration], round_micros: Int) -> Bool {
  works.sum(work => work.micros()) <= round_micros * @count and every pool in @allowed {
    @micros_on(pool, works) <= round_micros * min(pool.size, @count)
  }
}

// Takes the contents of /proc/PID/status, whose mask has the first processors in its last digit.
pub fn parse_allowed(status: [u8]) -> Allowed? {
  digits = (try sample.field(status, "\nCpus_allowed:")).replace(",", "")
  var numbers = Set<Int>()
  for place, digit in digits.reversed() {
    bits = try digit.to_digit(16)
    for bit in 0..4 {
      if (bits >> bit) % 2 == 1 { numbers.add(place * 4 + bit) }
    }
  }

  Allowed.of(numbers)
}

// Takes the contents of /proc/stat, which has a line for each processor that's online.
pub fn parse_online(stat: [u8]) -> Count? {
  names = stat.split('\n').filter_map(line => line.strip_prefix("cpu"))
  Count.of(names.count(rest => rest.first()?.is_digit() == true))
}
