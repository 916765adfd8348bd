fn allowed_by(mask: Str) -> List<Int>? {
  status = "Name:\tfdtd\nCpus_allowed:\t{mask}\nCpus_allowed_list:\t0-3\n"
  parse_allowed(status)?.keys().sorted()
}

test allowed_by {
  "f"                    => [0, 1, 2, 3]
  "0a"                   => [1, 3]
  "01,00000000,80000010" => [4, 31, 64]
  "00"                   => none
  "0-3"                  => none
  ""                     => none
}

test "a status with no mask is refused" { expect parse_allowed("Name:\tfdtd\n") is none }

test "the processors that are online are counted, and their total isn't" {
  expect parse_online("cpu  9 0 1\ncpu0 4 0 1\ncpu2 5 0 0\nintr 7 0\nctxt 3\n") == 2
  expect parse_online("") is none
}

test "the workers have every processor that any may run on, but no more than are online" {
  allowed: List<Allowed> = [Set.of([0, 1]), Set.of([1, 5])]
  expect Processors.new(allowed, each(none, 3, 8)).count == 3
  expect Processors.new(allowed, online: 2).count == 2
}

// Each worker has 12 ms of work.
fn shortest_on(numbers: [List<Int>], online: Count = 64) -> Duration {
  available = Processors.new(numbers.map(own => Allowed(Set.of(own))), online)
  available.shortest_round(numbers.map(_ => 12ms))
}

test "a worker counts against any processors that include all of its own" {
  expect shortest_on([[0], [1], [2]]) == 12ms
  expect shortest_on([[0], [1], [1]]) == 24ms
  expect shortest_on([[0], [1], [0, 1], [2]]) == 18ms
  expect shortest_on([[0], [0], [0, 1, 2, 3]]) == 24ms
}

test "workers whose processors partly overlap have no more than all of them" {
  expect shortest_on([[0, 1], [0, 1], [1, 2], [1, 2]]) == 16ms
}

test "processors that aren't online have no time" {
  expect shortest_on(List.filled(3, [0, 1, 2, 3]), online: 2) == 18ms
}

fn are_shared(numbers: [List<Int>]) -> Bool {
  Processors.new(numbers.map(own => Allowed(Set.of(own)))).are_shared()
}

test are_shared {
  [[0], [1], [2]]                  => false
  [[0, 1], [0, 1]]                 => false
  [[0], [0, 1], [1, 2]]            => false
  [[0], [1], [1], [2, 3, 4]]       => true
  [[0], [1], [0, 1], [2, 3]]       => true
  [[0, 1], [0, 1], [1, 2], [1, 2]] => true
}
