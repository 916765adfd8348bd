fn allowed_by(mask: Str) -> List<Int>? {
  status = "Name:\tfdtd\nCpus_allowed:\t{mask}\nCpus_allowed_list:\t0-3\n"
  parse_allowed(status)?.keys().sorted()
}

test allowed_by {
  "f"                    => [0, 1, 2, 3]
  "0a"                   => [1, 3]
  "01,00000000,80000010" => [4, 31, 64]
  "00"                   => none
  "0-3"                  => none
  ""                     => none
}

test "a status with no mask is refused" { expect parse_allowed("Name:\tfdtd\n") is none }

test "the processors that are online are counted, and their total isn't" {
  expect parse_online("cpu  9 0 1\ncpu0 4 0 1\ncpu2 5 0 0\nintr 7 0\nctxt 3\n") == 2
  expect parse_online("") is none
}

test "the workers have every processor that any may run on, but no more than are online" {
  allowed: List<Allowed> = [Set.of([0, 1]), Set.of([1, 5])]
  expect Processors.new(allowed, each(none, 3, 8)).count == 3
  expect Processors.new(allowed, online: 2).count == 2
}
