import system { FakeDisk }

with Fs, Disk, FileInfo, FileControl = FakeDisk.new()

// Opens a worker that's running, and has slept this many times.
fn probe_after(sleeps: Int) -> Probe {
  Fs.files["/proc/11/status"] =
    "Name:\tfdtd\nState:\tR\nCpus_allowed:\tf\nvoluntary_ctxt_switches:\t{sleeps}\n".into_bytes()
  Fs.files["/proc/11/schedstat"] = copy "0 0 1\n".bytes
  Probe.open(11)
}

test "a worker that seems to have slept and woken again gets a second look, and no other does" {
  var probe = probe_after(1)
  expect probe.read()?.sleeps == 1
  expect Disk.read_at.calls.size == 4
  expect probe.read()?.sleeps == 1
  expect Disk.read_at.calls.size == 6
}

test "a worker that's gone has exited, but any other failure to read is an error" {
  var probe = probe_after(0)
  Disk.read_at.answer_next(:failed(:other))
  expect probe.read() is none
  Disk.read_at.answer_next(:failed(:denied))
  expect probe.read() fails io.Error { reason: :denied, .. }
}

test "a worker has only the processors that are online, if /proc says how many those are" {
  probes = [probe_after(0)]
  expect processors_of(probes).count == 4
  Fs.files["/proc/stat"] = copy "cpu  2 0\ncpu0 1 0\ncpu1 1 0\n".bytes
  expect processors_of(probes).count == 2
}
