// What the kernel said about real workers, as test/record.sh recorded it, for the other tests to
// watch. Unlike test/simulations.py, that gives the same answer on any machine.
import ../sample { Frame, Sample }

const recordings = embed "../recordings/"

fn frames_in(recording: Str) -> List<Frame> {
  var frames = List<Frame>(), samples = List<Sample>(), at = 0s
  for line in recording.lines() {
    words = line.words().list()
    at += 1us * (words[0].to_int() else panic("a frame begins with its gap"))
    samples.grow_to(words.size - 1, Sample { state: :running, sleeps: 0, work: 0s, queued: 0s })
    for worker, word in words[1..] {
      added = word[1..].split(',').filter_map(digits => digits.to_int())
      edit now = samples[worker]
      now.state = match word[0] {
        'R' => :running
        'S' => :asleep
        else => :stalled
      }

      now.work += 1us * (added.get(0) else 0)
      now.queued += 1us * (added.get(1) else 0)
      now.sleeps += added.get(2) else 0
    }

    frames.push(Frame { at, samples })
  }

  frames
}

pub fn frames_of(name: Str) -> List<Frame> {
  (_, bytes) = recordings.first_where(file => file.0 == "{name}.txt") else panic("it was recorded")
  frames_in(bytes.utf8() else panic("a recording is text"))
}
