// Watches frames as the program does, for the tests to look at the verdict or the report.
import ../neighbors { Totals }
import ../observations { Observations }
import ../processors { Processors }
import ../report
import ../sample { Frame }
import ../slabs { Rows }
import ../survey { Survey }
import ../verdict { Verdict }
import ./lockstep { one_each }
import ./messaging { Barrier, Messaging, OwnSleep, simulation_of }
import ./recorded

// Each worker has its own processor, unless `available` says otherwise.
pub fn observe(
  frames: [Frame],
  available: Processors? = none,
  are_neighbors: Bool = false,
) -> Observations {
  placed = available else one_each(frames[0].samples.size)
  var watched = Observations.new(frames[0], placed, are_neighbors)
  for frame in frames[1..] { watched.add(frame) }
  watched
}

pub fn survey_of(frames: [Frame]) -> Survey {
  :lockstep(found) = observe(frames) else panic("it's a watch of lockstep")
  found
}

pub fn totals_of(frames: [Frame]) -> Totals {
  :neighbors(found) = observe(frames, are_neighbors: true) else panic("it's a watch of neighbors")
  found
}

fn hundred_rows_each(frames: [Frame]) -> List<Rows> { frames[0].samples.map(_ => Rows(100)) }

// Each worker has 100 rows, unless `widths` are given.
pub fn verdict_on(
  frames: [Frame],
  widths: List<Rows>? = none,
  available: Processors? = none,
  are_neighbors: Bool = false,
) -> Verdict {
  verdict.of(observe(frames, available, are_neighbors), widths else hundred_rows_each(frames))
}

// Gives each worker 100 rows.
pub fn watch(simulation: Messaging, length: Duration = 1s, seed: Int = 0) -> Verdict {
  verdict_on(simulation.frames(length, seed))
}

// Watches with --neighbors. Each worker has 100 rows, unless `widths` are given.
pub fn watch_neighbors(simulation: Messaging, widths: List<Rows>? = none) -> Verdict {
  verdict_on(simulation.later_frames(), widths, are_neighbors: true)
}

// Watches a recording of real workers, and gives each 100 rows.
pub fn replay(name: Str) -> Verdict { verdict_on(recorded.frames_of(name)) }

// The workers' process IDs are 11, 12 and so on. With no `widths`, the option is left out.
pub fn report_for(watched: Observations, widths: List<Rows>?, block: Rows = 1) -> Text {
  pids = List.filled_by(watched.overview().first.samples.size, worker => 11 + worker)
  report.write(pids, watched, verdict.of(watched, widths, block))
}

// Each worker has 100 rows, unless `widths` are given.
pub fn report_of(
  frames: [Frame],
  widths: List<Rows>? = none,
  block: Rows = 1,
  available: Processors? = none,
  are_neighbors: Bool = false,
) -> Text {
  report_for(
    observe(frames, available, are_neighbors),
    widths else hundred_rows_each(frames),
    block,
  )
}

// Reports on workers with 100 rows each, one of which has a sleep of its own in every round.
pub fn report_on_sleeper(
  works: [Int],
  own: OwnSleep,
  barrier: Barrier = :plain,
  seed: Int = 0,
) -> Text {
  report_of(Messaging { ..simulation_of(works, barrier), own_sleeps: [own] }.frames(850ms, seed))
}
