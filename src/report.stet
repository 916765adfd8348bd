// Words the findings for the user.
import unicode
import ./activity { Activity }

fn milliseconds(time: Duration) -> Text { "{(time.float_seconds() * 1000.0).to_fixed(1)} ms" }

// Lists what each worker did during the whole watch.
pub fn activity_table(pids: [Int], activities: [Activity]) -> Text {
  var rows: List<List<Text>> = [["pid", "work", "queued", "sleeps"]]
  for worker, done in activities {
    rows.push([
      "{pids[worker]}",
      milliseconds(done.work),
      milliseconds(done.queued),
      "{done.sleeps}",
    ])
  }

  unicode.format_table(rows, [:right; 4])
}
