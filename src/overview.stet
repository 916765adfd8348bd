// What every watch keeps, whatever its workers wait for.
import ./activity { Activity }
import ./processors { Processors }
import ./sample { Frame }

pub type Overview {
  pub readonly first: Frame,
  pub readonly last: Frame,
  pub readonly frame_count: Size = 1,
  pub readonly processors: Processors,
}
  claim @frame_count >= 1 and @first.at <= @last.at

pub fn Overview.new(first: Frame, available: Processors) -> Overview {
  Overview { first, last: first, processors: available }
}

pub fn Overview.add(edit self, frame: Frame) {
  require frame.at >= @last.at

  @last = frame
  @frame_count += 1
}

pub fn Overview.length(self) -> Duration { @last.at - @first.at }

// What each worker did during the whole watch, whether or not that was in rounds.
pub fn Overview.activities(self) -> List<Activity> { activity.between(@first, @last) }
