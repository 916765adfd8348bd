// The two ways to read a watch's frames.
//
// In lockstep, a Survey finds each round by its shared wakeup. With --neighbors there may be no
// such wakeups, so Totals only adds up what each worker did. Either leads to a Diagnosis, and from
// there on the advice and the report are made in the same way.
import ./neighbors { Totals }
import ./overview { Overview }
import ./processors { Processors }
import ./sample { Frame }
import ./survey { Survey }

pub type Observations = lockstep(Survey) | neighbors(Totals)

pub fn Observations.new(first: Frame, available: Processors, are_neighbors: Bool) -> Observations {
  if are_neighbors {
    :neighbors(Totals.new(first, available))
  } else {
    :lockstep(Survey.new(first, available))
  }
}

pub fn Observations.add(edit self, frame: Frame) {
  claim (self is :neighbors(_)) == (old self is :neighbors(_))

  match edit self {
    :lockstep(rounds) => rounds.add(frame)
    :neighbors(totals) => totals.add(frame)
  }
}

pub fn Observations.overview(self) -> read Overview {
  match self {
    :lockstep(rounds) => rounds.overview
    :neighbors(totals) => totals.overview
  }
}
