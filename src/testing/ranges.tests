// The ranges from which the tests of several rules draw their inputs.

pub type WorkMs = Int where 1 <= it <= 45
pub type Works = List<WorkMs> where 1 <= it.size <= 7
pub type OtherMs = Int where 5 <= it <= 85
pub type Others = List<OtherMs> where 3 <= it.size <= 7
pub type LighterMs = Int where 5 <= it <= 97
pub type Lighter = List<LighterMs> where 3 <= it.size <= 7
pub type LightMs = Int where 5 <= it <= 45
pub type LightWorks = List<LightMs> where 2 <= it.size <= 5
pub type NeighborMs = Int where 4 <= it <= 45
pub type PercentAfter = Int where 2 <= it <= 80
pub type MessageMicros = Int where 5 <= it <= 60
pub type DelayMicros = Int where 0 <= it <= 1000

pub fn with_heaviest(others: [Int], place: Int) -> List<Int> {
  others[..place] + [100] + others[place..]
}
