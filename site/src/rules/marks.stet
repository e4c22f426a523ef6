// What the stations that are marked steady say about a step. `steady` lists them.
import ./pairs { Pair, Sighting }
import ./steps { Step }

// The first two have the steady stations that say so. If none speaks, or they disagree, it's `open`
// to the vote.
pub type Ruling = moved(List<Int>) | held(List<Int>) | open

pub fn Ruling.marks(self) -> List<Int> {
  match self {
    :moved(marks) | :held(marks) => marks
    :open => []
  }
}

// `agreeing` has the sightings of the step from the station's end. A mark speaks for its own
// gauge's zero, so it doesn't matter here whether a neighbor is independent.
pub fn ruling_on(
  steady: [Int],
  pairs: [Pair],
  station: Int,
  step: Step,
  agreeing: [Sighting],
) -> Ruling {
  if steady.has(station) { return :held([station]) }
  seeing = agreeing.map(it => Int(it.neighbor)).filter(it => steady.has(it))
  level = pairs
    .filter(
      it => it.has(station)
        and steady.has(it.other_than(station))
        and it.stays_level_at(station, step)
    )
    .map(it => it.other_than(station))
  if seeing.is_empty() == level.is_empty() { return :open }
  if level.is_empty() { :moved(seeing) } else { :held(level) }
}
