// What the stations that are marked steady say about a step. `steady` lists them.
import ./blame { Blame }
import ./pairs { Pair }
import ./sightings { Sighting }
import ./steps { Step }
import ./testimony { Survey }

// A blame may be this many millimeters from what a steady neighbor saw.
pub const size_tolerance = 10

// Each case but the last has the steady stations that say so. With `differs`, they saw the station
// move, but not by that much. If none speaks, or they disagree, it's `open` to the vote.
pub type Ruling = moved(List<Int>) | held(List<Int>) | differs(List<Int>) | open

pub fn Ruling.marks(self) -> List<Int> {
  match self {
    :moved(marks) | :held(marks) | :differs(marks) => marks
    :open => []
  }
}

pub fn ruling_for(survey: Survey, steady: [Int], blame: Blame) -> Ruling {
  ruling_on(survey, steady, blame.station, blame.step, blame.backers())
}

// `agreeing` has the sightings of the step from the station's end. A mark speaks for its own
// gauge's zero, so it doesn't matter here whether a neighbor is independent.
pub fn ruling_on(
  survey: Survey,
  steady: [Int],
  station: Int,
  step: Step,
  agreeing: [Sighting],
) -> Ruling {
  if steady.has(station) { return :held([station]) }
  seeing = agreeing.map(it => Int(it.neighbor)).filter(it => steady.has(it))
  level = survey.pairs
    .filter(it => is_marked(it, steady, station) and survey.stays_level(it, station, step))
    .map(it => it.other_than(station))
  if not level.is_empty() {
    return if seeing.is_empty() { :held(level) } else { :open }
  }

  stepped = survey.pairs
    .filter(it => is_marked(it, steady, station) and survey.sees(it, station, step, _ => true))
    .map(it => it.other_than(station))
  is_borne_out = survey.pairs.any(
    it => is_marked(it, steady, station)
      and survey.sees(it, station, step, rise => (rise - step.millimeters).abs() <= size_tolerance)
  )
  if not stepped.is_empty() and not is_borne_out { return :differs(stepped) }
  if seeing.is_empty() { :open } else { :moved(seeing) }
}

// Whether a pair compares the station with a steady one.
fn is_marked(pair: Pair, steady: [Int], station: Int) -> Bool {
  pair.has(station) and steady.has(pair.other_than(station))
}
