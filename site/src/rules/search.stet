// Decides where the difference between two stations steps, by measuring each cut in its outline.
import ./comparisons { Comparison, compare }
import ./doubt { Doubt }
import ./drift { drift_between }
import ./outline { Outline }
import ./ramps { is_sudden }
import ./series { median, only_drifts }
import ./steps { Step }
import ./stretches { Stretch, can_judge, has_readings_round, lasting_levels, least_readings, reach }

const least_millimeters = 10

// `doubtful` steps are large enough, but noise or a gradual change could account for them. They're
// no evidence that a station moved, nor that it didn't. Nothing under `smallest_step` is either
// kind. `cuts` has every month that was tried, and `straight` is the series without its bends.
pub data Found {
  steps: List<Step> = [],
  doubtful: List<Step> = [],
  smallest_step: Int,
  cuts: List<Int>,
  straight: List<Int?>,
}

// `grain` is the most millimeters that the readings were rounded to.
pub fn search(series: [Int?], grain: Int = 1) -> Found {
  claim every step in result.steps { rests_on_readings(series, step) }
  claim every step in result.steps { step.millimeters.abs() >= 10 }

  // However its months go missing, a series that only drifts and follows the seasons has no step.
  claim every per_year: Int {
    if only_drifts(series, per_year) { result.steps.is_empty() and result.straight == series }
  }

  Outline { straight, detrended, cuts } = Outline(series, grain)
  bounds = [0] + cuts + [series.size]
  levels = lasting_levels(series, bounds)
  smallest_step = max(least_millimeters, detrended.noise.scatter * 3 / 2)
  doubt = Doubt { series: straight, bounds, noise: detrended.noise, grain }
  var found = Found { smallest_step, cuts, straight }
  per_decade = drift_between(straight, bounds) else return found
  for at in 1..levels.size {
    (before, after) = (levels[at - 1], levels[at])
    comparisons = compare_at_cut(straight, before, after, per_decade)
    step = measure(series, before, after, comparisons) else continue
    size = step.millimeters.abs()
    if size < smallest_step { continue }
    if F64(size) >= doubt.of_step(step.month, comparisons) and is_sudden(detrended, before, after) {
      found.steps.push(step)
    } else {
      found.doubtful.push(step)
    }
  }

  found
}

// A step lies between two real readings that are at most four years apart, and there are twelve in
// the four years on each side of it.
pub spec fn rests_on_readings(series: [Int?], step: Step) -> Bool {
  step.month < series.size
    and series[step.month] is not none
    and max(0, step.month - 48) < step.earliest <= step.month
    and series[step.earliest - 1] is not none
    and has_readings_round(series, step.month)
}

// Whether a step in a month would have the readings that `measure` asks for. If the month is
// missing, the step would show at the next one that isn't.
pub fn can_show_step(series: [Int?], month: Int) -> Bool {
  ahead = series[month..].first_items(reach)
  cut = month + (ahead.find_where(level => level is not none) else return false)
  end = min(series.size, cut + reach)
  var before = 0, after = 0, comparisons = 0
  for distance in 0..reach {
    if cut + distance < end and series[cut + distance] is not none { after += 1 }
    earlier = cut - 1 - distance
    if earlier >= 0 and series[earlier] is not none {
      before += 1
      for later in cut + 11 - distance % 12..end by 12 {
        if series[later] is not none { comparisons += 1 }
      }
    }

    if min(min(before, after), comparisons) >= least_readings { return true }
  }

  false
}

// How far a series moves over the months in which a step may have come, given the months of its
// `others`, in order. It's none if the readings can't tell.
pub fn change_across_step(series: [Int?], others: [Int], step: Step) -> Int? {
  earlier = [0] + others.filter(it => it < step.earliest)
  later = others.filter(it => it > step.month) + [series.size]
  per_decade = try drift_between(series, earlier + [step.earliest, step.month] + later)
  before = Stretch { from: earlier[earlier.size - 1], to: step.earliest }
  comparisons =
    compare_at_cut(series, before, Stretch { from: step.month, to: later[0] }, per_decade)
  if comparisons.size < least_readings { none } else { median(comparisons.map(it => it.change)) }
}

fn measure(series: [Int?], before: Stretch, after: Stretch, comparisons: [Comparison]) -> Step? {
  month = after.from
  if series[month] is none or not can_judge(series, month) { return none }
  if comparisons.size < least_readings { return none }
  last_before = try series[..before.to].find_last_where(level => level is not none)
  if not (month - reach <= last_before < month) { return none }
  Step { earliest: last_before + 1, month, millimeters: median(comparisons.map(it => it.change)) }
}

// Compares the readings that are in reach of a cut.
fn compare_at_cut(
  series: [Int?],
  before: Stretch,
  after: Stretch,
  per_decade: Int,
) -> List<Comparison> {
  from = max(before.from, after.from - reach)
  to = min(after.to, after.from + reach)
  compare(series, Stretch { ..before, from }, Stretch { ..after, to }, per_decade)
}
