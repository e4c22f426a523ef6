// Decides where the difference between two stations steps. All of the evidence is comparisons of
// two real readings from the same time of year, so a missing month can't be any of it.
import ./bends { straightened }
import ./cuts { propose }
import ./drift { drift_basis, drift_between }
import ./noise { Comparison, Noise }
import ./detrended { Detrended }
import ./ramps { is_sudden }
import ./series { count_readings, median, only_drifts }

// A step needs this many readings on each side, within `reach` months of it.
pub const least_readings = 12
pub const reach = 48

pub const least_millimeters = 10

// A step also has to be this many times its standard error.
const least_errors = 4.5

// `month` has the first reading at the new level. If the months before it are missing or
// unsettled, the shift may have come as soon as `earliest`.
pub data Step { earliest: Size, month: Size, millimeters: Int }

// `doubtful` steps are large enough, but noise or a gradual change could account for them. They're
// no evidence that a station moved, nor that it didn't. Nothing under `smallest_step` is either
// kind. `cuts` has every month that was tried, and `straight` is the series without its bends.
pub data Found {
  steps: List<Step> = [],
  doubtful: List<Step> = [],
  smallest_step: Int,
  cuts: List<Int>,
  straight: List<Int?>,
}

// `grain` is the most millimeters that the readings were rounded to.
pub fn search(series: [Int?], grain: Int = 1) -> Found {
  claim every step in result.steps { rests_on_readings(series, step) }
  claim every step in result.steps { step.millimeters.abs() >= 10 }

  // However its months go missing, a series that only drifts and follows the seasons has no step.
  claim every per_year: Int {
    if only_drifts(series, per_year) { result.steps.is_empty() and result.straight == series }
  }

  var detrended = Detrended(series, grain), cuts = propose(detrended)
  straight = if cuts.is_empty() { series.list() } else { straightened(series, detrended, grain) }
  if straight != series {
    detrended = Detrended(straight, grain)
    cuts = propose(detrended)
  }

  noise = detrended.noise
  bounds = [0] + cuts + [series.size]
  levels = lasting_levels(series, bounds)
  smallest_step = max(least_millimeters, noise.scatter * 3 / 2)
  var found = Found { smallest_step, cuts, straight }
  per_decade = drift_between(straight, bounds) else return found
  for at in 1..levels.size {
    (before, after) = (levels[at - 1], levels[at])
    comparisons = compare_at_cut(straight, before, after, per_decade)
    step = measure(series, before, after, comparisons) else continue
    size = step.millimeters.abs()
    if size < smallest_step { continue }

    // Over the few years of a step, only rounding can put the drift far enough out to matter.
    doubt = if grain > 1 {
      doubt_of(straight, noise, bounds, grain, step.month, comparisons)
    } else {
      least_errors * noise.error_of(straight, step.month, comparisons)
    }

    if F64(size) >= doubt and is_sudden(detrended, before, after) {
      found.steps.push(step)
    } else {
      found.doubtful.push(step)
    }
  }

  found
}

// How large a change at `month` could come of noise, rounding, and the drift being misjudged.
pub fn doubt_of(
  series: [Int?],
  measured: Noise,
  bounds: [Int],
  grain: Int,
  month: Int,
  comparisons: [Comparison],
) -> F64 {
  noise = Noise { ..measured, scatter: max(measured.scatter, grain / 2) }
  basis = drift_basis(series, bounds)

  // Whatever the drift's own changes are out by grows with the time that it's carried over.
  leverage = F64(median(comparisons.map(it => it.later - it.earlier))) / (12.0 * basis.years)
  of_drift = leverage * noise.error_of_median(basis.changes)
  of_levels = noise.error_of(series, month, comparisons)
  least_errors * of_drift.hypot(of_levels) + leverage * F64(grain) / 2.0
}

// A step lies between two real readings that are at most four years apart, and there are twelve in
// the four years on each side of it.
pub spec fn rests_on_readings(series: [Int?], step: Step) -> Bool {
  step.month < series.size
    and series[step.month] is not none
    and max(0, step.month - 48) < step.earliest <= step.month
    and series[step.earliest - 1] is not none
    and has_readings_round(series, step.month)
}

pub spec fn has_readings_round(series: [Int?], month: Int) -> Bool {
  0 <= month <= series.size
    and series[max(0, month - 48)..month].count(level => level is not none) >= 12
    and series[month..min(series.size, month + 48)].count(level => level is not none) >= 12
}

// Whether there are enough readings round a month to tell if the series steps there.
pub fn can_judge(series: [Int?], month: Int) -> Bool {
  require 0 <= month <= series.size

  count_readings(series[max(0, month - reach)..month]) >= least_readings
    and count_readings(series[month..min(series.size, month + reach)]) >= least_readings
}

// Whether a step in a month would have the readings that `measure` asks for. If the month is
// missing, the step would show at the next one that isn't.
pub fn can_show_step(series: [Int?], month: Int) -> Bool {
  ahead = series[month..].first_items(reach)
  cut = month + (ahead.find_where(level => level is not none) else return false)
  end = min(series.size, cut + reach)
  var before = 0, after = 0, comparisons = 0
  for distance in 0..reach {
    if cut + distance < end and series[cut + distance] is not none { after += 1 }
    earlier = cut - 1 - distance
    if earlier >= 0 and series[earlier] is not none {
      before += 1
      for later in cut + 11 - distance % 12..end by 12 {
        if series[later] is not none { comparisons += 1 }
      }
    }

    if min(min(before, after), comparisons) >= least_readings { return true }
  }

  false
}

// How far a series moves over the months in which a step may have come, given the months of its
// `others`, in order. It's none if the readings can't tell.
pub fn change_across_step(series: [Int?], others: [Int], step: Step) -> Int? {
  earlier = [0] + others.filter(it => it < step.earliest)
  later = others.filter(it => it > step.month) + [series.size]
  per_decade = try drift_between(series, earlier + [step.earliest, step.month] + later)
  before = Stretch { from: earlier[earlier.size - 1], to: step.earliest }
  comparisons =
    compare_at_cut(series, before, Stretch { from: step.month, to: later[0] }, per_decade)
  if comparisons.size < least_readings { none } else { median(comparisons.map(it => it.change)) }
}

// The months from `from` up to, but not including, `to`.
pub data Stretch { from: Int, to: Int }

// A level that's held only briefly is passed over, so a step is measured between lasting ones.
pub fn lasting_levels(series: [Int?], bounds: [Int]) -> List<Stretch> {
  stretches =
    List.filled_by(bounds.size - 1, at => Stretch { from: bounds[at], to: bounds[at + 1] })
  stretches.filter(stretch => count_readings(series[stretch.from..stretch.to]) >= least_readings)
}

fn measure(series: [Int?], before: Stretch, after: Stretch, comparisons: [Comparison]) -> Step? {
  month = after.from
  if series[month] is none or not can_judge(series, month) { return none }
  if comparisons.size < least_readings { return none }
  last_before = try series[..before.to].find_last_where(level => level is not none)
  if not (month - reach <= last_before < month) { return none }
  Step { earliest: last_before + 1, month, millimeters: median(comparisons.map(it => it.change)) }
}

// Compares the readings that are in reach of a cut.
fn compare_at_cut(
  series: [Int?],
  before: Stretch,
  after: Stretch,
  per_decade: Int,
) -> List<Comparison> {
  from = max(before.from, after.from - reach)
  to = min(after.to, after.from + reach)
  compare(series, Stretch { ..before, from }, Stretch { ..after, to }, per_decade)
}

// Compares each reading in one stretch with each one in a later stretch that's from the same time
// of year, and leaves out what drift accounts for.
pub fn compare(
  series: [Int?],
  before: Stretch,
  after: Stretch,
  per_decade: Int,
) -> List<Comparison> {
  claim every per_year: Int {
    if only_drifts(series, per_year) and per_decade == 10 * per_year {
      result.all(it => it.change == 0)
    }
  }

  var comparisons = List<Comparison>()
  for earlier in before.from..before.to {
    old_level = series[earlier] else continue
    for years in 1..=(after.to - 1 - earlier) / 12 {
      later = earlier + 12 * years
      if later >= after.from and series[later] is some(new_level) {
        change = new_level - old_level - per_decade * years / 10
        comparisons.push(Comparison { earlier, later, change })
      }
    }
  }

  comparisons
}
