// Compares the readings on either side of a station's outage, where no step could be found.
import ./comparisons { Comparison, compare }
import ./doubt { Doubt }
import ./drift { drift_between }
import ./noise { Noise }
import ./series { count_readings, median, only_drifts }
import ./stretches { Stretch, lasting_levels, least_readings, reach }

// `from` is the first month that's missing, and `back` is the first that isn't.
pub data Gap { from: Size, back: Size }

// Where a record's readings are a year or more apart. Fewer than twelve readings between two such
// gaps have no level of their own to compare, so they don't end the first.
pub fn long_gaps(levels: [Int?]) -> List<Gap> {
  claim every gap in result { gap.back < levels.size and levels[gap.back] is not none }

  var gaps = List<Gap>(), first = 0, count = 0, last = 0, lasted_until: Size? = none
  for month, level in levels {
    invariant if count > 0 { 0 <= first < month and levels[first] is not none }

    if level is none { continue }
    if count == 0 or month - last >= 12 {
      if count >= least_readings { lasted_until = last + 1 }
      (first, count) = (month, 0)
    }

    (last, count) = (month, count + 1)
    if count == least_readings and lasted_until is some(from) {
      gaps.push(Gap { from, back: first })
    }
  }

  gaps
}

// Whether a series has the readings to be compared across a gap.
pub fn can_bridge(series: [Int?], gap: Gap) -> Bool {
  whole = Stretch { from: 0, to: series.size }
  compare_across(series, gap, whole, whole, 0) is not none
}

// Compares the parts of two levels that are within reach of a gap. It's none if either has too few
// readings, or if too few of them are from the same time of year.
fn compare_across(
  series: [Int?],
  gap: Gap,
  old_level: Stretch,
  new_level: Stretch,
  per_decade: Int,
) -> List<Comparison>? {
  claim every per_year: Int {
    if only_drifts(series, per_year) and per_decade == 10 * per_year and result is some(found) {
      found.all(it => it.change == 0)
    }
  }

  before = Stretch { from: max(old_level.from, gap.from - reach), to: min(old_level.to, gap.from) }
  after = Stretch { from: max(new_level.from, gap.back), to: min(new_level.to, gap.back + reach) }
  if [before, after].any(
    it => it.to <= it.from or count_readings(series[it.from..it.to]) < least_readings
  ) {
    return none
  }

  comparisons = compare(series, before, after, per_decade)
  if comparisons.size < least_readings { none } else { comparisons }
}

// How far a series moved across a gap. Noise, and the drift that was misjudged over so long a time,
// could account for up to `doubt` millimeters.
pub data Change { millimeters: Int, doubt: F64 }

// `cuts` are the months at which the series may step, and `grain` is what it was rounded to. It's
// none if the readings can't tell.
pub fn change_across(series: [Int?], gap: Gap, cuts: [Int], grain: Int) -> Change? {
  claim every per_year: Int {
    if only_drifts(series, per_year) and result is some(change) { change.millimeters == 0 }
  }

  bounds = [0] + (cuts + [Int(gap.from), Int(gap.back)]).sorted() + [series.size]
  levels = lasting_levels(series, bounds)
  before = try levels.last_where(level => level.to <= gap.from)
  after = try levels.first_where(level => level.from >= gap.back)
  comparisons = try compare_across(series, gap, before, after, try drift_between(series, bounds))
  Change {
    millimeters: median(comparisons.map(it => it.change)),
    doubt: Doubt { series, bounds, noise: Noise(series), grain }.with_drift(gap.back, comparisons),
  }
}
