// Land rises or sinks at different rates under two gauges, so their difference drifts even when
// neither has been disturbed. These estimates use medians, which a step or a wild month barely
// moves, and compare whole years, so that the seasons cancel.
import ./series { count_readings, median, only_drifts, spread }

// A drift that's drawn from fewer changes than this could be far out.
const least_rates = 12

// The change from each month to the same month some years later, where both have a reading.
fn changes_over(series: [Int?], from: Int, to: Int, years: Int) -> List<Int> {
  require years > 0
  claim every per_year: Int {
    if only_drifts(series, per_year) { result.all(change => change == per_year * years) }
  }

  var changes = List<Int>()
  for month in from..to - 12 * years {
    if series[month] is some(before) and series[month + 12 * years] is some(after) {
      changes.push(after - before)
    }
  }

  changes
}

// How much the changes over a year differ, as the sum of their squared distances from the middle
// one. One that's far out, as across a step, counts as being just `most` from it.
pub fn unevenness(series: [Int?], most: Size) -> F64 {
  claim every per_year: Int {
    if only_drifts(series, per_year) { result == 0.0 }
  }

  changes = changes_over(series, 0, series.size, 1)
  if changes.all(change => change == changes[0]) { return 0.0 }
  usual = median(changes)
  changes.sum(change => F64(min(most, (change - usual).abs())).powi(2))
}

// The same changes, in millimeters a decade.
fn rates_over(series: [Int?], from: Int, to: Int, years: Int) -> List<Int> {
  changes_over(series, from, to, years).map(change => 10 * change / years)
}

// A rough drift in millimeters a decade, for when the steps haven't been found yet. Changes over
// one year seldom cross a step, but once months go missing they're vague, and the drift that they
// miss gets cut into a staircase. So longer changes decide, within the doubt that those leave.
pub fn rough_drift(series: [Int?], grain: Int) -> Int {
  yearly = rates_over(series, 0, series.size, 1)
  if yearly.is_empty() { return 0 }
  usual = median(yearly)

  // Readings that were rounded to `grain` millimeters change by whole units, so any median may be
  // half a unit out. A mean isn't, and it leaves out the changes that are too large for rounding
  // and noise.
  if grain > 1 {
    widest = 25 * grain + 5 * spread(yearly)
    near = yearly.filter(rate => (rate - usual).abs() <= widest)
    return near.sum() / near.size
  }

  doubt = (5.0 * F64(spread(yearly)) / F64(yearly.size).sqrt()).to_int_clamped()
  longer = [2, 3, 4].flat_map(years => rates_over(series, 0, series.size, years))
  median(yearly + longer).clamp(usual - doubt, usual + doubt)
}

// A closer one, from the stretches between the months at which there may be a step. It's none if
// the readings are too sparse to tell.
pub fn drift_between(series: [Int?], bounds: [Int]) -> Int? {
  claim every per_year: Int {
    if only_drifts(series, per_year) and result is some(rate) { rate == 10 * per_year }
  }

  var rates = List<Int>()
  for at in 1..bounds.size {
    invariant every per_year: Int {
      if only_drifts(series, per_year) { rates.all(rate => rate == 10 * per_year) }
    }

    (from, to) = (bounds[at - 1], bounds[at])
    rates += rates_over(series, from, to, years_to_compare(series, from, to))
  }

  if rates.size < least_rates { none } else { median(rates) }
}

// How many changes `drift_between` draws on, and how many years long they are on average.
pub data DriftBasis { changes: Int, years: F64 }

pub fn drift_basis(series: [Int?], bounds: [Int]) -> DriftBasis {
  var changes = 0, total_years = 0
  for at in 1..bounds.size {
    years = years_to_compare(series, bounds[at - 1], bounds[at])
    count = changes_over(series, bounds[at - 1], bounds[at], years).size
    changes += count
    total_years += count * years
  }

  DriftBasis { changes, years: F64(total_years) / F64(changes) }
}

// Half of a stretch's length suits it best, unless gaps leave few of its readings that far apart.
fn years_to_compare(series: [Int?], from: Int, to: Int) -> Int {
  count = count_readings(series[from..to])
  var years = max(1, (to - from) / 24)
  while years > 1 and 8 * changes_over(series, from, to, years).size < count { years -= 1 }
  years
}

// How far a month typically strays, in millimeters. It's close to the standard deviation.
pub fn scatter(series: [Int?]) -> Int { spread(changes_over(series, 0, series.size, 1)) }

test "drift and scatter see past a step" {
  series = List.filled_by(240, month => some(month / 4 + if month < 100 { 0 } else { 500 }))
  expect rough_drift(series, 1) == 30
  expect drift_between(series, [0, 100, 240]) == 30
  expect scatter(series) == 1
}
