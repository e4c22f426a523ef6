// Runs of months, and how many readings it takes to tell the level of one.
import ./series { count_readings }

// A step needs this many readings on each side, within `reach` months of it.
pub const least_readings = 12
pub const reach = 48

// The months from `from` up to, but not including, `to`.
pub data Stretch { from: Int, to: Int }

// A level that's held only briefly is passed over, so a step is measured between lasting ones.
pub fn lasting_levels(series: [Int?], bounds: [Int]) -> List<Stretch> {
  stretches =
    List.filled_by(bounds.size - 1, at => Stretch { from: bounds[at], to: bounds[at + 1] })
  stretches.filter(stretch => count_readings(series[stretch.from..stretch.to]) >= least_readings)
}

pub spec fn has_readings_round(series: [Int?], month: Int) -> Bool {
  0 <= month <= series.size
    and series[max(0, month - 48)..month].count(level => level is not none) >= 12
    and series[month..min(series.size, month + 48)].count(level => level is not none) >= 12
}

// Whether there are enough readings round a month to tell if the series steps there.
pub fn can_judge(series: [Int?], month: Int) -> Bool {
  require 0 <= month <= series.size

  count_readings(series[max(0, month - reach)..month]) >= least_readings
    and count_readings(series[month..min(series.size, month + reach)]) >= least_readings
}
