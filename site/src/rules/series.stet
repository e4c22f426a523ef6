// A series has one entry for each month, in whole millimeters. A missing month is none, and is
// never filled in.

// Weather that two stations share cancels out of their difference.
pub fn difference(first: [Int?], second: [Int?]) -> List<Int?> {
  require first.size == second.size
  claim is_difference(result, first, second)

  List.filled_by(first.size, month => subtract(first[month], second[month]))
}

pub spec fn is_difference(gaps: [Int?], first: [Int?], second: [Int?]) -> Bool {
  gaps.size == first.size and gaps.size == second.size and every month in 0..first.size {
    if first[month] is some(a) and second[month] is some(b) {
      gaps[month] is some(gap) and gap == a - b
    } else {
      gaps[month] is none
    }
  }
}

fn subtract(first: Int?, second: Int?) -> Int? { (try first) - (try second) }

pub fn readings(series: [Int?]) -> List<Int> { series.filter_map(level => level) }

pub fn count_readings(series: [Int?]) -> Int { series.count(level => level is not none) }

// Whether the readings repeat from year to year, but for a drift of `per_year` millimeters. Any of
// the months may be missing.
pub spec fn only_drifts(series: [Int?], per_year: Int) -> Bool {
  every one in 0..series.size {
    every other in 0..series.size {
      if one % 12 == other % 12 and series[one] is some(a) and series[other] is some(b) {
        b - a == per_year * (other / 12 - one / 12)
      }
    }
  }
}

// The middle value, or halfway between the middle two. It's 0 if there are no values.
pub fn median(values: [Int]) -> Int {
  claim if values.all(value => value == values[0]) { result == (values.first() else 0) }
  claim values.is_empty()
    or (values.any(value => value <= result) and values.any(value => value >= result))
  claim 2 * values.count(value => value < result) <= values.size
  claim 2 * values.count(value => value > result) <= values.size

  if values.is_empty() { return 0 }
  sorted = values.sorted()
  (sorted[(sorted.size - 1) / 2] + sorted[sorted.size / 2]) / 2
}

// How far the values typically lie from their middle. It's at least 1.
pub fn spread(values: [Int]) -> Int {
  usual = median(values)
  max(1, median(values.map(value => (value - usual).abs())))
}

expect difference([10, none, 30, 5], [4, 20, none, 9]) == [6, none, none, -4]
expect median([9, 1, 500]) == 9
expect median([-2, -10, -40, -5]) == -7
