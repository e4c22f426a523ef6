// The shapes in a chart. They're drawn with months across and negated millimeters down, so panning
// only changes a viewBox, and never rebuilds a path.
import time { YearMonth }
import ../rules/series { readings }
import ../rules/viewport { Viewport }

// The line breaks at each missing month. A reading that stands alone is drawn as a dot.
pub fn line_path(series: [Int?]) -> Text {
  var path = ""
  for month, entry in series {
    level = entry else continue
    is_joined = month > 0 and series[month - 1] is not none
    path.add(if is_joined { "L{month}.5 {-level}" } else { "M{month}.5 {-level}h0" })
  }

  path
}

// A band over each run of missing months.
pub fn gaps_path(series: [Int?], extent: Extent) -> Text {
  var path = "", month = 0
  for run in series.chunks_by(level => level is none) {
    if run[0] is none {
      path.add("M{month} {-extent.high}h{run.size}v{extent.height()}h-{run.size}z")
    }

    month += run.size
  }

  path
}

// The millimeters at the bottom and the top of a chart.
pub data Extent { low: Int, high: Int }

pub fn Extent.height(self) -> Int { @high - @low }

pub fn Extent.with_height(self, height: Int) -> Extent {
  low = (@low + @high - height) / 2
  Extent { low, high: low + height }
}

// The wildest hundredth of the readings at each end may fall outside, so they can't flatten the
// rest.
pub fn Extent.around(series: [Int?]) -> Extent {
  sorted = readings(series).sorted()
  if sorted.is_empty() { return Extent { low: -10, high: 10 } }
  (low, high) = (sorted[sorted.size / 100], sorted[sorted.size - 1 - sorted.size / 100])
  margin = max(10, (high - low) / 5)
  Extent { low: low - margin, high: high + margin }
}

// Round levels at which to rule the chart, of which there are at most five.
pub fn Extent.rules(self) -> List<Int> { @multiples_of(round_up(@height().ceil_div(4))) }

// The same for a low strip, which needs at least two for a scale, and has room for few more. They
// keep clear of its edges, where their labels would run into the captions.
pub fn Extent.few_rules(self) -> List<Int> {
  inner = @with_height(@height() * 5 / 6)
  var spacing = 1
  while inner.multiples_of(round_up(spacing + 1)).size >= 2 { spacing = round_up(spacing + 1) }
  inner.multiples_of(spacing)
}

fn Extent.multiples_of(self, spacing: Int) -> List<Int> {
  first = @low.ceil_div(spacing)
  List.filled_by(@high.floor_div(spacing) - first + 1, at => (first + at) * spacing)
}

// The first of 1, 2, 5, 10, 20 and so on that's at least `least`.
pub fn round_up(least: Int) -> Int {
  [1, 2, 5].first_where(number => number >= least) else (10 * round_up(least.ceil_div(10)))
}

// A note's pin takes up to this much of a chart's width, on the narrowest phone.
const pin_width = 0.075

// The row of each note's pin, from the bottom, so that none covers another. The months are in
// order. Panning doesn't change the rows.
pub fn pin_rows(months: [Int], visible: Viewport) -> List<Int> {
  var rows = List<Int>(), latest = List<Int>()
  for month in months {
    row = latest.find_where(other => F64(month - other) >= pin_width * visible.width)
      else latest.size
    if row == latest.size { latest.push(month) } else { latest[row] = month }
    rows.push(row)
  }

  rows
}

pub data YearTick { key year: Int, percent: F64 }

pub fn year_ticks(start: YearMonth, visible: Viewport) -> List<YearTick> {
  spacing = round_up((visible.width / 120.0).ceil().to_int_clamped())
  var ticks = List<YearTick>()
  for years in 0..=(visible.months / 12.0).ceil().to_int_clamped() {
    (year, january) = (start.year + years, F64(12 * years + 1 - start.month))
    if year % spacing == 0 and visible.shows(january) and visible.percent(january) < 96.0 {
      ticks.push(YearTick { year, percent: visible.percent(january) })
    }
  }

  ticks
}

expect pin_rows([10, 10, 20, 25, 35], Viewport.whole(200)) == [0, 1, 2, 0, 1]
expect line_path([5, -7, none, 9]) == "M0.5 -5h0L1.5 7M3.5 -9h0"
expect gaps_path([5, none, none, 9], Extent { low: 0, high: 10 }) == "M1 -10h2v10h-2z"
expect Extent { low: -130, high: 220 }.rules() == [-100, 0, 100, 200]

expect year_ticks(YearMonth { year: 1999, month: 7 }, Viewport.whole(24))
  == [YearTick { year: 2000, percent: 25.0 }, YearTick { year: 2001, percent: 75.0 }]

test "a strip's scale has from two to five levels, all inside it" (low: i16, extra: u16) {
  extent = Extent { low, high: 20 + Int(low) + extra }
  levels = extent.few_rules()
  expect 2 <= levels.size <= 5 and levels.all(level => extent.low <= level <= extent.high)
}
