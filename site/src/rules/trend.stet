// The rise of a record between two months.

// With fewer years' worth of readings than this, a slope says nothing.
const least_years = 2

// A straight line through `level` at `month`, which rises by `per_decade` millimeters.
pub data Trend { month: F64, level: F64, per_decade: F64 }

pub fn Trend.level_at(self, month: Int) -> F64 {
  @level + @per_decade * (F64(month) - @month) / 120.0
}

data Point { month: F64, level: F64 }

// Fits a line by least squares, from `first` to `last` inclusive. Januaries are only compared with
// Januaries, and so on, so that neither the seasons nor the gaps in them can tilt it.
pub fn fit_trend(series: [Int?], first: Int, last: Int) -> Trend? {
  var points = List<Point>(), seasons = List.filled(12, List<Point>())
  for month in first..=last {
    point = Point { month: F64(month), level: F64(series[month] else continue) }
    points.push(point)
    seasons[month % 12].push(point)
  }

  var rise = 0.0, spread = 0.0
  for season in seasons {
    middle = center(season)
    rise += season.sum(it => (it.month - middle.month) * (it.level - middle.level))
    spread += season.sum(it => (it.month - middle.month) * (it.month - middle.month))
  }

  if points.size < 12 * least_years { return none }
  middle = center(points)
  Trend { month: middle.month, level: middle.level, per_decade: 120.0 * rise / spread }
}

fn center(points: [Point]) -> Point {
  count = F64(max(1, points.size))
  Point { month: points.sum(it => it.month) / count, level: points.sum(it => it.level) / count }
}

test "seasons and gaps don't tilt the line" {
  series = List.filled_by(100, month => {
    if month > 50 and month % 12 < 4 {
      none
    } else {
      some(2 * month + if month % 12 < 4 { 300 } else { 0 })
    }
  })

  expect fit_trend(series, 3, 92)?.per_decade.round_to(6) == 240.0
}

test "both end months count, and no others do" {
  var series = List.filled(26, some(0))
  (series[0], series[1], series[24], series[25]) = (999, -12, 24, 999)

  // Two of the twelve calendar months rise, by 12 and 24 mm, which makes 3 mm a year.
  expect fit_trend(series, 1, 24) == Trend { month: 12.5, level: 0.5, per_decade: 30.0 }
  expect fit_trend(series, 1, 23) is none
}
