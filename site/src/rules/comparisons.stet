// A change of level is only ever measured between two real readings from the same time of year, so
// neither the seasons nor a missing month can be any of it.
import ./series { only_drifts }
import ./stretches { Stretch }

// Two readings from the same time of year, and how far the level moved between them.
pub data Comparison { earlier: Int, later: Int, change: Int }

// Compares each reading in one stretch with each one in a later stretch that's from the same time
// of year, and leaves out what drift accounts for.
pub fn compare(
  series: [Int?],
  before: Stretch,
  after: Stretch,
  per_decade: Int,
) -> List<Comparison> {
  claim every per_year: Int {
    if only_drifts(series, per_year) and per_decade == 10 * per_year {
      result.all(it => it.change == 0)
    }
  }

  var comparisons = List<Comparison>()
  for earlier in before.from..before.to {
    old_level = series[earlier] else continue
    for years in 1..=(after.to - 1 - earlier) / 12 {
      later = earlier + 12 * years
      if later >= after.from and series[later] is some(new_level) {
        change = new_level - old_level - per_decade * years / 10
        comparisons.push(Comparison { earlier, later, change })
      }
    }
  }

  comparisons
}
