// How far noise alone can move a series' level from one run of months to the next. It moves it
// further where the readings are few, where they're noisier than usual, and if the noise lingers.
import ./comparisons { Comparison }
import ./drift { scatter }
import ./series { difference, readings, spread }

// The noise near a step is judged from this many months on each side.
const nearby_months = 72

// `memory` is how much of one month's noise is left in the next, from 0 to 1.
pub data Noise { scatter: Int, memory: F64 }

pub fn Noise.new(series: [Int?]) -> Noise {
  usual = scatter(series)
  Noise { scatter: usual, memory: memory_of(series, usual) }
}

// How much of one month's noise is left some months later. It's never quite all, or a reading would
// have nothing new to say.
pub fn Noise.left_after(self, months: Int) -> F64 { min(0.9, @memory).powi(months) }

// Changes over a year are free of seasons and drift. The more the noise lingers, the less each
// differs from the next. If the readings are too sparse to tell, it's taken to linger.
fn memory_of(series: [Int?], usual: Int) -> F64 {
  yearly = changes(series, 12)
  for months in 1..12 {
    jitters = readings(changes(yearly, months))
    if jitters.size < 12 { continue }
    ratio = F64(spread(jitters)) / F64(usual)
    return memory_that_gives(1.0 - ratio * ratio / 2.0, F64(months))
  }

  1.0
}

// The memory at which two yearly changes that start `apart` months apart have this correlation.
fn memory_that_gives(correlation: F64, apart: F64) -> F64 {
  for percent in 0..100 {
    memory = F64(percent) / 100.0
    shared = 2.0 * memory.pow(apart) - memory.pow(12.0 - apart) - memory.pow(12.0 + apart)
    if shared >= correlation * (2.0 - 2.0 * memory.pow(12.0)) { return memory }
  }

  1.0
}

fn changes(series: [Int?], months: Int) -> List<Int?> {
  if series.size < months {
    []
  } else {
    difference(series[months..], series[..series.size - months])
  }
}

// The standard error, in millimeters, of a step at `month` that's measured by these comparisons.
// They share readings, so each reading's noise counts as often as it's used.
pub fn Noise.error_of(self, series: [Int?], month: Int, comparisons: [Comparison]) -> F64 {
  // A short spell of unrest hardly shows in the years round it, but does in its own comparisons.
  least = max(@scatter, spread(comparisons.map(it => it.change)) * 3 / 4)
  before = max(least, scatter(series[max(0, month - nearby_months)..month]))
  after = max(least, scatter(series[month..min(series.size, month + nearby_months)]))
  variance = F64(before * before) * @variance_of_sum(comparisons.map(it => it.earlier))
    + F64(after * after) * @variance_of_sum(comparisons.map(it => it.later))
  variance.sqrt() / F64(comparisons.size)
}

// The standard error of the median of this many changes, each between two readings. A median's
// variance is about 1.57 times a mean's.
pub fn Noise.error_of_median(self, changes: Int) -> F64 {
  variance = @variance_of_sum(List.filled_by(changes, month => month))
  F64(@scatter) * (2.0 * 1.57 * variance).sqrt() / F64(changes)
}

// The variance of the sum of these months' noise, if each month's is 1.
fn Noise.variance_of_sum(self, months: [Int]) -> F64 {
  // `shared` is how much a month's noise has in common with all of those before it.
  var variance = 0.0, shared = 0.0, previous = 0
  for month in months.sorted() {
    shared *= @memory.pow(F64(month - previous))
    variance += 1.0 + 2.0 * shared
    shared += 1.0
    previous = month
  }

  variance
}
