// How large a change has to be before chance can't account for it.
import ./comparisons { Comparison }
import ./drift { drift_basis }
import ./noise { Noise }
import ./series { median }

// A change has to be this many times its standard error.
const least_errors = 4.5

// What makes a series' changes uncertain. Its drift was measured between the `bounds`, and `grain`
// is the most millimeters that its readings were rounded to.
pub data Doubt { series: [Int?], bounds: [Int], noise: Noise, grain: Int }

// Over the few years of a step, only rounding can put the drift far enough out to matter.
pub fn Doubt.of_step(self, month: Int, comparisons: [Comparison]) -> F64 {
  if @grain > 1 { return @with_drift(month, comparisons) }
  least_errors * @noise.error_of(@series, month, comparisons)
}

// How large a change at `month` could come of noise, rounding, and the drift being misjudged.
pub fn Doubt.with_drift(self, month: Int, comparisons: [Comparison]) -> F64 {
  noise = Noise { ..@noise, scatter: max(@noise.scatter, @grain / 2) }
  basis = drift_basis(@series, @bounds)

  // Whatever the drift's own changes are out by grows with the time that it's carried over.
  leverage = F64(median(comparisons.map(it => it.later - it.earlier))) / (12.0 * basis.years)
  of_drift = leverage * noise.error_of_median(basis.changes)
  of_levels = noise.error_of(@series, month, comparisons)
  least_errors * of_drift.hypot(of_levels) + leverage * F64(@grain) / 2.0
}
