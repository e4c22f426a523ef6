// A straight line that's fitted to one reading after another, by a Kalman filter.
import ./detrended { Reading }

// The level in the current month and the slope in millimeters a month, with the variance of each
// and their covariance.
pub data Line { level: F64, slope: F64, level_variance: F64, slope_variance: F64, covariance: F64 }

// Any slope is as likely as another to begin with.
pub fn Line.new(first: Reading, variance: F64) -> Line {
  Line {
    level: F64(first.level),
    slope: 0.0,
    level_variance: variance,
    slope_variance: 1.0e4,
    covariance: 0.0,
  }
}

// What's new in a reading, once the noise that lingers from the one `months` before is taken away.
// But for fresh noise of this `variance`, it's a sum of the line's level and slope with these
// weights.
pub data Observation {
  months: Int,
  value: F64,
  level_weight: F64,
  slope_weight: F64,
  variance: F64,
}

// `kept` is how much of the earlier reading's noise is left in the later one.
pub fn Observation.new(earlier: Reading, later: Reading, kept: F64, variance: F64) -> Observation {
  months = later.month - earlier.month
  Observation {
    months,
    value: F64(later.level) - kept * F64(earlier.level),
    level_weight: 1.0 - kept,
    slope_weight: kept * F64(months),
    variance: variance * (1.0 - kept * kept),
  }
}

pub fn Line.advance(edit self, months: Int) {
  time = F64(months)
  @level += time * @slope
  @level_variance += time * (2.0 * @covariance + time * @slope_variance)
  @covariance += time * @slope_variance
}

pub fn Line.surprise(self, observed: Observation) -> F64 {
  observed.value - observed.level_weight * @level - observed.slope_weight * @slope
}

// Moves the line to suit one more reading, at which its level may have jumped by an amount with
// `jump_variance`. Returns how unlikely the reading was, as −2 times the log of its likelihood.
pub fn Line.fit_to(edit self, observed: Observation, jump_variance: F64 = 0.0) -> F64 {
  with_level = observed.level_weight * @level_variance + observed.slope_weight * @covariance
  with_slope = observed.level_weight * @covariance + observed.slope_weight * @slope_variance
  variance = observed.level_weight * with_level
    + observed.slope_weight * with_slope
    + observed.variance
    + jump_variance
  (surprise, pull) = (@surprise(observed), with_level + jump_variance)
  @level += surprise * pull / variance
  @slope += surprise * with_slope / variance
  @level_variance += jump_variance - pull * pull / variance
  @slope_variance -= with_slope * with_slope / variance
  @covariance -= pull * with_slope / variance
  surprise * surprise / variance + variance.ln()
}

// The best guess at the slope, once later readings have settled the level.
pub fn Line.slope_given(self, level: F64) -> F64 {
  @slope + (level - @level) * @covariance / @level_variance
}

pub fn Line.level_given(self, slope: F64) -> F64 {
  @level + (slope - @slope) * @covariance / @slope_variance
}
