// A straight line that's fitted to one reading after another, by a Kalman filter.
import ./plain { Reading }

// The level in the current month and the slope in millimeters a month, with the variance of each
// and their covariance.
pub data Line { level: F64, slope: F64, of_level: F64, of_slope: F64, shared: F64 }

// Any slope is as likely as another to begin with.
pub fn Line.new(first: Reading, variance: F64) -> Line {
  Line { level: F64(first.level), slope: 0.0, of_level: variance, of_slope: 1.0e4, shared: 0.0 }
}

// What's new in a reading, once the noise that lingers from the one `months` before is taken away.
// But for fresh noise of this `variance`, it's a sum of the line's level and slope with these
// weights.
pub data News { months: Int, value: F64, by_level: F64, by_slope: F64, variance: F64 }

// `kept` is how much of the earlier reading's noise is left in the later one.
pub fn News.new(earlier: Reading, later: Reading, kept: F64, variance: F64) -> News {
  months = later.month - earlier.month
  News {
    months,
    value: F64(later.level) - kept * F64(earlier.level),
    by_level: 1.0 - kept,
    by_slope: kept * F64(months),
    variance: variance * (1.0 - kept * kept),
  }
}

pub fn Line.advance(edit self, months: Int) {
  time = F64(months)
  @level += time * @slope
  @of_level += time * (2.0 * @shared + time * @of_slope)
  @shared += time * @of_slope
}

pub fn Line.surprise(self, news: News) -> F64 {
  news.value - news.by_level * @level - news.by_slope * @slope
}

// Takes in a reading, at which the level may have jumped with a variance of `of_jump`. Returns how
// unlikely the reading was, as −2 times the log of its likelihood.
pub fn Line.hear(edit self, news: News, of_jump: F64 = 0.0) -> F64 {
  with_level = news.by_level * @of_level + news.by_slope * @shared
  with_slope = news.by_level * @shared + news.by_slope * @of_slope
  variance = news.by_level * with_level + news.by_slope * with_slope + news.variance + of_jump
  (surprise, pull) = (@surprise(news), with_level + of_jump)
  @level += surprise * pull / variance
  @slope += surprise * with_slope / variance
  @of_level += of_jump - pull * pull / variance
  @of_slope -= with_slope * with_slope / variance
  @shared -= pull * with_slope / variance
  surprise * surprise / variance + variance.ln()
}

// The best guess at the slope, once later readings have settled the level.
pub fn Line.slope_given(self, level: F64) -> F64 { @slope + (level - @level) * @shared / @of_level }

pub fn Line.level_given(self, slope: F64) -> F64 { @level + (slope - @slope) * @shared / @of_slope }
