// A gauge whose drift changes, as when its land starts to sink.
import ./fixtures { disturb, gauges, january, shift }
import ./network { Station }
import ./outcomes { blames_on, expect_blames, findings_on }

// The station gains `per_year` millimeters a year between two months, and then keeps them.
fn sink(edit station: Station, from: Int, to: Int, per_year: Int) {
  disturb(edit station, month => per_year * (month.clamp(from, to) - from) / 12)
}

test "land that starts to sink isn't a step" {
  var stations = gauges(5, seed: each(1..=20))
  (until, per_year) = each((2000, 10), (1985, 12))
  sink(edit stations[2], january(1980), january(until), per_year)
  expect findings_on(stations).size == 0
}

test "a real shift at a gauge that later sinks is blamed at its own size" {
  var stations = gauges(5, seed: each(1..=20))
  sink(edit stations[2], january(1980), january(2000), 10)
  shift(edit stations[2], january(1975), 60)
  expect_blames(blames_on(stations), [(2, january(1975), 60)], margin: 5)
}
