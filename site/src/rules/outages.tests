// A blame's date, where its station was out at about that time.
import random
import ./fixtures { gauges, january, rebuilt, shift, silence }
import ./network { Station }
import ./outcomes { analysis_of, blames_on, expect_blames }
import ./spans { Span }

fn read_low(edit station: Station, from: Int, to: Int, millimeters: Int = 100) {
  shift(edit station, from, -millimeters)
  shift(edit station, to, millimeters)
}

test "one neighbor's low reading doesn't date a rebuilt gauge's step before its outage" {
  var stations = rebuilt(1982, 100, seed: each(1..=100))
  read_low(edit stations[3], january(1980) - 1, january(1980))
  blames = blames_on(stations)
  expect_blames(blames, [(2, january(1982), 100)])
  expect blames[0].step.earliest == january(1980) and blames[0].witnesses.size == 4
}

test "a neighbor's temporary shift that ends in a rebuilt gauge's outage doesn't date its step" {
  var stations = rebuilt(1982, 100, seed: each(1..=100))
  read_low(edit stations[3], january(1979) + 8, january(1981))
  expect_blames(blames_on(stations), [
    (3, january(1979) + 8, -100),
    (3, january(1981), 100),
    (2, january(1982), 100),
  ])
}

test "two witnesses of four aren't enough to date a blame across an outage" {
  var stations = rebuilt(1982, 100, seed: each(1..=100))
  for low in [1, 3] {
    read_low(edit stations[low], january(1980) - 1, january(1980))
  }

  expect_blames(blames_on(stations), [(2, january(1980) - 1, 100)])
}

test "a shift just before an outage keeps its month" {
  var stations = gauges(5, seed: each(1..=100))
  shift(edit stations[2], january(1979) + 9, 100)
  silence(edit stations[2], january(1980), january(1982))
  expect_blames(blames_on(stations), [(2, january(1979) + 9, 100)])
}

test "most neighbors' outage doesn't delay a date, even if the station misses a month in it" {
  var stations = gauges(5, seed: each(1..=100))
  shift(edit stations[2], january(1980), 100)
  for out in [0, 1, 3] {
    silence(edit stations[out], january(1979) + 7, january(1981) + 8)
  }

  if each(false, true) { stations[2].levels[january(1981) + 7] = none }
  expect_blames(blames_on(stations), [(2, january(1980), 100)])
}

test "whatever the neighbors did, a step that most witnesses see across an outage is dated there" (
  seed: u16,
) {
  var rng = random.new(seed)
  var stations = gauges(rng.between(3, 8), seed: seed, years: 18, noise: [3.0, 10.0][rng.below(2)])
  (from, back, size) = (96, 96 + rng.between(1, 30), rng.between(50, 150))
  shift(edit stations[0], back, size)
  for edit neighbor in stations[1..] {
    (start, end) = (from - rng.between(1, 8), back + rng.between(1, 8))
    match rng.below(8) {
      0 | 1 => read_low(edit neighbor, start, from, millimeters: size)
      2 => read_low(edit neighbor, back, end, millimeters: -size)
      3 => silence(edit neighbor, start, end)
      else => neighbor.is_steady = rng.chance(0.2)
    }
  }

  // Months that are set aside make an outage too.
  var spans = [Span { id: 1, station: 0, first: from, last: back - 1, reason: "Rebuilding" }].list()
  if rng.chance(0.7) {
    spans.clear()
    silence(edit stations[0], from, back)
  }

  for blame in analysis_of(stations, spans: spans).verdicts.blames {
    across = blame.witnesses.count(it => it.step.earliest == from and it.step.month == back)
    if blame.station == 0 and 2 * across > blame.witnesses.size {
      expect blame.step.earliest == from and blame.step.month == back
    }
  }
}
