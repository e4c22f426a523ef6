// A blame's date, where its station was out at about that time.
import ./fixtures { gauges, january, shift, silence }
import ./network { Station }
import ./outcomes { blames_on, expect_blames }

// S2 is out for 1980 and 1981, and comes back 100 mm higher.
fn rebuilt(seed: Int) -> List<Station> {
  var stations = gauges(5, seed: seed)
  silence(edit stations[2], january(1980), january(1982))
  shift(edit stations[2], january(1982), 100)
  stations
}

fn read_low(edit station: Station, from: Int, to: Int) {
  shift(edit station, from, -100)
  shift(edit station, to, 100)
}

test "one neighbor's low reading doesn't date a rebuilt gauge's step before its outage" {
  var stations = rebuilt(each(1..=100))
  read_low(edit stations[3], january(1980) - 1, january(1980))
  blames = blames_on(stations)
  expect_blames(blames, [(2, january(1982), 100)])
  expect blames[0].step.earliest == january(1980) and blames[0].witnesses.size == 4
}

test "nor does a neighbor's temporary shift that ends in the outage" {
  var stations = rebuilt(each(1..=100))
  read_low(edit stations[3], january(1979) + 8, january(1981))
  expect_blames(blames_on(stations), [
    (3, january(1979) + 8, -100),
    (3, january(1981), 100),
    (2, january(1982), 100),
  ])
}

test "two witnesses of four aren't enough to date a blame across an outage" {
  var stations = rebuilt(each(1..=100))
  for low in [1, 3] {
    read_low(edit stations[low], january(1980) - 1, january(1980))
  }

  expect_blames(blames_on(stations), [(2, january(1980) - 1, 100)])
}

test "a shift just before an outage keeps its month" {
  var stations = gauges(5, seed: each(1..=100))
  shift(edit stations[2], january(1979) + 9, 100)
  silence(edit stations[2], january(1980), january(1982))
  expect_blames(blames_on(stations), [(2, january(1979) + 9, 100)])
}

test "most neighbors' outage doesn't delay a date, even if the station misses a month in it" {
  var stations = gauges(5, seed: each(1..=100))
  shift(edit stations[2], january(1980), 100)
  for out in [0, 1, 3] {
    silence(edit stations[out], january(1979) + 7, january(1981) + 8)
  }

  if each(false, true) { stations[2].levels[january(1981) + 7] = none }
  expect_blames(blames_on(stations), [(2, january(1980), 100)])
}
