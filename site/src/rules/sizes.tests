// A blame's size, where its witnesses saw different ones.
import random
import ./blame { Blame }
import ./fixtures { gauges, january, rebuild, shift }
import ./mark_evidence { deciding_marks }
import ./network { Station }
import ./outcomes { analysis_of, blames_on, expect_blames, rows_of }

// S1 rises by 60 mm in January 1980, and S3 drops by as much. Their own pair steps by twice that.
fn moving_opposite_ways(seed: Int, dropped_in: Int) -> List<Station> {
  var stations = gauges(5, seed: seed)
  shift(edit stations[1], january(1980), 60)
  shift(edit stations[3], dropped_in, -60)
  stations
}

// The sizes in the rows that say "Agrees", in order.
fn witnessed(stations: List<Station>, blame: Blame) -> List<Int> {
  rows_of(stations, blame)
    .filter(it => it.stance == :witness)
    .filter_map(it => it.millimeters)
    .sorted()
}

test "a neighbor that moved the other way doesn't swell a blame" {
  dropped_in = january(1980) + each(0, 3)
  expect_blames(blames_on(moving_opposite_ways(each(1..=100), dropped_in)), [
    (1, january(1980), 60),
    (3, dropped_in, -60),
  ])
}

test "where two neighbors move opposite ways, a mark isn't said to decide what the vote gives too" {
  var stations = moving_opposite_ways(each(1..=100), january(1980))
  stations[0].is_steady = true
  expect_blames(blames_on(stations), [(1, january(1980), 60), (3, january(1980), -60)])
  results = analysis_of(stations)
  expect results.verdicts.blames.all(it => deciding_marks(results, it) == [])
}

test "a neighbor that moved the other way in an outage soon after doesn't swell a blame" {
  var stations = gauges(6, seed: each(1..=100))
  back = january(1981) + 6
  rebuild(edit stations[2], january(1980), back, 150)
  shift(edit stations[3], january(1979) + 4, -150)
  expect_blames(blames_on(stations), [(3, january(1979) + 4, -150), (2, back, 150)])
}

test "a blame is halfway between two witnesses, and a half is rounded toward zero" {
  var stations = gauges(3, seed: each(1..=100))
  sign = each(1, -1)
  shift(edit stations[0], january(1980), 100 * sign)
  shift(edit stations[2], january(1980), 20 * sign)
  blames = blames_on(stations)
  expect_blames(blames, [(0, january(1980), 90 * sign)])
  sizes = witnessed(stations, blames[0])
  expect sizes.size == 2 and sizes.sum().abs() - 2 * blames[0].step.millimeters.abs() is 0 | 1
}

// Neighbors that move at about one date, by unequal amounts. Some are twins, and some are marked.
fn jostling(seed: Int) -> List<Station> {
  var rng = random.new(seed), stations = gauges(rng.between(3, 8), seed: seed, years: 16)
  for edit station in stations {
    if rng.chance(0.55) {
      shift(edit station, 96 + rng.below(2) * rng.below(9), rng.between(-120, 120))
    }

    if rng.chance(0.15) { station.benchmark = "Town hall" }
    station.is_steady = rng.chance(0.1)
  }

  stations
}

test "whatever the neighbors did, a blame's size is its rows' middle one, or a steady row's" (
  seed: u16,
) {
  stations = jostling(seed)
  for blame in blames_on(stations) {
    (size, sizes) = (blame.step.millimeters, witnessed(stations, blame))
    middle = (sizes[(sizes.size - 1) / 2] + sizes[sizes.size / 2]) / 2
    marked = rows_of(stations, blame)
      .filter(it => it.stance is :witness | :echo and stations[it.neighbor].is_steady)
      .filter_map(it => it.millimeters)
    expect size == middle or (marked.has(size) and marked.all(it => (it - middle).abs() > 10))
  }
}
