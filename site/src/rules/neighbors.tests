import random
import ./blame { Blame }
import ./fixtures { exact_gauges, fill_in, gauges, january, shift, silence, since_1970, spells }
import ./network { Position, Station }
import ./outcomes { analysis_of }

fn nearest(network: Network, station: Int) -> List<Int> {
  nearest_to(network, Ties(network), station)
}

fn pairs_in(network: Network) -> List<(Size, Size)> { neighboring_pairs(network, Ties(network)) }

test "without positions, neighbors are the nearest in the list" {
  network = since_1970(exact_gauges(7))
  expect nearest(network, 0) == [1, 2, 3, 4]
  expect nearest(network, 3) == [2, 4, 1, 5]
  expect pairs_in(network).filter(pair => pair.0 == 2) == [(2, 3), (2, 4), (2, 5), (2, 6)]
}

test "with positions, neighbors are the nearest on the globe, even across the date line" {
  var stations = exact_gauges(6)
  for at, longitude in [179.0, 170.0, 175.0, -179.0, 178.0, -178.0] {
    stations[at].position = Position { latitude: 60.0, longitude }
  }

  network = since_1970(stations)
  expect nearest(network, 0) == [4, 3, 5, 2]
  expect network.kilometers_between(0, 3)?.round() == 111.0
}

test "stations that share less than two years aren't neighbors" {
  var stations = exact_gauges(3)
  silence(edit stations[0], 123, 240)
  silence(edit stations[1], 0, 100)
  expect pairs_in(since_1970(stations)) == [(0, 2), (1, 2)]
}

test "a copy takes no place among the four nearest" {
  var stations = exact_gauges(8)
  stations[1].levels = stations[0].levels
  stations[3].levels = stations[2].levels
  expect nearest(since_1970(stations), 0) == [1, 2, 3, 4, 5, 6]
}

// The only entry, which has to blame S5 for about 80 mm.
fn blame_of_s5(stations: List<Station>) -> Blame {
  verdicts = analysis_of(stations).verdicts
  expect verdicts.unexplained == [] and verdicts.blames.map(it => it.station) == [5]
  expect (verdicts.blames[0].step.millimeters - 80).abs() <= 10
  verdicts.blames[0]
}

test "a shift is blamed though the four nearest began ten years later" {
  var stations = gauges(12)
  shift(edit stations[5], january(1980), 80)
  for late in [3, 4, 6, 7] { silence(edit stations[late], 0, january(1990)) }
  expect blame_of_s5(stations).step.month == january(1980)
}

test "a shift is blamed though the four nearest share the benchmark, and they aren't witnesses" {
  var stations = gauges(12)
  shift(edit stations[5], january(1980), 80)
  for twin in 3..=7 { stations[twin].benchmark = "Town hall" }
  blame = blame_of_s5(stations)
  expect blame.step.month == january(1980)
  expect blame.witnesses.all(it => not (3 <= it.neighbor <= 7))
  expect blame.echoes.map(it => it.neighbor) == [3, 4, 6, 7]
}

// Of sixteen stations, these leave six far ones, which have each other and have no need of S5.
const nearer = [0, 1, 2, 3, 4, 6, 7, 8, 9]

test "a shift is blamed though the nearest only recorded for a few years round it" {
  (before, after) = (each(12, 14, 18, 24, 36), each(12, 14, 18, 24, 36))
  var stations = gauges(16)
  shift(edit stations[5], 120, 80)
  for brief in nearer {
    silence(edit stations[brief], 0, 120 - before)
    silence(edit stations[brief], 120 + after, 360)
  }

  expect blame_of_s5(stations).step.month == 120
}

// Ways in which a neighbor may be no use as a witness.
type Flaw = comes_and_goes | recorded_briefly | lost_other_seasons | shares_benchmark | is_copied

test "whatever is wrong with the nearer stations, far ones get a shift blamed" (seed: u16) {
  var rng = random.new(seed), stations = gauges(16, seed: seed)
  month = rng.between(24, 336)
  shift(edit stations[5], month, 80)
  stations[5].benchmark = "Town hall"
  flaws = List.filled_by(2, _ => Flaw.all[rng.below(Flaw.all.size)])
  for near in nearer {
    match flaws[rng.below(2)] {
      :comes_and_goes => for at, is_read in spells(edit rng, 360) {
        if not is_read { stations[near].levels[at] = none }
      }
      :recorded_briefly => {
        silence(edit stations[near], 0, month - rng.between(6, 24))
        silence(edit stations[near], month + rng.between(6, 24), 360)
      }
      :lost_other_seasons => for at in 0..360 {
        if (at < month) == (at % 12 < 6) { stations[near].levels[at] = none }
      }
      :shares_benchmark => stations[near].benchmark = "Town hall"
      :is_copied => stations[near].levels = stations[15].levels
    }
  }

  blames = analysis_of(stations).verdicts.blames
  expect blames.map(it => it.station) == [5]
  expect blames[0].step.earliest <= month <= blames[0].step.month
}

test "farther stations are only added for the dates that the nearest can't cover" {
  var stations = exact_gauges(12)
  silence(edit stations[1], 0, 100)
  silence(edit stations[5], 0, 100)
  silence(edit stations[6], 140, 240)
  expect nearest(since_1970(stations), 0) == [1, 2, 3, 4, 6]
}

test "a neighbor on the station's benchmark, or on a nearer neighbor's, takes no place" {
  var stations = exact_gauges(9)
  for at, benchmark in ["Pier", "Pier", "Church", "Church"] { stations[at].benchmark = benchmark }
  expect nearest(since_1970(stations), 0) == [1, 2, 3, 4, 5, 6]
}

test "a neighbor takes no place in the years that were filled in from the station" {
  var stations = exact_gauges(9)
  fill_in(edit stations, 1, 0, 100, 130)
  expect nearest(since_1970(stations), 0) == [1, 2, 3, 4, 5]
}
