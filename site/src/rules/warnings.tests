import random
import ./fixtures { gauges, rebuild, rebuilt, round_off, shift, silence, spells }
import ./network { Station }
import ./outcomes { analysis_of, findings_on }

// S2 shifts during a gap of up to `longest` months.
fn expect_listed_once(seed: Int, millimeters: Int, longest: Int) {
  var rng = random.new(seed), stations = gauges(5, seed: seed, years: 40)
  from = rng.between(96, 200)
  back = from + rng.between(1, longest)
  for edit station in stations {
    for _ in 0..rng.between(0, 30) { station.levels[rng.below(480)] = none }
  }

  rebuild(edit stations[2], from, back, millimeters)
  findings = findings_on(stations)
  expect findings.map(it => it.station()) == [2]
  step = findings[0].step()
  expect step.earliest <= back <= step.month and (step.millimeters - millimeters).abs() <= 15
}

test "a large shift in a station's gap is listed once, however long the gap is" (seed: u16) {
  expect_listed_once(seed, each(-200, 200), each(48, 180))
}

test "a large shift in a gap is listed once, though noise suggests a bend at each end of the gap" {
  expect_listed_once(1023, -200, 180)
}

// The station, the first month back and the size of each warning, to the nearest 20 mm.
fn warned(stations: List<Station>) -> List<(Int, Int, Int)> {
  analysis_of(stations).warnings
    .map(it => (Int(it.station), Int(it.step.month), (it.step.millimeters + 10).floor_div(20) * 20))
}

// S0 is out from month 120 to 180, and each station has moved by its amount when it's back.
fn after_outage(amounts: [Int], count: Int = 0, noise: F64 = 3.0) -> List<Station> {
  var stations = gauges(max(count, amounts.size), noise: noise)
  silence(edit stations[0], 120, 180)
  for at, millimeters in amounts { shift(edit stations[at], 150, millimeters) }
  stations
}

test "a warning takes 50 mm, once drift and seasons are allowed for" {
  (millimeters, count) = each((49, 0), (50, 1), (-49, 0), (-50, 1))
  stations = List.filled_by(3, at => Station {
    name: "S{at}",
    levels: List.filled_by(360, month => {
      if at == 0 and 121 <= month < 186 { return none }
      some(
        7000
          + 9 * at * (month % 12 + month / 12)
          + if at == 0 and month > 150 { millimeters } else { 0 }
      )
    }),
  })

  expect analysis_of(stations).warnings.map(it => it.step)
    == List.filled(count, Step { earliest: 121, month: 186, millimeters })
}

test "a warning takes two neighbors that agree, and most of those that can be compared" {
  expect warned(after_outage([200, 0])) == []
  expect warned(after_outage([200, 0, 0])) == [(0, 180, 200)]
  expect warned(after_outage([0, 200, -200])) == []
  expect warned(after_outage([200, 0, 0, 200])) == [(0, 180, 200)]
  expect warned(after_outage([0, 200, 200, 0, 0])) == []
}

test "neighbors that aren't independent count once toward a warning" {
  var stations = after_outage([0, 200, 200])
  match each(0..3) {
    0 => stations[2].levels = stations[1].levels
    1 => for at in [1, 2] { stations[at].benchmark = "Town hall" }
    else => for at in [0, 2] { stations[at].benchmark = "Town hall" }
  }

  expect warned(stations) == []
}

test "farther stations are compared across a gap if the nearest only recorded on one side of it" {
  var stations = after_outage([200], count: 16)
  for near in 1..=4 { silence(edit stations[near], 0, 150) }
  for near in 5..=8 { silence(edit stations[near], 150, 360) }
  expect warned(stations) == [(0, 180, 200)]
}

test "a few readings in the middle of a gap don't hide its change, or list it twice" {
  var stations = gauges(5)
  shift(edit stations[0], each(130, 200), 200)
  silence(edit stations[0], 100, 160)
  silence(edit stations[0], 160 + each(1, 6), 230)
  expect warned(stations) == [(0, 230, 200)]
}

test "a shift that's found beside a gap isn't put down to the gap too" {
  var stations = after_outage([0], count: 5)
  month = each(100, 108, 192, 200)
  shift(edit stations[0], month, 200)
  expect findings_on(stations).map(it => (it is :blamed(_), Int(it.step().month)))
    == [(true, month)]
  expect warned(stations) == []
}

test "each of two gaps has its own change" {
  var stations = after_outage([200], count: 5)
  rebuild(edit stations[0], 220, 280, -100)
  expect warned(stations) == [(0, 180, 200), (0, 280, -100)]
}

// Five sound stations over eighty years, with fast drift, wide seasons and gaps of any length.
fn sound_but_patchy(seed: Int, noise: F64, unit: F64) -> List<Station> {
  var rng = random.new(seed), stations = gauges(5, seed: seed, years: 80, noise: noise)
  for at, edit station in stations {
    (sinking, swing) = (rng.between(-150, 150), rng.between(0, 20))
    for month, edit level in station.levels {
      level = level.map(it => it + sinking * month / 120 + swing * (month % 12))
    }

    round_off(edit station, unit)
    if at > 0 and rng.chance(0.5) { continue }
    for month, is_read in spells(edit rng, 960) {
      if not is_read { station.levels[month] = none }
    }
  }

  from = rng.between(0, 400)
  silence(edit stations[0], from, from + rng.between(0, 550))
  stations
}

test "drift, seasons, noise and rounding make no warning, whichever months are missing" (
  seed: u16,
) {
  stations = sound_but_patchy(seed, each(0.0, 3.0, 10.0), each(1.0, 10.0, 25.4))
  expect analysis_of(stations).warnings == []
}

test "drift and seasons without noise list nothing, whichever months are missing" (seed: u16) {
  expect findings_on(sound_but_patchy(seed, 0.0, 1.0)) == []
}

test "drift and seasons list nothing where rounding and gaps put the drift far out" {
  (seed, unit) = each((20, 10.0), (281, 10.0), (797, 10.0), (227, 25.4), (374, 25.4))
  expect findings_on(sound_but_patchy(seed, 0.0, unit)) == []
}

test "a change is listed once if the neighbors' missing months hide it from all but one" {
  var stations = rebuilt(1983, 200)
  for other in [0, 3, 4] { stations[other].levels[113] = none }
  expect findings_on(stations).map(it => (it is :warned(_), it.station())) == [(true, 2)]
}
