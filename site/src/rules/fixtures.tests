import random
import time { YearMonth }
import ./network { Network, Station }

// Stations S0, S1 and so on, which share their weather, rise at different rates, and each have
// `noise` millimeters of their own.
pub fn gauges(count: Int, seed: Int = 1, years: Int = 30, noise: F64 = 3.0) -> List<Station> {
  var rng = random.new(seed)
  weather = List.filled_by(12 * years, month => rng.between(-90, 90) + 12 * (month % 12 - 6).abs())
  List.filled_by(count, at => {
    (zero, per_decade) = (rng.between(6900, 7100), rng.between(10, 40))
    levels = List.filled_by(weather.size, month => {
      own = F64(per_decade * month) / 120.0 + noise * rng.normal()
      some(zero + weather[month] + own.round().to_int_clamped())
    })

    Station { name: "S{at}", levels }
  })
}

// Twenty years at stations that don't drift, and stray by a millimeter at most. So a shift is
// measured at exactly its size, which it seldom is among `gauges`.
pub fn exact_gauges(count: Int) -> List<Station> {
  var rng = random.new(7)
  weather = List.filled_by(240, _ => rng.between(-150, 150))
  List.filled_by(count, at => Station {
    name: "S{at}",
    levels: weather.map(level => some(7000 + 100 * at + level + rng.between(-1, 1))),
  })
}

pub fn since_1970(take stations: List<Station>) -> Network {
  months = stations[0].levels.size
  Network { start: YearMonth { year: 1970, month: 1 }, months, stations }
}

// The month's number in a network that starts in 1970.
pub fn january(year: Int) -> Int { 12 * (year - 1970) }

pub fn shift(edit station: Station, from: Int, millimeters: Int) {
  for edit level in station.levels[from..] { level = level.map(it => it + millimeters) }
}

// Adds to each reading an amount that depends on its month.
pub fn disturb(edit station: Station, millimeters_in: fn(Int) -> Int) {
  for month, edit level in station.levels {
    millimeters = millimeters_in(month)
    level = level.map(it => it + millimeters)
  }
}

// Rounds each reading to a multiple of `unit`, and then to the nearest millimeter.
pub fn round_off(edit station: Station, unit: F64) {
  for edit level in station.levels {
    level = level.map(it => ((F64(it) / unit).round() * unit).round().to_int_clamped())
  }
}

pub fn silence(edit station: Station, from: Int, to: Int) { station.levels[from..to].fill(none) }

// The station is out from one month until it's `back`, and then reads higher by some millimeters.
pub fn rebuild(edit station: Station, from: Int, back: Int, millimeters: Int) {
  silence(edit station, from, back)
  shift(edit station, back, millimeters)
}

// Five stations, of which S2 goes out in January 1980, and is back in January of another year.
pub fn rebuilt(back_in: Int, millimeters: Int, seed: Int = 1) -> List<Station> {
  var stations = gauges(5, seed: seed)
  rebuild(edit stations[2], january(1980), january(back_in), millimeters)
  stations
}

// Whether a gauge is read in each month. It's on and off by turns, for months or for many years.
pub fn spells(edit rng: random.Rng, months: Int) -> List<Bool> {
  (longest_on, longest_off) = (rng.between(1, 120), rng.between(1, 120))
  var is_read = List.filled(rng.below(longest_off), false)
  while is_read.size < months {
    is_read.grow_by(rng.between(1, longest_on), true)
    is_read.grow_by(rng.between(1, longest_off), false)
  }

  is_read.truncate(months)
  is_read
}

// Replaces some of a station's months with another's readings, moved to its own zero.
pub fn fill_in(edit stations: List<Station>, station: Int, source: Int, from: Int, to: Int) {
  for month in from..to {
    level = stations[source].levels[month].map(it => it + 100 * (station - source))
    stations[station].levels[month] = level
  }
}

// These stations rise by 50 mm in January 1980.
pub fn rising(count: Int, risers: [Int]) -> List<Station> {
  var stations = gauges(count)
  for at in risers { shift(edit stations[at], january(1980), 50) }
  stations
}
