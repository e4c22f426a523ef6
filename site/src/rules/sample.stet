// An invented network to start from. Its faults are known, so it also tests the whole analysis.
import math { tau }
import random
import time { YearMonth }
import ./network { Network, Note, Position, Station }

const first_year = 1975
const months = 600

// `rise` is the true rise in millimeters a decade, which differs as the land rises or sinks.
table Site | label: Str    | latitude: F64 | longitude: F64 | rise: F64 {
  gannet   | "Gannet Head" | 57.66         | -9.55          | 19.0
  saltness | "Saltness"    | 57.78         | -9.05          | 21.0
  kelda    | "Kelda Bay"   | 57.64         | -8.62          | 22.0
  ansel    | "Port Ansel"  | 57.74         | -8.12          | 24.0
  ferry    | "Tarn Ferry"  | 57.55         | -7.78          | 25.0
  dock     | "Marrow Dock" | 57.33         | -7.66          | 27.0
  bar      | "Marrow Bar"  | 57.21         | -7.88          | 27.0
  eider    | "Eider Quay"  | 56.99         | -7.74          | 31.0
  holm     | "Holm Pier"   | 56.84         | -8.14          | 29.0
  wrack    | "Wrack Point" | 56.98         | -8.58          | 26.0
  brannock | "Brannock"    | 56.80         | -8.98          | 24.0
  light    | "Far Light"   | 56.93         | -9.48          | 23.0
}

fn month_of(year: Int, month: Int) -> Int { 12 * (year - first_year) + month - 1 }

const shifts = [
  (Site.gannet, month_of(1978, 9), 45),
  (Site.ansel, month_of(1994, 6), 62),
  (Site.holm, month_of(1987, 11), -38),
  (Site.dock, month_of(2003, 4), 31),
  (Site.bar, month_of(2003, 4), 31),
  (Site.brannock, month_of(2008, 2), 48),
  (Site.brannock, month_of(2011, 7), -48),
  (Site.saltness, month_of(2016, 10), -27),
]

// Each has the first month that's missing, and the first that isn't. Only one of Gannet Head's four
// nearest was recording when it shifted, so it takes farther ones to pin that on it.
const outages = [
  (Site.kelda, 0, month_of(1981, 3)),
  (Site.ansel, 0, month_of(1979, 1)),
  (Site.ferry, 0, month_of(1980, 6)),
  (Site.light, 0, month_of(1983, 5)),
  (Site.wrack, 0, month_of(1979, 8)),
  (Site.ansel, month_of(1993, 9), month_of(1994, 6)),
  (Site.wrack, month_of(1998, 12), month_of(2001, 2)),
  (Site.ferry, month_of(2013, 12), month_of(2014, 9)),
]

const log: List<(Site, Int, Text)> = [
  (:gannet, month_of(1978, 8), "Tide staff replaced after a trawler struck it."),
  (:eider, month_of(1984, 5), "Stilling well cleared of mussels."),
  (:holm, month_of(1987, 10), "Float wire snapped in the October gale. Rewired, not leveled."),
  (:wrack, month_of(1988, 3), "Gauge hut repainted."),
  (:ansel, month_of(1993, 9), "Gauge taken down while the pier is rebuilt."),
  (:kelda, month_of(1994, 2), "Chart recorder serviced. Zero checked and unchanged."),
  (:ansel, month_of(1994, 6), "Gauge remounted on the new pier. The old benchmark was lost."),
  (:wrack, month_of(1998, 12), "Cable cut by a landslip. Station off the air."),
  (:wrack, month_of(2001, 2), "Cable relaid. Leveled to the same zero."),
  (:dock, month_of(2003, 3), "Custom House benchmark reset. Both Marrow gauges leveled to it."),
  (:eider, month_of(2003, 9), "Data logger replaced."),
  (:brannock, month_of(2008, 2), "Temporary pressure sensor fitted during dredging."),
  (:brannock, month_of(2011, 7), "Permanent gauge back in service."),
  (:ferry, month_of(2013, 12), "Hut flooded by a surge."),
  (:light, month_of(2019, 4), "Radar gauge installed, after a year's overlap with the float."),
]

pub fn sample_network() -> Network {
  var rng = random.new(1975)
  weather = wander(edit rng, 38.0)
  winds = wander(edit rng, 6.0)
  Network {
    start: YearMonth { year: first_year, month: 1 },
    months,
    stations: Site.all.map(site => Station {
      name: site.label,
      levels: levels_at(site, weather, winds, edit rng),
      position: Position { latitude: site.latitude, longitude: site.longitude },
      benchmark: if site is :dock | :bar { "Custom House" } else { "" },
    }),
    notes: log.map(((site, month, text)) => Note { station: Int(site), month, text }),
  }
}

// Noise in which each month remembers a little of the one before.
fn wander(edit rng: random.Rng, deviation: F64) -> List<F64> {
  var values = List<F64>()
  for _ in 0..months {
    values.push(0.25 * (values.last() else 0.0) + deviation * rng.normal())
  }

  values
}

// Every station has the same weather, and the wind piles water toward one end of the sound.
fn levels_at(site: Site, weather: [F64], winds: [F64], edit rng: random.Rng) -> List<Int?> {
  zero = rng.between(6800, 7100)
  local = wander(edit rng, 5.0)
  List.filled_by(months, month => {
    if is_out(site, month) or rng.chance(0.008) { return none }
    season = 55.0 * (tau * F64(month % 12 + 2) / 12.0).cos()
    sea = site.rise * F64(month) / 120.0
      + season
      + weather[month]
      + winds[month] * (site.longitude + 8.5)
    some(zero + (sea + local[month]).round().to_int_clamped() + shift_at(site, month))
  })
}

fn is_out(site: Site, month: Int) -> Bool {
  outages.any(((at, from, to)) => at == site and from <= month < to)
}

fn shift_at(site: Site, month: Int) -> Int {
  shifts.sum(((at, from, millimeters)) => if at == site and from <= month {
    millimeters
  } else {
    0
  })
}
