// A series' readings with their drift, seasons and spikes taken out, so that its shape can be seen.
import ./drift { rough_drift }
import ./noise { Noise }
import ./series { median }
import ./stretches { Stretch }

pub data Reading { month: Int, level: Int }

// `stray` is how far noise and rounding together typically move a reading.
pub data Detrended { readings: List<Reading>, noise: Noise, stray: Int }

// `grain` is the most millimeters that the readings were rounded to.
pub fn Detrended.new(series: [Int?], grain: Int) -> Detrended {
  noise = Noise(series)

  // The scatter is a median, so in rounded readings it may be half a unit short.
  stray = noise.scatter + grain / 2
  readings = without_spikes(without_seasons(without_drift(series, grain)), stray)
  Detrended { readings, noise, stray }
}

pub fn Detrended.within(self, stretch: Stretch) -> List<Reading> {
  @readings.filter(reading => stretch.from <= reading.month < stretch.to)
}

fn without_drift(series: [Int?], grain: Int) -> List<Reading> {
  per_decade = rough_drift(series, grain)
  var readings = List<Reading>()
  for month, entry in series {
    if entry is some(level) {
      readings.push(Reading { month, level: level - per_decade * month / 120 })
    }
  }

  readings
}

fn without_seasons(readings: [Reading]) -> List<Reading> {
  var departures = List.filled(12, List<Int>())
  for year in readings.chunks_by(reading => reading.month / 12) {
    usual = median(year.map(reading => reading.level))
    for reading in year { departures[reading.month % 12].push(reading.level - usual) }
  }

  seasons = departures.map(values => median(values))
  readings.map(reading => Reading { ..reading, level: reading.level - seasons[reading.month % 12] })
}

// A running median keeps a step's edge sharp, which a running mean wouldn't.
fn without_spikes(readings: [Reading], stray: Int) -> List<Reading> {
  levels = readings.map(reading => reading.level)
  List.filled_by(levels.size, at => {
    usual = median(levels[max(0, at - 2)..min(levels.size, at + 3)])
    level = if (levels[at] - usual).abs() > 4 * stray { usual } else { levels[at] }
    Reading { ..readings[at], level }
  })
}
