// What the analyst is looking at.
import ../rules/pairs { Pair }
import ./study

pub var station = 0
pub var shows_all_pairs = false

// The chosen station comes first in each of its pairs, so that its steps all point the same way.
pub live shown_pairs: List<Pair> = study.results.pairs
  .filter(pair => @shows_all_pairs or pair.has(@station))
  .map(pair => pair.seen_from(@station))

pub fn choose_station(station: Int) { @station = station }

pub fn show_all_pairs(shows_all: Bool) { @shows_all_pairs = shows_all }
