// A pair's steps, as each of its stations sees them.
import ./pairs { Pair }
import ./steps { Step }
import ./ties { Ties }

// A step in a station's level less a neighbor's. By itself it can't say which of the two moved.
pub data Sighting { station: Size, neighbor: Size, step: Step }

pub fn Sighting.reversed(self) -> Sighting {
  Sighting { station: @neighbor, neighbor: @station, step: @step.reversed() }
}

// The same step as each of its two stations sees it.
pub fn Sighting.both_ends(self) -> List<Sighting> { [self, @reversed()] }

// A sighting is a step of the pair of its own two stations, with the sign that suits its end.
pub spec fn is_seen_in(pairs: [Pair], seen: Sighting) -> Bool {
  any pair in pairs {
    any step in pair.steps { reports(seen, pair, step) }
  }
}

pub spec fn reports(seen: Sighting, pair: Pair, step: Step) -> Bool {
  from_first = seen.station == pair.first and seen.neighbor == pair.second
  from_second = seen.station == pair.second and seen.neighbor == pair.first
  seen.step.earliest == step.earliest
    and seen.step.month == step.month
    and ((from_first and seen.step.millimeters == step.millimeters)
      or (from_second and seen.step.millimeters == -step.millimeters))
}

// Every step, once from each end of its pair.
pub fn sightings_in(pairs: [Pair]) -> List<Sighting> {
  claim every seen in result { is_seen_in(pairs, seen) }

  pairs.flat_map(pair => sightings_of(pair))
}

fn sightings_of(pair: Pair) -> List<Sighting> {
  claim every seen in result {
    any step in pair.steps { reports(seen, pair, step) }
  }

  var sightings = List<Sighting>()
  for step in pair.steps {
    sightings += Sighting { station: pair.first, neighbor: pair.second, step }.both_ends()
  }

  sightings
}

pub spec fn are_all_independent(ties: Ties, witnesses: [Sighting], step: Step) -> Bool {
  every later in 0..witnesses.size {
    ties.are_independent(witnesses[later].station, witnesses[later].neighbor, step)
      and every earlier in 0..later {
        ties.are_independent(witnesses[earlier].neighbor, witnesses[later].neighbor, step)
      }
  }
}

// Keeps each sighting whose neighbor is independent of the station, and of those kept before it.
pub fn independent_among(ties: Ties, sightings: [Sighting], step: Step) -> List<Sighting> {
  claim result.all(it => sightings.has(it))
  claim are_all_independent(ties, result, step)

  var chosen = List<Sighting>()
  for sighting in sightings {
    if ties.are_independent(sighting.station, sighting.neighbor, step)
        and chosen.all(other => ties.are_independent(other.neighbor, sighting.neighbor, step)) {
      chosen.push(sighting)
    }
  }

  chosen
}
