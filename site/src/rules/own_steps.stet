// Tells each pair of the steps that its stations show against their other neighbors. A pair that
// was out between two of those sees only their sum, and can't know that by itself.
import ./pairs { Pair }
import ./sightings { Sighting, sightings_in }
import ./steps { agree }
import ./ties { Ties }

pub fn with_own_steps(ties: Ties, take pairs: List<Pair>) -> List<Pair> {
  claim result.size == old pairs.size
  claim every at, pair in result { pair == Pair { ..old pairs[at], own_steps: pair.own_steps } }

  var seen = List.filled(ties.stations.size, List<Sighting>())
  for sighting in sightings_in(pairs) { seen[sighting.station].push(sighting) }
  own = seen.map(sightings => sightings.filter(it => may_be_own(ties, seen, it)))
  for edit pair in pairs { pair.own_steps = own[pair.first] + own[pair.second] }
  pairs
}

// A step is taken for the station's unless it's alone in its pairs, and has company in the
// neighbor's. This comes before the vote and the marks, which depend on it.
fn may_be_own(ties: Ties, seen: [List<Sighting>], sighting: Sighting) -> Bool {
  has_company(ties, seen, sighting) or not has_company(ties, seen, sighting.reversed())
}

fn has_company(ties: Ties, seen: [List<Sighting>], sighting: Sighting) -> Bool {
  seen[sighting.station].any(
    it => agree(it.step, sighting.step)
      and ties.are_independent(it.neighbor, sighting.neighbor, it.step)
  )
}
