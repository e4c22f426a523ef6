// What a station's pairs show, between them, of its own shifts. A pair that was out between two of
// those sees only their sum, and can't know that by itself.
import ./pairs { Pair }
import ./sightings { Sighting, sightings_in }
import ./steps { Step, agree, coincide }
import ./ties { Ties }

// `steps` has each step that may be the station's own, once for each neighbor that saw it. A
// succession is two of them that one neighbor saw with none between, so there was time between the
// two for a lasting level.
pub data History { steps: List<Step>, successions: List<(Step, Step)> }

// There's one for each station.
pub fn histories_of(ties: Ties, pairs: [Pair]) -> List<History> {
  var seen = List.filled(ties.stations.size, List<Sighting>())
  for sighting in sightings_in(pairs) { seen[sighting.station].push(sighting) }
  seen.map(sightings => History(sightings.filter(it => may_be_own(ties, seen, it))))
}

fn History.new(own: [Sighting]) -> History {
  var successions = List<(Step, Step)>()
  in_order = own.sorted_by(it => (it.neighbor, it.step.month))
  for run in in_order.chunks_by(it => it.neighbor) {
    for at in 1..run.size { successions.push((run[at - 1].step, run[at].step)) }
  }

  History { steps: own.map(it => it.step), successions }
}

// A step as each neighbor saw it, with the one before or after it that the same neighbor saw.
pub fn History.with_adjacent(self, step: Step) -> List<(Step, Step)> {
  var found = List<(Step, Step)>()
  for (earlier, later) in @successions {
    if coincide(earlier, step) { found.push((earlier, later)) }
    if coincide(later, step) { found.push((later, earlier)) }
  }

  found
}

// A step is taken for the station's unless it's alone in its pairs, and has company in the
// neighbor's. This comes before the vote and the marks, which depend on it.
fn may_be_own(ties: Ties, seen: [List<Sighting>], sighting: Sighting) -> Bool {
  has_company(ties, seen, sighting) or not has_company(ties, seen, sighting.reversed())
}

fn has_company(ties: Ties, seen: [List<Sighting>], sighting: Sighting) -> Bool {
  seen[sighting.station].any(
    it => agree(it.step, sighting.step)
      and ties.are_independent(it.neighbor, sighting.neighbor, it.step)
  )
}
