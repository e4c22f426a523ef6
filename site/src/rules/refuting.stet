// Tells which steps are one pair's noise. This comes after the blames, and changes none of them.
import ./sightings { Sighting }
import ./testimony { Survey, confirms, level_neighbors }

// A step is only left off the list if two neighbors kept level with each of its stations.
pub spec fn is_denied_at_both_ends(survey: Survey, seen: Sighting) -> Bool {
  level_neighbors(survey, survey.pairs, seen.station, seen.step).size >= 2
    and level_neighbors(survey, survey.pairs, seen.neighbor, seen.reversed().step).size >= 2
}

// A shift shows in all of its station's pairs. Two stations' noise can add up to a step in theirs
// alone, and the more pairs there are, the more often it does.
pub fn is_refuted(survey: Survey, seen: Sighting) -> Bool {
  claim if result { is_denied_at_both_ends(survey, seen) }

  is_cleared(survey, seen) and is_cleared(survey, seen.reversed()) and has_go_between(survey, seen)
}

// Whether a station's other neighbors say that it didn't move. None of them sees the step, and at
// least two kept level with it, as did no fewer than have a doubtful one.
fn is_cleared(survey: Survey, seen: Sighting) -> Bool {
  claim if result {
    level_neighbors(survey, survey.pairs, seen.station, seen.step).size >= 2
  }

  if survey.pairs.any(pair => confirms(pair, pair.steps, seen)) { return false }
  unsure = survey.pairs.count(pair => confirms(pair, pair.doubtful, seen))
  survey.ties.count_records(survey.dissenters(seen.station, seen.step)) >= max(2, unsure)
}

// Without a third station that can be compared with both, each may have moved along with its own
// neighbors.
fn has_go_between(survey: Survey, seen: Sighting) -> Bool {
  theirs = survey.comparable_neighbors(seen.neighbor, seen.step)
  survey.comparable_neighbors(seen.station, seen.step).any(it => theirs.has(it))
}
