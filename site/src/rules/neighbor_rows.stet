// The row that each neighbor has in a finding's evidence.
import ./findings { Finding }
import ./pairs { Pair }
import ./sightings { Sighting }
import ./testimony { Stance, Survey, Testimony }
import ./ties { Ties }
import ./warnings { Warning, has_moved }

// What each of a station's neighbors has to say about a finding.
pub fn testimonies(survey: Survey, finding: Finding, station: Int) -> List<Testimony> {
  survey.pairs
    .filter(pair => pair.has(station))
    .map(pair => row_for(survey, pair, finding, station))
    .sorted_by(it => Int(it.stance))
}

fn row_for(survey: Survey, pair: Pair, finding: Finding, station: Int) -> Testimony {
  neighbor = pair.other_than(station)
  if finding is :warned(warning) {
    seen = warning.sightings.first_where(it => it.neighbor == neighbor)
      else return Testimony { neighbor, stance: :silent }
    stance = stance_across(survey.ties, warning, seen)
    return Testimony { neighbor, stance, millimeters: seen.step.millimeters }
  }

  if finding is :blamed(blame)
      and blame.backers().first_where(it => it.neighbor == neighbor) is some(seen) {
    stance = if blame.witnesses.has(seen) { Stance.witness } else { Stance.echo }
    return survey.report(neighbor, stance, seen.step)
  }

  // The second station of an unresolved step sees it go the other way.
  step = if station == finding.station() { finding.step() } else { finding.step().reversed() }
  survey.testify(pair, station, step, is_blamed: finding is :blamed(_))
}

fn stance_across(ties: Ties, warning: Warning, seen: Sighting) -> Stance {
  if warning.witnesses.has(seen) { return :witness }
  if warning.agreeing.has(seen) { return :echo }
  if not ties.are_independent(seen.station, seen.neighbor, warning.step) { return :related }
  if has_moved(seen.step, warning.step.millimeters > 0) { :noisy } else { :differs }
}
