// What a finding's evidence says of the steady marks.
import ./analysis { Analysis }
import ./blame { Blame }
import ./marks { ruling_for, ruling_on, size_tolerance }
import ./sightings { Sighting }
import ./steps { agree, coincide }

// The steady stations that decided a blame. There are none if the vote alone would give it.
pub fn deciding_marks(results: Analysis, blame: Blame) -> List<Int> {
  claim result.all(it => results.steady.has(it))
  claim if not results.steady.is_empty() {
    result.is_empty() == any it in results.voted {
      it.station == blame.station
        and agree(it.step, blame.step)
        and (it.step.millimeters - blame.step.millimeters).abs() <= 10
    }
  }

  if results.voted.any(it => is_much_like(it, blame)) { return [] }

  // A mark may have had no say on this station, and only freed a step that another blame had taken.
  // So the search spreads through the blames that the marks have added or removed.
  (voted, given) = (results.voted[..], results.verdicts.blames[..])
  changed = voted.filter(it => not given.has(it)) + given.filter(it => not voted.has(it))
  var reached: List<Blame> = [blame]
  loop {
    marks = reached.flat_map(it => ruling_for(results.survey, results.steady, it).marks())
    named = results.steady.filter(it => marks.has(it))
    if not named.is_empty() { return named }
    rivals = changed.filter(it => not reached.has(it) and reached.any(one => takes_from(it, one)))

    // If no one mark can be traced, it's still true that they decided it between them.
    if rivals.is_empty() { return results.steady }
    reached += rivals
  }
}

fn is_much_like(one: Blame, other: Blame) -> Bool {
  one.station == other.station
    and agree(one.step, other.step)
    and (one.step.millimeters - other.step.millimeters).abs() <= size_tolerance
}

// Whether one blame rests on a step of another's station, at that one's date.
fn takes_from(rival: Blame, blame: Blame) -> Bool {
  rival.backers().any(
    it => (it.neighbor == blame.station or it.station == blame.station)
      and coincide(it.step, blame.step)
  )
}

// Whether the marks clear the station at this end of an unresolved step.
pub fn is_ruled_out(results: Analysis, end: Sighting) -> Bool {
  agreeing = results.verdicts.unexplained
    .flat_map(it => it.both_ends())
    .filter(it => it.station == end.station and agree(it.step, end.step))
  ruling_on(results.survey, results.steady, end.station, end.step, agreeing) is :held(_)
}
