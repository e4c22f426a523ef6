// The analyst's list of steps, and the evidence for each.
import ./analysis { Analysis }
import ./blame { Blame }
import ./corrections { Correction, Ledger }
import ./dismissals { Dismissal, Subject }
import ./marks { ruling_for, ruling_on, size_tolerance }
import ./network { Network, Note }
import ./pairs { Pair }
import ./sightings { Sighting }
import ./spans { Span }
import ./steps { Step, agree, coincide, months_outside }
import ./testimony { Stance, Survey, Testimony }
import ./ties { Ties }
import ./warnings { Warning, has_moved }

const nearby_months = 12

// A step that's `dismissed` holds the entry that it would otherwise be. A dismissal that covers
// nothing now has `lapsed`.
pub type Finding =
  | blamed(Blame)
  | unresolved(Sighting)
  | warned(Warning)
  | corrected(Correction)
  | set_aside(Span)
  | dismissed(Dismissal, Finding)
  | lapsed(Dismissal)

// In order of time, so that a step keeps its place in the list when it's corrected.
pub fn list_findings(
  results: Analysis,
  ledger: Ledger,
  spans: [Span] = [],
  dismissals: [Dismissal] = [],
) -> List<Finding> {
  blamed = results.verdicts.blames.map(it => Finding.blamed(it))
  unresolved = results.verdicts.unexplained
    .filter(it => not results.warnings.any(warning => accounts_for(warning, it)))
    .filter(it => not is_sum_of_blames(results, it))
    .map(it => Finding.unresolved(it))
  warned = results.warnings.map(it => Finding.warned(it))
  corrected = ledger.entries.map(it => Finding.corrected(it))
  set_aside = spans.map(it => Finding.set_aside(it))
  found = with_dismissals(blamed + unresolved + warned, dismissals)
  (corrected + set_aside + found).sorted_by(it => (it.month(), it.station()))
}

// An entry is listed once for each dismissal that covers it, so that each can be removed.
fn with_dismissals(found: [Finding], dismissals: [Dismissal]) -> List<Finding> {
  // No step leaves the list, and one that no dismissal covers is listed as it was.
  claim every entry in found {
    if dismissals.all(it => not entry.is_covered_by(it)) { result.has(entry) }
  }

  claim every dismissal in dismissals {
    every entry in found {
      if entry.is_covered_by(dismissal) { result.has(:dismissed(dismissal, entry)) }
    }
  }

  claim every dismissal in dismissals {
    if found.all(it => not it.is_covered_by(dismissal)) { result.has(:lapsed(dismissal)) }
  }

  var rows = List<Finding>()
  for at, entry in found {
    invariant every dismissal in dismissals {
      every done in found[..at] {
        if done.is_covered_by(dismissal) { rows.has(:dismissed(dismissal, done)) }
      }
    }

    rows += rows_for(entry, dismissals)
  }

  lapsed = dismissals.filter(dismissal => found.all(it => not it.is_covered_by(dismissal)))
  rows + lapsed.map(it => Finding.lapsed(it))
}

fn rows_for(entry: Finding, dismissals: [Dismissal]) -> List<Finding> {
  claim every dismissal in dismissals {
    if entry.is_covered_by(dismissal) { result.has(:dismissed(dismissal, entry)) }
  }

  covering = dismissals.filter(it => entry.is_covered_by(it))
  if covering.is_empty() { [entry] } else { covering.map(it => Finding.dismissed(it, entry)) }
}

fn Finding.is_covered_by(self, dismissal: Dismissal) -> Bool {
  @subject() is some(subject) and dismissal.covers(subject)
}

// It's none for a decision, which can't be dismissed.
pub fn Finding.subject(self) -> Subject? {
  match self {
    :blamed(it) => Subject { kind: :blame, station: it.station, step: it.step }
    :unresolved(it) => Subject {
      kind: :unresolved(it.neighbor),
      station: it.station,
      step: it.step,
    }
    :warned(it) => Subject { kind: :warning, station: it.station, step: it.step }
    :corrected(_) | :set_aside(_) | :dismissed(_, _) | :lapsed(_) => none
  }
}

// One neighbor may have just enough readings to see a warning's change as a step.
fn accounts_for(warning: Warning, sighting: Sighting) -> Bool {
  sighting.both_ends().any(it => it.station == warning.station and agree(it.step, warning.step))
}

// A neighbor that was out between a station's steps sees them as one, which backs none of them.
fn is_sum_of_blames(results: Analysis, sighting: Sighting) -> Bool {
  sighting.both_ends().any(
    end => results.verdicts.blames.any(
      it => it.station == end.station and coincide(it.step, end.step)
    )
      and results.survey.pairs.any(
        it => it.has(end.station)
          and it.has(end.neighbor)
          and results.survey.is_blind_to(it, end.station, end.step)
      )
  )
}

// For a step that's unresolved, this is just the first station of its pair.
pub fn Finding.station(self) -> Size {
  match self {
    :blamed(blame) => blame.station
    :unresolved(sighting) => sighting.station
    :warned(warning) => warning.station
    :corrected(correction) => correction.station
    :set_aside(span) => span.station
    :dismissed(dismissal, _) | :lapsed(dismissal) => dismissal.subject.station
  }
}

// For a correction, this is the step that it takes out, and for a span, just its months.
pub fn Finding.step(self) -> Step {
  match self {
    :blamed(blame) => blame.step
    :unresolved(sighting) => sighting.step
    :warned(warning) => warning.step
    :corrected(it) => Step { earliest: it.month, month: it.month, millimeters: -it.millimeters }
    :set_aside(span) => Step { earliest: span.first, month: span.last, millimeters: 0 }
    :dismissed(_, entry) => entry.step()
    :lapsed(dismissal) => dismissal.subject.step
  }
}

// The month that it's listed under.
pub fn Finding.month(self) -> Size {
  if self is :set_aside(span) { span.first } else { @step().month }
}

// The second station of a step that's unresolved.
pub fn Finding.other_station(self) -> Size? {
  match self {
    :unresolved(sighting) => sighting.neighbor
    :dismissed(dismissal, _) | :lapsed(dismissal) => dismissal.subject.other_station()
    else => none
  }
}

pub fn Finding.suspects(self, station: Int) -> Bool {
  @station() == station or (@other_station() is some(other) and other == station)
}

// The notes within a year of a step. The suspects' own come first, and then their neighbors'.
pub fn notes_near(network: Network, pairs: [Pair], finding: Finding) -> List<Note> {
  step = finding.step()
  around = pairs.filter(pair => finding.suspects(pair.first) or finding.suspects(pair.second))
  network.notes
    .filter(note => months_outside(step, note.month) <= nearby_months)
    .filter(note => finding.suspects(note.station) or around.any(pair => pair.has(note.station)))
    .sorted_by(note => (not finding.suspects(note.station), note.month))
}

// The steady stations that decided a blame. There are none if the vote alone would give it.
pub fn deciding_marks(results: Analysis, blame: Blame) -> List<Int> {
  claim result.all(it => results.steady.has(it))
  claim if not results.steady.is_empty() {
    result.is_empty() == any it in results.voted {
      it.station == blame.station
        and agree(it.step, blame.step)
        and (it.step.millimeters - blame.step.millimeters).abs() <= 10
    }
  }

  if results.voted.any(it => is_much_like(it, blame)) { return [] }

  // A mark may have had no say on this station, and only freed a step that another blame had taken.
  // So the search spreads through the blames that the marks have added or removed.
  (voted, given) = (results.voted[..], results.verdicts.blames[..])
  changed = voted.filter(it => not given.has(it)) + given.filter(it => not voted.has(it))
  var reached: List<Blame> = [blame]
  loop {
    marks = reached.flat_map(it => ruling_for(results.survey, results.steady, it).marks())
    named = results.steady.filter(it => marks.has(it))
    if not named.is_empty() { return named }
    rivals = changed.filter(it => not reached.has(it) and reached.any(one => takes_from(it, one)))

    // If no one mark can be traced, it's still true that they decided it between them.
    if rivals.is_empty() { return results.steady }
    reached += rivals
  }
}

fn is_much_like(one: Blame, other: Blame) -> Bool {
  one.station == other.station
    and agree(one.step, other.step)
    and (one.step.millimeters - other.step.millimeters).abs() <= size_tolerance
}

// Whether one blame rests on a step of another's station, at that one's date.
fn takes_from(rival: Blame, blame: Blame) -> Bool {
  rival.backers().any(
    it => (it.neighbor == blame.station or it.station == blame.station)
      and coincide(it.step, blame.step)
  )
}

// Whether the marks clear the station at this end of an unresolved step.
pub fn is_ruled_out(results: Analysis, end: Sighting) -> Bool {
  agreeing = results.verdicts.unexplained
    .flat_map(it => it.both_ends())
    .filter(it => it.station == end.station and agree(it.step, end.step))
  ruling_on(results.survey, results.steady, end.station, end.step, agreeing) is :held(_)
}

// What each of a station's neighbors has to say about a finding.
pub fn testimonies(survey: Survey, finding: Finding, station: Int) -> List<Testimony> {
  survey.pairs
    .filter(pair => pair.has(station))
    .map(pair => row_for(survey, pair, finding, station))
    .sorted_by(it => Int(it.stance))
}

fn row_for(survey: Survey, pair: Pair, finding: Finding, station: Int) -> Testimony {
  neighbor = pair.other_than(station)
  if finding is :warned(warning) {
    seen = warning.sightings.first_where(it => it.neighbor == neighbor)
      else return Testimony { neighbor, stance: :silent }
    stance = stance_across(survey.ties, warning, seen)
    return Testimony { neighbor, stance, millimeters: seen.step.millimeters }
  }

  if finding is :blamed(blame)
      and blame.backers().first_where(it => it.neighbor == neighbor) is some(seen) {
    stance = if blame.witnesses.has(seen) { Stance.witness } else { Stance.echo }
    return survey.report(neighbor, stance, seen.step)
  }

  // The second station of an unresolved step sees it go the other way.
  step = if station == finding.station() { finding.step() } else { finding.step().reversed() }
  survey.testify(pair, station, step, is_blamed: finding is :blamed(_))
}

fn stance_across(ties: Ties, warning: Warning, seen: Sighting) -> Stance {
  if warning.witnesses.has(seen) { return :witness }
  if warning.agreeing.has(seen) { return :echo }
  if not ties.are_independent(seen.station, seen.neighbor, warning.step) { return :related }
  if has_moved(seen.step, warning.step.millimeters > 0) { :noisy } else { :differs }
}

// What a finding saw in a pair's difference.
pub fn Finding.steps_in(self, pair: Pair) -> List<Step> {
  @sightings()
    .filter(it => pair.has(it.station) and pair.has(it.neighbor))
    .map(it => if it.station == pair.first { it.step } else { it.step.reversed() })
}

fn Finding.sightings(self) -> List<Sighting> {
  match self {
    :blamed(blame) => blame.backers()
    :unresolved(sighting) => [sighting]
    :warned(warning) => warning.sightings
    :dismissed(_, entry) => entry.sightings()
    :corrected(_) | :set_aside(_) | :lapsed(_) => []
  }
}
