// An entry in the analyst's list: a step that the search found, or a decision.
import ./blame { Blame }
import ./corrections { Correction }
import ./dismissals { Dismissal, Subject }
import ./pairs { Pair }
import ./sightings { Sighting }
import ./spans { Span }
import ./steps { Step }
import ./warnings { Warning }

// A step that's `dismissed` holds the entry that it would otherwise be. A dismissal that covers
// nothing now has `lapsed`.
pub type Finding =
  | blamed(Blame)
  | unresolved(Sighting)
  | warned(Warning)
  | corrected(Correction)
  | set_aside(Span)
  | dismissed(Dismissal, Finding)
  | lapsed(Dismissal)

// It's none for a decision, which can't be dismissed.
pub fn Finding.subject(self) -> Subject? {
  match self {
    :blamed(it) => Subject { kind: :blame, station: it.station, step: it.step }
    :unresolved(it) => Subject {
      kind: :unresolved(it.neighbor),
      station: it.station,
      step: it.step,
    }
    :warned(it) => Subject { kind: :warning, station: it.station, step: it.step }
    :corrected(_) | :set_aside(_) | :dismissed(_, _) | :lapsed(_) => none
  }
}

// For a step that's unresolved, this is just the first station of its pair.
pub fn Finding.station(self) -> Size {
  match self {
    :blamed(blame) => blame.station
    :unresolved(sighting) => sighting.station
    :warned(warning) => warning.station
    :corrected(correction) => correction.station
    :set_aside(span) => span.station
    :dismissed(dismissal, _) | :lapsed(dismissal) => dismissal.subject.station
  }
}

// For a correction, this is the step that it takes out, and for a span, just its months.
pub fn Finding.step(self) -> Step {
  match self {
    :blamed(blame) => blame.step
    :unresolved(sighting) => sighting.step
    :warned(warning) => warning.step
    :corrected(it) => Step { earliest: it.month, month: it.month, millimeters: -it.millimeters }
    :set_aside(span) => Step { earliest: span.first, month: span.last, millimeters: 0 }
    :dismissed(_, entry) => entry.step()
    :lapsed(dismissal) => dismissal.subject.step
  }
}

// The month that it's listed under.
pub fn Finding.month(self) -> Size {
  if self is :set_aside(span) { span.first } else { @step().month }
}

// The second station of a step that's unresolved.
pub fn Finding.other_station(self) -> Size? {
  match self {
    :unresolved(sighting) => sighting.neighbor
    :dismissed(dismissal, _) | :lapsed(dismissal) => dismissal.subject.other_station()
    else => none
  }
}

pub fn Finding.suspects(self, station: Int) -> Bool {
  @station() == station or (@other_station() is some(other) and other == station)
}

// What a finding saw in a pair's difference.
pub fn Finding.steps_in(self, pair: Pair) -> List<Step> {
  @sightings()
    .filter(it => pair.has(it.station) and pair.has(it.neighbor))
    .map(it => if it.station == pair.first { it.step } else { it.step.reversed() })
}

fn Finding.sightings(self) -> List<Sighting> {
  match self {
    :blamed(blame) => blame.backers()
    :unresolved(sighting) => [sighting]
    :warned(warning) => warning.sightings
    :dismissed(_, entry) => entry.sightings()
    :corrected(_) | :set_aside(_) | :lapsed(_) => []
  }
}
