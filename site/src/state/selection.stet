// What the analyst is looking at.
import ../rules/blame { Blame }
import ../rules/corrections { Amount, Correction }
import ../rules/dismissals { Dismissal }
import ../rules/findings { Finding }
import ../rules/forms { Refusal }
import ../rules/pairs { Pair }
import ../rules/spans { Span }
import ../rules/steps { coincide }
import ./study

type Choice = largest_step | finding(Finding) | station(Size)

var choice = Choice.largest_step
pub var shows_all_pairs = false

pub live finding: Finding? = match @choice {
  :largest_step => study.findings.max_by(
    it => (it is :blamed(_), it is not :dismissed(_, _) | :lapsed(_), it.step().millimeters.abs())
  )
  :finding(chosen) => what_became_of(chosen, study.findings)
  :station(_) => none
}

// Another tab may have loaded a smaller network since the choice was made.
pub live station: Int = min(study.network.stations.size - 1, match @choice {
  :largest_step => @finding?.station() else 0
  :finding(chosen) => chosen.station()
  :station(chosen) => chosen
})

// The chosen station comes first in each of its pairs, so that its steps all point the same way.
pub live shown_pairs: List<Pair> = study.results.survey.pairs
  .filter(pair => @shows_all_pairs or pair.has(@station))
  .map(pair => pair.seen_from(@station))

// Every correction changes the findings, so the choice follows a step by its station and its date.
fn what_became_of(chosen: Finding, findings: [Finding]) -> Finding? {
  if findings.has(chosen) { return chosen }
  findings
    .filter(it => it.suspects(chosen.station()) and coincide(it.step(), chosen.step()))
    .min_by(it => it.station() != chosen.station())
}

pub fn start_over() { @choice = :largest_step }

pub fn choose_finding(finding: Finding) { @choice = :finding(finding) }

pub fn choose_station(station: Size) { @choice = :station(station) }

pub fn show_all_pairs(shows_all: Bool) { @shows_all_pairs = shows_all }

// A blame that's already been corrected is gone from the list, so it can't be corrected twice.
pub fn accept(blame: Blame, millimeters: Amount) {
  if not study.findings.has(:blamed(blame)) { return }
  choose_correction(study.accept(blame.station, blame.step.month, millimeters))
}

pub fn correct(station: Size, month: Int, millimeters: Amount, reason: Str) {
  choose_correction(study.correct(station, month, millimeters, reason))
}

pub fn revise(id: Int, month: Int, millimeters: Amount, reason: Str) {
  study.revise(id, month, millimeters, reason)
  choose_correction(id)
}

fn choose_correction(id: Int) {
  if study.ledger.entries.first_where(it => it.id == id) is some(correction) {
    @choice = :finding(:corrected(correction))
  }
}

pub fn remove(correction: Correction) {
  @choice = :finding(:corrected(correction))
  study.remove(correction.id)
}

pub fn set_aside(station: Size, first: Int, last: Int, reason: Str) {
  @choice = :finding(:set_aside(study.set_aside(station, first, last, reason)))
}

pub fn remove_span(span: Span) {
  @choice = :finding(:set_aside(span))
  study.remove_span(span.id)
}

pub fn dismiss(entry: Finding, reason: Str) {
  if not study.findings.has(entry) { fail Refusal.gone }
  subject = entry.subject() else panic("only a step has a button to dismiss it")
  @choice = :finding(:dismissed(study.dismiss(subject, reason), entry))
}

// `next` is the entry that's chosen afterward.
pub fn remove_dismissal(dismissal: Dismissal, next: Finding) {
  @choice = :finding(next)
  study.remove_dismissal(dismissal.id)
}
