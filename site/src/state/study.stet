// The network that's being studied and the analyst's decisions, which are saved in the browser, and
// what follows from them.
import storage
import ../rules/analysis { analyze }
import ../rules/corrections { Amount }
import ../rules/dismissals { Dismissal, Subject }
import ../rules/listing { list_findings }
import ../rules/network { Network }
import ../rules/sample { sample_network }
import ../rules/spans { Span }
import ../rules/work { Work }

live store = storage.slot("study", first_visit())

pub fn first_visit() -> Work { Work() }

pub live sample = sample_network()
pub live is_sample = @store.value.loaded is none
pub live network = @store.value.network(@sample)
pub live ledger = @store.value.ledger
pub live spans = @store.value.spans
pub live dismissals = @store.value.dismissals

pub live results = analyze(@network, @ledger, @spans)
pub live findings = list_findings(@results, @ledger, spans: @spans, dismissals: @dismissals)

// Returns the new correction's id.
pub fn accept(station: Size, month: Size, millimeters: Amount) -> Int {
  @store.change(work => work.accept(station, month, millimeters))
}

// Returns the new correction's id.
pub fn correct(station: Size, month: Int, millimeters: Amount, reason: Str) -> Int {
  built_in = @sample
  @store.change(work => work.correct(built_in, station, month, millimeters, reason))
}

pub fn revise(id: Int, month: Int, millimeters: Amount, reason: Str) {
  built_in = @sample
  @store.change(work => work.revise(built_in, id, month, millimeters, reason))
}

pub fn remove(id: Int) { @store.change(work => work.remove(id)) }

pub fn set_aside(station: Size, first: Int, last: Int, reason: Str) -> Span {
  built_in = @sample
  @store.change(work => work.set_aside(built_in, station, first, last, reason))
}

pub fn remove_span(id: Int) { @store.change(work => work.remove_span(id)) }

pub fn dismiss(subject: Subject, reason: Str) -> Dismissal {
  @store.change(work => work.dismiss(subject, reason))
}

pub fn remove_dismissal(id: Int) { @store.change(work => work.remove_dismissal(id)) }

pub fn load(next: Network) {
  built_in = @sample
  @store.change(work => work.load(next, built_in))
}
