// The analyst's work, as it's kept in the browser. Only this file can change its parts.
import json { Json }
import ./corrections { Amount, Basis, Correction, Ledger }
import ./dismissals { Dismissal, Subject }
import ./forms { Refusal, check_reason, check_span, check_start, divides_readings, holds_reading }
import ./missing_codes { without_ambiguous_codes }
import ./network { Network, Station }
import ./spans { Span }

// `loaded` is none for the sample. The ledger numbers its own corrections, and `next_id` is for the
// other decisions.
pub type Work {
  pub readonly loaded: Network? = none,
  pub readonly ledger: Ledger,
  pub readonly spans: List<Span> = [],
  pub readonly dismissals: List<Dismissal> = [],
  next_id: Int = 1,
}
  // Nothing but loading ever touches the levels that were loaded.
  claim every method except [load] { identical(@loaded, old @loaded) }
  // A decision of one kind leaves those of the others alone.
  claim every method except [load, accept, correct, revise, remove] {
    identical(@ledger, old @ledger)
  }
  claim every method except [load, set_aside, remove_span] { identical(@spans, old @spans) }
  claim every method except [load, dismiss, remove_dismissal] {
    identical(@dismissals, old @dismissals)
  }
  claim every span in @spans { span.id < @next_id }
  claim every dismissal in @dismissals { dismissal.id < @next_id }

pub Work is Json

pub fn Work.new() -> Work { Work { ledger: Ledger() } }

// Work that an older page saved may still have 0, −99 or 32767 for a missing month.
pub fn Work.network(self, sample: Network) -> Network {
  saved = @loaded else return sample
  stations = saved.stations.map(it => Station { ..it, levels: without_ambiguous_codes(it.levels) })
  Network { ..saved, stations }
}

// Returns the new correction's id.
pub fn Work.accept(edit self, station: Size, month: Size, millimeters: Amount) -> Int {
  claim @ledger.entries
    == old @ledger.entries + [Correction { id: result, station, month, millimeters }]

  @ledger.accept(station, month, millimeters)
}

// Adds a correction by hand, and returns its id.
pub fn Work.correct(
  edit self,
  sample: Network,
  station: Size,
  month: Int,
  millimeters: Amount,
  reason: Str,
) -> Int {
  spec levels = (old self).network(sample).stations[station].levels
  claim succeeds == (divides_readings(levels, month) and not reason.is_blank())
  claim if fails {
    identical(self, old self)
  } else {
    @ledger.entries
      == old @ledger.entries
        + [Correction { id: result, station, month, millimeters, basis: :hand, reason }]
  }

  check_start(@network(sample).stations[station].levels, month)
  check_reason(reason)
  @ledger.accept(station, month, millimeters, basis: :hand, reason: reason)
}

// Edits a correction. Neighbors only agreed on a blame's own month, so any other is by hand.
pub fn Work.revise(
  edit self,
  sample: Network,
  id: Int,
  month: Int,
  millimeters: Amount,
  reason: Str,
) {
  spec stations = (old self).network(sample).stations
  claim succeeds == any it in old @ledger.entries {
    it.id == id
      and divides_readings(stations[it.station].levels, month)
      and ((it.basis == :blame and it.month == month) or not reason.is_blank())
  }

  claim if fails { identical(self, old self) }
  claim @ledger.entries.size == old @ledger.entries.size
  claim every at, was in old @ledger.entries {
    now = @ledger.entries[at]
    if succeeds and was.id == id {
      (now.id, now.station, now.millimeters) == (id, was.station, millimeters)
        and now.month == month
        and now.reason == reason
        and (now.basis == :blame) == (was.basis == :blame and was.month == month)
    } else {
      now == was
    }
  }

  current = @ledger.entries.first_where(it => it.id == id) else fail Refusal.gone
  check_start(@network(sample).stations[current.station].levels, month)
  if current.basis == :hand { check_reason(reason) }
  if month != current.month and reason.is_blank() { fail Refusal.moved_blame }
  basis = if month == current.month { current.basis } else { Basis.hand }
  @ledger.revise(Correction { id, station: current.station, month, millimeters, basis, reason })
}

pub fn Work.remove(edit self, id: Int) {
  claim @ledger.entries == (old @ledger.entries).filter(entry => entry.id != id)

  @ledger.remove(id)
}

// Returns the new span.
pub fn Work.set_aside(
  edit self,
  sample: Network,
  station: Size,
  first: Int,
  last: Int,
  reason: Str,
) -> Span {
  spec levels = (old self).network(sample).stations[station].levels
  claim succeeds == (holds_reading(levels, first, last) and not reason.is_blank())
  claim if fails {
    identical(self, old self)
  } else {
    @spans == old @spans + [result]
      and result == Span { id: result.id, station, first, last, reason }
      and every other in old @spans { other.id != result.id }
  }

  check_span(@network(sample).stations[station].levels, first, last)
  check_reason(reason)
  span = Span { id: @next_id, station, first, last, reason }
  @next_id += 1
  @spans.push(span)
  span
}

pub fn Work.remove_span(edit self, id: Int) {
  claim @spans == (old @spans).filter(span => span.id != id)

  @spans = @spans.filter(span => span.id != id)
}

// Returns the new dismissal.
pub fn Work.dismiss(edit self, subject: Subject, reason: Str) -> Dismissal {
  claim fails == reason.is_blank()
  claim if fails {
    identical(self, old self)
  } else {
    @dismissals == old @dismissals + [result]
      and result == Dismissal { id: result.id, subject, reason }
      and every other in old @dismissals { other.id != result.id }
  }

  check_reason(reason)
  dismissal = Dismissal { id: @next_id, subject, reason }
  @next_id += 1
  @dismissals.push(dismissal)
  dismissal
}

pub fn Work.remove_dismissal(edit self, id: Int) {
  claim @dismissals == (old @dismissals).filter(dismissal => dismissal.id != id)

  @dismissals = @dismissals.filter(dismissal => dismissal.id != id)
}

// Decisions belong to the levels that they were made for, so new notes or positions keep them.
pub fn Work.load(edit self, next: Network, sample: Network) {
  claim if @loaded is some(network) { identical(network, next) } else { next == sample }
  claim if has_readings_of(next, (old self).network(sample)) {
    @ledger.entries == old @ledger.entries
      and @spans == old @spans
      and @dismissals == old @dismissals
  } else {
    @ledger.entries.is_empty() and @spans.is_empty() and @dismissals.is_empty()
  }

  if not have_same_levels(next, @network(sample)) {
    @ledger = Ledger()
    @spans = []
    @dismissals = []
  }

  @loaded = if next == sample { none } else { next }
}

spec fn has_readings_of(next: Network, current: Network) -> Bool {
  next.start == current.start
    and next.stations.size == current.stations.size
    and every at, station in next.stations { station.levels == current.stations[at].levels }
}

fn have_same_levels(one: Network, other: Network) -> Bool {
  one.start == other.start
    and one.stations.map(it => it.levels) == other.stations.map(it => it.levels)
}
