// Writes the analyst's decisions as CSV.
import csv
import ./corrections { Correction }
import ./dismissals { Dismissal }
import ./network { Network }
import ./spans { Span }

pub fn write_corrections(network: Network, corrections: [Correction]) -> Text {
  var out = csv.Writer.for_people(',')
  out.write_row(["station", "from", "millimeters_added", "basis", "reason"])
  for entry in corrections {
    out.write_row([
      "{network.name(entry.station)}",
      "{network.date(entry.month)}",
      "{entry.millimeters}",
      "{entry.basis.name}",
      entry.reason,
    ])
  }

  out.take_text()
}

data OtherDecision {
  decision: Text,
  station: Size,
  other: Size?,
  from: Size,
  to: Size,
  reason: Text,
}

pub fn write_other_decisions(network: Network, spans: [Span], dismissals: [Dismissal]) -> Text {
  set_aside = spans.map(it => OtherDecision {
    decision: "set aside",
    station: it.station,
    other: none,
    from: it.first,
    to: it.last,
    reason: it.reason,
  })

  dismissed = dismissals.map(it => OtherDecision {
    decision: "dismissed",
    station: it.subject.station,
    other: it.subject.other_station(),
    from: it.subject.step.earliest,
    to: it.subject.step.month,
    reason: it.reason,
  })

  var out = csv.Writer.for_people(',')
  out.write_row(["decision", "station", "other_station", "from", "to", "reason"])
  for row in (set_aside + dismissed).sorted_by(it => (it.from, it.to, it.station)) {
    out.write_row([
      row.decision,
      "{network.name(row.station)}",
      row.other.map(other => "{network.name(other)}") else "",
      "{network.date(row.from)}",
      "{network.date(row.to)}",
      row.reason,
    ])
  }

  out.take_text()
}
