// Writes the analyst's decisions as CSV.
import csv
import ./corrections { Correction }
import ./network { Network }

pub fn write_corrections(network: Network, corrections: [Correction]) -> Text {
  var out = csv.Writer.for_people(',')
  out.write_row(["station", "from", "millimeters_added", "basis", "reason"])
  for entry in corrections {
    out.write_row([
      "{network.name(entry.station)}",
      "{network.date(entry.month)}",
      "{entry.millimeters}",
      "{entry.basis.name}",
      entry.reason,
    ])
  }

  out.take_text()
}
