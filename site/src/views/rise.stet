// The rise per decade between the cursors, at the chosen station and across the network.
import fields
import extra/data_table
import ../rules/series { count_readings }
import ../state/selection
import ../state/study
import ../state/timeline
import ../state/trends
import ./wording { month_label, rate_label }

pub view RiseSummary() {
  live cursors = timeline.cursors
  live readings =
    count_readings(study.results.levels[selection.station][@cursors.low..@cursors.high + 1])
  live loaded = study.network.stations[selection.station].levels
  live set_aside = count_readings(@loaded[@cursors.low..@cursors.high + 1]) - @readings
  live corrections = study.ledger.entries.count(entry => entry.station == selection.station)

  <section class="panel rise" aria-label="Rise per decade">
    <div>
      <h2>"Rise per decade at {study.network.name(selection.station)}"</h2>
      <p class="muted">
        "{month_label(study.network, @cursors.low)} to "
        "{month_label(study.network, @cursors.high)} · "
        {@readings.with_noun("reading", "readings")}
        if trends.chosen.after is none { ", too few for a trend" }
        if @set_aside > 0 { " · {@set_aside} set aside" }
      </p>
    </div>
    <dl>
      <div><dt>"Before"</dt><dd>{rate_label(trends.chosen.before?.per_decade)}</dd></div>
      <div class="after" class.corrected={@corrections + @set_aside > 0}>
        <dt>"After {@corrections.with_noun("correction", "corrections")}"</dt>
        <dd>{rate_label(trends.chosen.after?.per_decade)}</dd>
      </div>
    </dl>
  </section>
}

pub data StationRise {
  station: Int,
  name: Text,
  is_steady: Bool,
  corrections: Int,
  before: F64?,
  after: F64?,
}

pub StationRise is fields.Fields

live rows = List.filled_by(study.network.stations.size, station => StationRise {
  station,
  name: study.network.name(station),
  is_steady: study.network.stations[station].is_steady,
  corrections: study.ledger.entries.count(entry => entry.station == station),
  before: trends.all[station].before?.per_decade,
  after: trends.all[station].after?.per_decade,
})

pub view RiseTable() {
  live columns = [
    data_table.column("name", "Station"),
    data_table.column("corrections", "Corrections"),
    data_table.column("before", "Before"),
    data_table.column("after", "After"),
  ]
  live table = data_table.table(@rows, row => "{row.station}", @columns)

  <section class="panel stack stations">
    <h2>"Rise per decade between the cursors, at every station"</h2>
    <data_table.Table table={@table} label="Stations">
      view cell(row, field) {
        match field {
          "name" => {
            <button
              class="link"
              aria-label="Show {row.name}"
              on.click={selection.choose_station(row.station)}
            >
              {row.name}
            </button>
            if row.is_steady { " " <span class="badge">"steady"</span> }
          }
          "before" => "{rate_label(row.before)}"
          "after" => "{rate_label(row.after)}"
          else => "{@table.cell_text(row, field)}"
        }
      }
    </data_table.Table>
    if @table.page_count > 1 { <data_table.Footer table={@table}/> }
  </section>
}
