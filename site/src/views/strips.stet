// The charts that share the time axis: one station's record, and a strip for each pair.
import icons { Icon }
import ../rules/network { Note }
import ../rules/pairs { Pair }
import ../rules/series { difference }
import ../rules/trend { Trend }
import ../state/selection
import ../state/study
import ../state/timeline
import ../state/trends
import ./plot { Extent, gaps_path, line_path, pin_rows }
import ./wording { month_label, signed_mm, tone }

// The height of a row of note pins.
const pin_rem = 1.5

pub view RecordStrip() {
  live name = "{study.network.name(selection.station)}"
  live original = study.network.stations[selection.station].levels
  live corrected = study.results.levels[selection.station]
  live extent = Extent.around(@original + @corrected)
  live notes = study.network.notes
    .filter(note => note.station == selection.station and 0 <= note.month < study.network.months)
    .sorted_by(note => note.month)
  live rows = pin_rows(@notes.map(note => note.month), timeline.visible)

  <figure class="strip record">
    <figcaption><b>{@name}</b><span class="muted">"monthly level, mm"</span></figcaption>
    <div class="plot" style.min-height="{pin_rem * F64((@rows.max() else 0) + 1)}rem">
      <Scale extent={@extent} levels={@extent.rules()}/>
      <Lines series={@corrected} original={@original} extent={@extent} label="Levels at {@name}">
        if trends.chosen.before is some(trend) {
          <path class="trend before" d={trend_path(trend)}/>
        }
        if trends.chosen.after is some(trend) and @corrected != @original {
          <path class="trend corrected" d={trend_path(trend)}/>
        }
      </Lines>
      <NotePins notes={@notes} rows={@rows}/>
    </div>
  </figure>
}

view Scale(extent: Extent, levels: [Int]) {
  for level in levels {
    <span class="rule" style.top="{100.0 * F64(extent.high - level) / F64(extent.height())}%">
      "{level}"
    </span>
  }
}

fn trend_path(trend: Trend) -> Text {
  ends = [timeline.cursors.low, timeline.cursors.high]
  "M" + ends.map(month => "{month}.5 {(-trend.level_at(month)).to_fixed(1)}").join("L")
}

view NotePins(notes: [Note], rows: [Int]) {
  for at, note in notes key at {
    position = F64(note.month) + 0.5
    if not timeline.visible.shows(position) { continue }
    words = "{month_label(study.network, note.month)}: {note.text}"
    <span
      class="pin"
      role="img"
      tabindex="0"
      aria-label={words}
      data-tip={words}
      style.left="{timeline.visible.percent(position)}%"
      style.margin-bottom="{pin_rem * F64(rows[at])}rem"
    >
      <Icon name={icons.wrench}/>
    </span>
  }
}

// Every strip is `height` millimeters tall, so that a step looks the same size in each.
pub view PairStrip(pair: Pair, height: Int) {
  live title = "{study.network.name(pair.first)} − {study.network.name(pair.second)}"
  live extent = pair_extent(pair).with_height(height)

  <figure class="strip pair">
    <figcaption>
      <b>{@title}</b>
      <span class="muted">"difference, mm"</span>
      if study.network.kilometers_between(pair.first, pair.second) is some(distance) {
        <span class="muted distance">"{distance.to_fixed(0)} km"</span>
      }
    </figcaption>
    <div class="plot">
      <Scale extent={@extent} levels={@extent.few_rules()}/>
      <Lines
        series={pair.difference}
        original={original_difference(pair)}
        extent={@extent}
        label={@title}
      />
      <StepMarks pair={pair}/>
    </div>
  </figure>
}

// It's without the corrections, but a month that's set aside is in no pair.
fn original_difference(pair: Pair) -> List<Int?> {
  kept = study.results.survey.ties.stations
  difference(kept[pair.first].levels, kept[pair.second].levels)
}

// It takes in the original too, so that a correction is seen to move the line and not the scale.
pub fn pair_extent(pair: Pair) -> Extent {
  Extent.around(pair.difference + original_difference(pair))
}

view StepMarks(pair: Pair) {
  live seen = study.findings.filter(finding => not finding.steps_in(pair).is_empty())

  for at, finding in @seen key at {
    for step in finding.steps_in(pair) key step.month {
      if not timeline.visible.shows(F64(step.month)) { continue }
      <span
        class="step {tone(finding)}"
        class.chosen={selection.finding == finding}
        class.falls={step.millimeters < 0}
        style.left="{timeline.visible.percent(F64(step.month))}%"
      >
        <b>{signed_mm(step.millimeters)}</b>
      </span>
    }
  }
}

// A series, over the original that it was corrected from.
view Lines(series: [Int?], original: [Int?], extent: Extent, label: Str, children: view()) {
  <svg
    role="img"
    aria-label={label}
    preserveAspectRatio="none"
    viewBox="{timeline.visible.left} {-extent.high} {timeline.visible.width} {extent.height()}"
  >
    <path class="gaps" d={gaps_path(series, extent)}/>
    if original != series { <path class="original" d={line_path(original)}/> }
    <path class="line" d={line_path(series)}/>
    children()
  </svg>
}
