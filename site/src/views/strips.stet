// The charts that share the time axis: one station's record, and a strip for each pair.
import icons { Icon }
import ../rules/pairs { Pair }
import ../state/selection
import ../state/study
import ../state/timeline
import ./plot { Extent, gaps_path, line_path }
import ./wording { month_label, signed_mm }

pub view RecordStrip() {
  live name = "{study.network.name(selection.station)}"
  live original = study.network.stations[selection.station].levels
  live corrected = study.results.levels[selection.station]
  live extent = Extent.around(@original + @corrected)

  <figure class="strip record">
    <figcaption><b>{@name}</b><span class="muted">"monthly level, mm"</span></figcaption>
    <div class="plot">
      for level in @extent.rules() {
        <span class="rule" style.top="{100.0 * F64(@extent.high - level) / F64(@extent.height())}%">
          "{level}"
        </span>
      }
      <Lines series={@corrected} original={@original} extent={@extent} label="Levels at {@name}"/>
      <NotePins/>
    </div>
  </figure>
}

view NotePins() {
  for at, note in study.network.notes key at {
    position = F64(note.month) + 0.5
    if note.station != selection.station or not timeline.visible.shows(position) { continue }
    words = "{month_label(study.network, note.month)}: {note.text}"
    <span
      class="pin"
      role="img"
      tabindex="0"
      aria-label={words}
      data-tip={words}
      style.left="{timeline.visible.percent(position)}%"
    >
      <Icon name={icons.wrench}/>
    </span>
  }
}

// Every strip is `height` millimeters tall, so that a step looks the same size in each.
pub view PairStrip(pair: Pair, height: Int) {
  live title = "{study.network.name(pair.first)} − {study.network.name(pair.second)}"
  live extent = Extent.around(pair.difference).with_height(height)

  <figure class="strip pair">
    <figcaption>
      <b>{@title}</b>
      if study.network.kilometers_between(pair.first, pair.second) is some(distance) {
        <span class="muted">"{distance.to_fixed(0)} km"</span>
      }
    </figcaption>
    <div class="plot">
      <Lines series={pair.difference} original={pair.difference} extent={@extent} label={@title}/>
      for step in pair.steps key step.month {
        <span class="step" style.left="{timeline.visible.percent(F64(step.month))}%">
          {signed_mm(step.millimeters)}
        </span>
      }
    </div>
  </figure>
}

// A series, over the original that it was corrected from.
view Lines(series: [Int?], original: [Int?], extent: Extent, label: Str, children: view()) {
  <svg
    role="img"
    aria-label={label}
    preserveAspectRatio="none"
    viewBox="{timeline.visible.left} {-extent.high} {timeline.visible.width} {extent.height()}"
  >
    <path class="gaps" d={gaps_path(series, extent)}/>
    if original != series { <path class="original" d={line_path(original)}/> }
    <path class="line" d={line_path(series)}/>
    children()
  </svg>
}
