// The stack of charts, and their controls.
import ../state/selection
import ../state/study
import ../state/timeline
import ./plot { year_ticks }
import ./strips { PairStrip, RecordStrip, pair_extent }

live strip_height = selection.shown_pairs.map(pair => pair_extent(pair).height()).max() else 0

pub view Charts() {
  <section class="charts panel" aria-label="Charts">
    <Toolbar/>
    <div class="timeline">
      <YearAxis/>
      <RecordStrip/>
      for pair in selection.shown_pairs key "{pair.first} {pair.second}" {
        <PairStrip pair={pair} height={@strip_height}/>
      }
    </div>
    if selection.shown_pairs.is_empty() {
      <p class="empty">
        "There's nothing to compare. Stations have to share two years of readings."
      </p>
    }
  </section>
}

view Toolbar() {
  <div class="toolbar">
    <div class="segmented" role="group" aria-label="Pairs to show">
      <button
        aria-pressed={not selection.shows_all_pairs}
        on.click={selection.show_all_pairs(false)}
      >
        "Its neighbors"
      </button>
      <button aria-pressed={selection.shows_all_pairs} on.click={selection.show_all_pairs(true)}>
        "All pairs"
      </button>
    </div>
  </div>
}

view YearAxis() {
  <div class="axis" aria-hidden="true">
    for tick in year_ticks(study.network.start, timeline.visible) {
      <span style.left="{tick.percent}%">"{tick.year}"</span>
    }
  </div>
}
