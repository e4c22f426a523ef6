// The two cursors, which lie over all of the charts.
import ../state/study
import ../state/timeline { Cursor }
import ./wording { month_label }

// The charts follow the pointer once they hear `on.grab`. The keys are handled here.
pub view CursorLine(cursor: Cursor, on.grab) {
  live month = if cursor == :first { timeline.cursors.low } else { timeline.cursors.high }
  live position = F64(@month) + 0.5
  live percent = timeline.visible.percent(@position).clamp(0.0, 100.0)

  fn press(event: KeyEvent) {
    months = months_for(event.key) else return
    event.prevent_default()
    event.stop_propagation()
    timeline.place(cursor, @month + months)
  }

  <div
    class="shade {cursor.name}"
    style.width="{if cursor == :first { @percent } else { 100.0 - @percent }}%"
  ></div>

  // One that's out of view waits at the edge, from where it can be pulled in.
  <div
    class="cursor {cursor.name}"
    class.parked={not timeline.visible.shows(@position)}
    style.left="{@percent}%"
    role="slider"
    tabindex="0"
    aria-label={if cursor == :first { "First cursor" } else { "Last cursor" }}
    aria-valuemin="0"
    aria-valuemax={timeline.last_month}
    aria-valuenow={@month}
    aria-valuetext={month_label(study.network, @month)}
    on.pointerdown={if event.button == 0 { on.grab() }}
    on.keydown={press(event)}
  >
    <b>{month_label(study.network, @month)}</b>
  </div>
}

table months_for(key: Str) -> Int? {
  "ArrowLeft"  => -1
  "ArrowRight" => 1
  "PageDown"   => -12
  "PageUp"     => 12
  else         => none
}
