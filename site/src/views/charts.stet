// The stack of charts, and their controls.
import icons { Icon }
import extra/gestures
import ../state/selection
import ../state/study
import ../state/timeline { Cursor }
import ./cursors { CursorLine }
import ./plot { year_ticks }
import ./strips { PairStrip, RecordStrip, pair_extent }

live strip_height = selection.shown_pairs.map(pair => pair_extent(pair).height()).max() else 0

pub view Charts() {
  <section class="charts panel" aria-label="Charts">
    <Toolbar/>
    <Timeline/>
    if selection.shown_pairs.is_empty() {
      <p class="empty">
        "There's nothing to compare. Stations have to share two years of readings."
      </p>
    }
  </section>
}

view Timeline() {
  var pointers = gestures.Pointers.new()
  var held: Cursor? = none

  fn drag(event: PointerEvent) {
    motion = @pointers.move(event) else return
    if @held is some(cursor) and motion.pointer_count == 1 {
      timeline.place(cursor, timeline.visible.month_at(event.x / event.width))
    } else {
      follow(motion, event.width)
    }
  }

  <div
    class="timeline"
    role="group"
    aria-label="Timeline"
    tabindex="0"
    on.pointerdown={if event.button == 0 { @pointers.press(event) }}
    on.pointermove={drag(event)}
    on.pointerup={
      @pointers.lift(event)
      @held = none
    }
    on.pointercancel={
      @pointers.cancel(event)
      @held = none
    }
    on.wheel={turn_wheel(event)}
    on.keydown={press_key(event)}
  >
    <YearAxis/>
    <RecordStrip/>
    for pair in selection.shown_pairs key "{pair.first} {pair.second}" {
      <PairStrip pair={pair} height={@strip_height}/>
    }
    for cursor in Cursor.all { <CursorLine cursor={cursor} on.grab={@held = cursor}/> }
  </div>
}

fn follow(motion: gestures.Motion, width: F64) {
  timeline.move(motion.dx / width, scale: motion.scale, across: motion.x / width)
}

// A plain turn of the wheel is left to scroll the page.
fn turn_wheel(event: PointerEvent) {
  if not (event.ctrl or event.meta or event.dx.abs() > event.dy.abs()) { return }
  event.prevent_default()
  follow(gestures.wheel(event), event.width)
}

fn press_key(event: KeyEvent) {
  motion = gestures.key(event, 100.0, 100.0) else return
  if motion.dy != 0.0 { return }
  event.prevent_default()
  if motion.scale == 1.0 { follow(motion, 100.0) } else { timeline.zoom(motion.scale) }
}

view Toolbar() {
  <div class="toolbar">
    <div class="segmented" role="group" aria-label="Pairs to show">
      <button
        aria-pressed={not selection.shows_all_pairs}
        on.click={selection.show_all_pairs(false)}
      >
        "Its neighbors"
      </button>
      <button aria-pressed={selection.shows_all_pairs} on.click={selection.show_all_pairs(true)}>
        "All pairs"
      </button>
    </div>
    <small class="muted hint">"Zoom in, then drag to pan. The flags are the cursors."</small>
    <button
      class="ghost icon"
      aria-label="Zoom in"
      data-tip="Zoom in"
      on.click={timeline.zoom(2.0)}
    >
      <Icon name={icons.zoom_in}/>
    </button>
    <button
      class="ghost icon"
      aria-label="Zoom out"
      data-tip="Zoom out"
      on.click={timeline.zoom(0.5)}
    >
      <Icon name={icons.zoom_out}/>
    </button>
    <button class="ghost" on.click={timeline.show_everything()}>"All years"</button>
  </div>
}

view YearAxis() {
  <div class="axis" aria-hidden="true">
    for tick in year_ticks(study.network.start, timeline.visible) {
      <span style.left="{tick.percent}%">"{tick.year}"</span>
    }
  </div>
}
