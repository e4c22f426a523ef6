// Where the charts are looking, and where the two cursors stand.
import ../rules/viewport { Viewport }
import ./selection
import ./study

// The first and last months between the cursors.
pub data Range { low: Int, high: Int } where low <= high

// Each is none, which stands for the whole record, until it is moved.
var viewport: Viewport? = none
var placed: Range? = none

pub live last_month = study.network.months - 1
pub live visible = @viewport else Viewport.whole(study.network.months)

pub live cursors = if @placed is some(range) and range.high <= @last_month {
  range
} else {
  Range { low: 0, high: @last_month }
}

task start_over_for_new_dates {
  restart on study.network.start, study.network.months

  @viewport = none
  @placed = none
}

task reveal_chosen_step {
  restart on selection.finding

  if selection.finding is some(finding) and @viewport is some(shown) {
    @viewport = shown.revealing(finding.month())
  }
}

pub fn move(shift: F64, scale: F64 = 1.0, across: F64 = 0.5) {
  @viewport = @visible.moved(shift, scale: scale, across: across)
}

// Zooms about the middle, but keeps the chosen step in view if it was.
pub fn zoom(scale: F64) {
  zoomed = @visible.moved(0.0, scale: scale)
  @viewport = match selection.finding?.month() {
    some(month) if @visible.shows(F64(month)) => zoomed.revealing(month)
    else => zoomed
  }
}

pub fn show_everything() { @viewport = none }

pub type Cursor = first | last

// A cursor stops when it meets the other.
pub fn place(cursor: Cursor, month: Int) {
  @placed = match cursor {
    :first => Range { ..@cursors, low: month.clamp(0, @cursors.high) }
    :last => Range { ..@cursors, high: month.clamp(@cursors.low, @last_month) }
  }
}
