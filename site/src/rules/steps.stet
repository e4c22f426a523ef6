// A sudden change of level, and how two of them compare.

// Noise can move the date of one shift by this many months from pair to pair.
const month_tolerance = 6

// `month` has the first reading at the new level. If the months before it are missing or
// unsettled, the shift may have come as soon as `earliest`.
pub data Step { earliest: Size, month: Size, millimeters: Int }

pub fn Step.reversed(self) -> Step { Step { ..self, millimeters: -@millimeters } }

// How far a month is from those in which a step may have come.
pub fn months_outside(step: Step, month: Int) -> Int {
  max(0, max(step.earliest - month, month - step.month))
}

pub fn have_one_date(one: Step, other: Step) -> Bool {
  one.earliest == other.earliest and one.month == other.month
}

// Whether two steps may have come at about the same time.
pub fn coincide(one: Step, other: Step) -> Bool {
  one.earliest <= other.month + month_tolerance and other.earliest <= one.month + month_tolerance
}

// Two steps agree if they come at about the same time, go the same way, and neither is more than
// twice the other.
pub fn agree(one: Step, other: Step) -> Bool {
  claim if result {
    one.earliest <= other.month + 6 and other.earliest <= one.month + 6
  }

  claim if result { (one.millimeters > 0) == (other.millimeters > 0) }

  (a, b) = (one.millimeters, other.millimeters)
  coincide(one, other) and (a > 0) == (b > 0) and a.abs() <= 2 * b.abs() and b.abs() <= 2 * a.abs()
}
