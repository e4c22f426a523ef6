// Some records were kept in centimeters or inches, and only later written as millimeters.
import ./series { readings }
import ./steps { Step }

table Unit   | tenths: Int {
  inch       | 254
  centimeter | 100
  millimeter | 10
}

// Whether a level is a whole number of this unit, to the nearest millimeter.
fn Unit.fits(self, level: Int) -> Bool {
  match self {
    :inch => (10 * level + 5).floor_mod(254) <= 10
    :centimeter => level % 10 == 0
    :millimeter => true
  }
}

// The coarsest unit that fits all of the levels.
fn unit_of(levels: [Int]) -> Unit {
  if levels.all(level => Unit.inch.fits(level)) { return :inch }
  if levels.all(level => Unit.centimeter.fits(level)) { :centimeter } else { :millimeter }
}

// Rounding to inches and then to millimeters moves a level by up to 13 mm, either way.
pub const widest_rounding = 26

// Whether one record could be another rounded, from any zero, given how wide a range their
// difference has. Two quiet gauges in the same unit can stay as close, so they don't count.
pub fn is_rounded_from(ours: [Int?], theirs: [Int?], width: Int) -> Bool {
  [Unit.centimeter, Unit.inch].any(
    unit => width <= unit.tenths.ceil_div(10)
      and unit.spaces(shared_with(ours, theirs))
      and not unit.spaces(shared_with(theirs, ours))
  )
}

fn shared_with(ours: [Int?], theirs: [Int?]) -> List<Int> {
  readings(List.filled_by(ours.size, month => if theirs[month] is none {
    none
  } else {
    ours[month]
  }))
}

// Whether levels are whole units apart, but for the 0.4 mm by which an inch's may each be out.
fn Unit.spaces(self, levels: [Int]) -> Bool {
  levels.all(level => (10 * (level - levels[0]) + 8).floor_mod(@tenths) <= 16)
}

// The most millimeters that a record was rounded to, for two years of readings running.
pub fn grain_of(levels: [Int?]) -> Int {
  units = readings(levels).chunks(24).filter(run => run.size == 24).map(run => unit_of(run))
  units.map(unit => unit.tenths / 10).max() else 1
}

// `levels` are as they were loaded, since a correction would hide their rounding.
pub fn exceeds_rounding(levels: [Int?], step: Step) -> Bool {
  claim if result { outgrows_rounding(levels, step) }

  nearby = levels[max(0, step.earliest - 12)..min(levels.size, step.month + 12)]
  20 * step.millimeters.abs() >= 3 * unit_of(readings(nearby)).tenths
}

// The rule: where the readings for a year on each side of a step are all whole centimeters, or
// whole inches to the nearest millimeter, the step is at least one and a half of that unit.
pub spec fn outgrows_rounding(levels: [Int?], step: Step) -> Bool {
  (from, to) = (max(0, step.earliest - 12), min(levels.size, step.month + 12))
  is_in_centimeters = every month in from..to {
    if levels[month] is some(level) { level % 10 == 0 }
  }

  is_in_inches = every month in from..to {
    if levels[month] is some(level) {
      any inches: Int { (10 * level - 254 * inches).abs() <= 5 }
    }
  }

  (not is_in_centimeters or step.millimeters.abs() >= 15)
    and (not is_in_inches or 10 * step.millimeters.abs() >= 381)
}
