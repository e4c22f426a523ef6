// Some records were kept in centimeters or inches, and only later written as millimeters.
import ./steps { Step }

// The rule: where the readings for a year on each side of a step are all whole centimeters, or
// whole inches to the nearest millimeter, the step is at least one and a half of that unit.
pub spec fn outgrows_rounding(levels: [Int?], step: Step) -> Bool {
  (from, to) = (max(0, step.earliest - 12), min(levels.size, step.month + 12))
  is_in_centimeters = every month in from..to {
    if levels[month] is some(level) { level % 10 == 0 }
  }

  is_in_inches = every month in from..to {
    if levels[month] is some(level) {
      any inches: Int { (10 * level - 254 * inches).abs() <= 5 }
    }
  }

  (not is_in_centimeters or step.millimeters.abs() >= 15)
    and (not is_in_inches or 10 * step.millimeters.abs() >= 381)
}
