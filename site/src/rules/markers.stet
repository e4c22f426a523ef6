// Tells the numbers that stand for a missing month from real levels.
import ./series { readings }

// The numbers that archives write in place of a missing month.
const markers = [-99999, -32768, -32767, -9999, -999, 9999, 99999]

// These are written for a missing month too, but a gauge may well read 0 for months running.
const stand_ins = [0, -99, 32767]

pub spec fn is_missing_sign(entry: Int?) -> Bool {
  entry is some(0 | -99 | 32767 | -99999 | -32768 | -32767 | -9999 | -999 | 9999 | 99999)
}

// A station's column in a file, without the numbers that stand for a missing month.
pub fn without_missing_signs(levels: [Int?]) -> List<Int?> {
  claim result.size == levels.size
  claim every month, entry in levels {
    result[month] == entry or (result[month] is none and is_missing_sign(entry))
  }

  without_markers(without_stand_ins(levels))
}

// A stand-in is a real level if it's within half a meter of one of the ordinary readings.
pub fn without_stand_ins(levels: [Int?]) -> List<Int?> {
  claim result.size == levels.size
  claim every month, entry in levels {
    result[month] == entry or (result[month] is none and entry is some(0 | -99 | 32767))
  }

  ordinary = readings(levels).filter(level => not stand_ins.has(level) and not markers.has(level))
  without(levels, stand_ins.filter(number => not is_near(number, ordinary)))
}

fn is_near(number: Int, levels: [Int]) -> Bool {
  levels.any(level => (level - number).abs() <= 500)
}

fn without(levels: [Int?], numbers: [Int]) -> List<Int?> {
  levels.map(entry => if entry is some(level) and numbers.has(level) { none } else { entry })
}

pub fn without_markers(levels: [Int?]) -> List<Int?> {
  real = readings(levels).filter(level => not markers.has(level))
  in_use = markers.filter(marker => levels.has(marker) and not could_be_real(marker, levels, real))
  without(levels, in_use)
}

// A marker is kept as a real level only if it looks like one. It's within half a meter of the
// station's other readings, is no commoner than they are, and never holds for three months running.
fn could_be_real(marker: Int, levels: [Int?], real: [Int]) -> Bool {
  commonest = real.sorted().chunks_by(level => level).map(run => run.size).max() else 0
  is_near(marker, real)
    and levels.count(level => level == marker) <= commonest
    and not levels.chunks_by(level => level).any(run => run[0] == marker and run.size >= 3)
}
