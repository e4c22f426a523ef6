// Tells real levels from codes, which are numbers that stand for a missing month.
import ./series { readings }

// The numbers that archives write in place of a missing month.
const archive_codes = [-99999, -32768, -32767, -9999, -999, 9999, 99999]

// These are written for a missing month too, but a gauge may well read 0 for months running.
const ambiguous_codes = [0, -99, 32767]

pub spec fn is_missing_code(entry: Int?) -> Bool {
  entry is some(0 | -99 | 32767 | -99999 | -32768 | -32767 | -9999 | -999 | 9999 | 99999)
}

// A station's column in a file, without the numbers that stand for a missing month.
pub fn without_missing_codes(levels: [Int?]) -> List<Int?> {
  claim result.size == levels.size
  claim every month, entry in levels {
    result[month] == entry or (result[month] is none and is_missing_code(entry))
  }

  without_archive_codes(without_ambiguous_codes(levels))
}

// An ambiguous code is a real level if it's within half a meter of one of the ordinary readings.
pub fn without_ambiguous_codes(levels: [Int?]) -> List<Int?> {
  claim result.size == levels.size
  claim every month, entry in levels {
    result[month] == entry or (result[month] is none and entry is some(0 | -99 | 32767))
  }

  ordinary = readings(levels)
    .filter(level => not ambiguous_codes.has(level) and not archive_codes.has(level))
  without(levels, ambiguous_codes.filter(number => not is_near(number, ordinary)))
}

fn is_near(number: Int, levels: [Int]) -> Bool {
  levels.any(level => (level - number).abs() <= 500)
}

fn without(levels: [Int?], numbers: [Int]) -> List<Int?> {
  levels.map(entry => if entry is some(level) and numbers.has(level) { none } else { entry })
}

fn without_archive_codes(levels: [Int?]) -> List<Int?> {
  real = readings(levels).filter(level => not archive_codes.has(level))
  in_use = archive_codes.filter(code => levels.has(code) and not could_be_real(code, levels, real))
  without(levels, in_use)
}

// An archive code is kept as a real level only if it looks like one. It's within half a meter of
// the station's other readings, is no commoner than they are, and never holds for three months
// running.
fn could_be_real(code: Int, levels: [Int?], real: [Int]) -> Bool {
  commonest = real.sorted().chunks_by(level => level).map(run => run.size).max() else 0
  is_near(code, real)
    and levels.count(level => level == code) <= commonest
    and not levels.chunks_by(level => level).any(run => run[0] == code and run.size >= 3)
}
