// The shape of a series, before any of its steps is measured.
import ./bends { straightened }
import ./cuts { propose }
import ./detrended { Detrended }
import ./series { only_drifts }

// `straight` is the series without its bends, and `cuts` has the months at which that may step.
pub data Outline { straight: List<Int?>, detrended: Detrended, cuts: List<Int> }

// A bend gets cut into a staircase. So if there are any cuts, the bends are taken out, and what's
// left is cut afresh. `grain` is the most millimeters that the readings were rounded to.
pub fn Outline.new(series: [Int?], grain: Int) -> Outline {
  claim every per_year: Int {
    if only_drifts(series, per_year) { result.straight == series }
  }

  as_read = cut_up(series, grain)
  if as_read.cuts.is_empty() { return as_read }
  straight = straightened(series, as_read.detrended, grain)
  if straight == series { as_read } else { cut_up(straight, grain) }
}

fn cut_up(take straight: List<Int?>, grain: Int) -> Outline {
  detrended = Detrended(straight, grain)
  cuts = propose(detrended)
  Outline { straight, detrended, cuts }
}
