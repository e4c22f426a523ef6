// Proposes the months at which a series may step. Nothing here is trusted: search.stet measures
// each proposal against the readings themselves, and decides.
import ./detrended { Detrended }
import ./series { median }
import ./stretches { least_readings }

// A cut is weighed with each of these numbers of readings on either side, so that both a small
// lasting step and a large brief one stand out.
const reaches = [12, 24, 48]
const longest_reach = 48

// Anything briefer than this is a spike, and has been smoothed away.
const shortest_stretch = 3

// Unrest that lasts this many readings is too long to pass over, and has to be given levels.
const longest_spell = 24

// Returns the months in order. Each is the first reading of a new level.
pub fn propose(detrended: Detrended) -> List<Int> {
  (readings, levels) = (detrended.readings[..], detrended.readings.map(reading => reading.level))
  totals = Totals(levels)
  least_contrast = 4.0 * F64(detrended.stray)
  first_cuts = totals.cuts_in(0, readings.size, least_contrast)
  cuts = totals.sharpen(totals.prune(first_cuts, _ => least_contrast))
  without_unrest(totals, levels, cuts).map(cut => readings[cut].month)
}

// An unsettled spell is cut into levels that are each too brief to count, so a jump among them
// would be misdated or lost. The cuts that a jump dwarfs are dropped, and then, if the spell is
// still a long one, so are those that don't stand out from its own unrest.
fn without_unrest(totals: Totals, levels: [Int], cuts: List<Int>) -> List<Int> {
  undwarfed = totals.calm(cuts, spell => spell.map(cut => clearance(levels, cut)).max() else 0)
  totals.calm(undwarfed, spell => if spell[spell.size - 1] - spell[0] < longest_spell {
    0
  } else {
    4 * median(spell.map(cut => roughness(levels, cut)))
  })
}

// The runs of cuts that have no lasting level between them.
fn spells_in(cuts: [Int]) -> List<List<Int>> {
  var spells = List<List<Int>>()
  for index, cut in cuts {
    if index == 0 or cut - cuts[index - 1] >= least_readings { spells.push([]) }
    spells[spells.size - 1].push(cut)
  }

  spells
}

// How far all of a year's readings after a cut lie beyond all of a year's before it.
fn clearance(levels: [Int], cut: Int) -> Int {
  before = levels.slice(cut - least_readings, cut) else return 0
  after = levels.slice(cut, cut + least_readings) else return 0
  (lows, highs) = (before.sorted(), after.sorted())
  max(0, max(highs[0] - lows[least_readings - 1], lows[0] - highs[least_readings - 1]))
}

// How far the level moves between the few readings on either side of a cut.
fn roughness(levels: [Int], cut: Int) -> Int {
  before = median(levels[..cut].last_items(shortest_stretch))
  (median(levels[cut..].first_items(shortest_stretch)) - before).abs()
}

// Running totals, from which the mean of any stretch of readings takes one subtraction.
type Totals { sums: List<F64> }

fn Totals.new(levels: [Int]) -> Totals {
  var sums: List<F64> = [0.0]
  for at, level in levels { sums.push(sums[at] + F64(level)) }
  Totals { sums }
}

data Split { at: Int, contrast: F64 }

// The contrast is the change in the mean, weighted by how many readings back it. It's greatest
// where two levels fit the stretch best, by least squares.
fn Totals.split(self, from: Int, at: Int, to: Int) -> Split {
  (before, after) = (F64(at - from), F64(to - at))
  change = (@sums[to] - @sums[at]) / after - (@sums[at] - @sums[from]) / before
  Split { at, contrast: change.abs() * (before * after / (before + after)).sqrt() }
}

// Cuts a stretch at its clearest step, and then does the same with both parts.
fn Totals.cuts_in(self, from: Int, to: Int, least_contrast: F64) -> List<Int> {
  var best = Split { at: from, contrast: 0.0 }
  for at in from + shortest_stretch..=to - shortest_stretch {
    for reach in reaches {
      split = @split(max(from, at - reach), at, min(to, at + reach))
      if split.contrast > best.contrast { best = split }
    }
  }

  if best.contrast < least_contrast { return [] }
  @cuts_in(from, best.at, least_contrast) + [best.at] + @cuts_in(best.at, to, least_contrast)
}

// The readings that a cut divides, which end at the cuts on either side of it.
fn Totals.around(self, cuts: [Int], index: Int) -> (Int, Int) {
  previous = cuts.get(index - 1) else 0
  next = cuts.get(index + 1) else (@sums.size - 1)
  (max(previous, cuts[index] - longest_reach), min(next, cuts[index] + longest_reach))
}

// An early cut may owe its contrast to a step that was found later, and then it's dropped.
fn Totals.prune(self, take cuts: List<Int>, least_contrast: fn(Int) -> F64) -> List<Int> {
  loop {
    splits = List.filled_by(cuts.size, index => {
      (from, to) = @around(cuts, index)
      @split(from, cuts[index], to)
    })

    weak = splits.filter(split => split.contrast < least_contrast(split.at))
    weakest = weak.min_by(split => split.contrast) else return cuts
    cuts.retain(cut => cut != weakest.at)
  }
}

// Prunes the cuts by a contrast that depends on their spell. Moving those that are left may make
// another level brief, so it takes several rounds.
fn Totals.calm(self, take cuts: List<Int>, least_contrast: fn([Int]) -> Int) -> List<Int> {
  loop {
    var least_at = Map<Int, F64>()
    for spell in spells_in(cuts) {
      least = F64(least_contrast(spell))
      for cut in spell { least_at[cut] = least }
    }

    kept = @prune(cuts, cut => least_at[cut])
    if kept.size == cuts.size { return kept }
    cuts = @sharpen(kept)
  }
}

// Moves each cut to where it fits best, now that the others are known.
fn Totals.sharpen(self, take cuts: List<Int>) -> List<Int> {
  for index in 0..cuts.size {
    (from, to) = @around(cuts, index)
    var best = @split(from, cuts[index], to)
    for at in from + 1..to {
      split = @split(from, at, to)
      if split.contrast > best.contrast { best = split }
    }

    cuts[index] = best.at
  }

  cuts
}
