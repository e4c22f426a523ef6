// Chooses the stations that are compared.
import ./gaps { Gap, can_bridge, long_gaps }
import ./network { Network }
import ./search { can_show_step }
import ./series { count_readings, difference }
import ./steps { Step }
import ./ties { Ties, least_shared_months }

const neighbors_each = 4

// At every date, each station is paired with the four nearest that could show a step then. So one
// may have many more than four pairs.
pub fn neighboring_pairs(network: Network, ties: Ties) -> List<(Size, Size)> {
  nearest = List.filled_by(network.stations.size, station => nearest_to(network, ties, station))
  var pairs = List<(Size, Size)>()
  for first in 0..network.stations.size {
    for second in first + 1..network.stations.size {
      if nearest[first].has(second) or nearest[second].has(first) { pairs.push((first, second)) }
    }
  }

  pairs
}

// What a station needs neighbors for: its record as a whole, a step in one of its months, or a
// change across one of its long gaps.
type Need = whole_record | step_in(Int) | change_across(Gap)

// The places for one need. The station has the first, and there are four more for its neighbors.
data Places { need: Need, taken: List<Int> }

fn nearest_to(network: Network, ties: Ties, station: Int) -> List<Int> {
  levels = network.stations[station].levels[..]
  var open = needs_of(levels).map(need => Places { need, taken: [station] })
  var compared: List<Int> = [station]
  for other in by_distance_from(network, station) {
    if open.is_empty() { break }
    series = difference(levels, network.stations[other].levels)
    if count_readings(series) < least_shared_months { continue }

    // One that would add no witness is compared too, but takes nobody's place.
    relatives = compared.filter(it => ties.are_ever_related(it, other))
    var is_needed = false
    for edit places in open {
      if not meets(series, places.need) { continue }
      is_needed = true
      is_repeat =
        places.taken.any(it => relatives.has(it) and are_one_witness(ties, it, other, places.need))
      if not is_repeat { places.taken.push(other) }
    }

    if is_needed { compared.push(other) }
    open.retain(places => places.taken.size <= neighbors_each)
  }

  compared[1..].list()
}

fn needs_of(levels: [Int?]) -> List<Need> {
  var needs: List<Need> = [:whole_record]
  for month, level in levels {
    if level is not none and can_show_step(levels, month) { needs.push(:step_in(month)) }
  }

  needs + long_gaps(levels).map(gap => Need.change_across(gap))
}

fn meets(series: [Int?], need: Need) -> Bool {
  match need {
    :whole_record => true
    :step_in(month) => can_show_step(series, month)
    :change_across(gap) => can_bridge(series, gap)
  }
}

fn are_one_witness(ties: Ties, one: Int, other: Int, need: Need) -> Bool {
  (earliest, month) = match need {
    :whole_record => return ties.are_tied(one, other)
    :step_in(at) => (at, at)
    :change_across(gap) => (Int(gap.from), Int(gap.back))
  }

  not ties.are_independent(one, other, Step { earliest, month, millimeters: 0 })
}

// Without positions, the stations are taken to be listed in their order along the coast.
fn by_distance_from(network: Network, station: Int) -> List<Int> {
  others = List.filled_by(network.stations.size, other => other).filter(other => other != station)
  if network.has_positions() {
    others.sorted_by(
      other => network.kilometers_between(station, other) else panic("both have positions")
    )
  } else {
    others.sorted_by(other => (other - station).abs())
  }
}
