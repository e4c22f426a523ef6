// Chooses the stations that are compared.
import ./network { Network }
import ./series { count_readings, difference }
import ./steps { can_show_step }
import ./ties { Ties, least_shared_months }

const neighbors_each = 4

// At every date, each station is paired with the four nearest that could show a step then. So one
// may have many more than four pairs.
pub fn neighboring_pairs(network: Network, ties: Ties) -> List<(Size, Size)> {
  nearest = List.filled_by(network.stations.size, station => nearest_to(network, ties, station))
  var pairs = List<(Size, Size)>()
  for first in 0..network.stations.size {
    for second in first + 1..network.stations.size {
      if nearest[first].has(second) or nearest[second].has(first) { pairs.push((first, second)) }
    }
  }

  pairs
}

// What a station needs neighbors for: its record as a whole, or a step in one of its months.
type Need = whole_record | step_in(Int)

// The four places for one need, and the neighbors that have taken them.
data Places { need: Need, taken: List<Int> = [] }

fn nearest_to(network: Network, ties: Ties, station: Int) -> List<Int> {
  levels = network.stations[station].levels[..]
  var open = needs_of(levels).map(need => Places { need }), nearest = List<Int>()
  for other in by_distance_from(network, station) {
    if open.is_empty() { break }
    series = difference(levels, network.stations[other].levels)
    if count_readings(series) < least_shared_months { continue }

    // One that may add no witness is compared too, but takes nobody's place.
    is_tied = ties.are_tied(station, other)
    twins = nearest.filter(it => ties.are_tied(it, other))
    var is_needed = false
    for edit places in open {
      if not meets(series, places.need) { continue }
      is_needed = true
      if not (is_tied or places.taken.any(it => twins.has(it))) { places.taken.push(other) }
    }

    if is_needed { nearest.push(other) }
    open.retain(places => places.taken.size < neighbors_each)
  }

  nearest
}

fn needs_of(levels: [Int?]) -> List<Need> {
  var needs: List<Need> = [:whole_record]
  for month, level in levels {
    if level is not none and can_show_step(levels, month) { needs.push(:step_in(month)) }
  }

  needs
}

fn meets(series: [Int?], need: Need) -> Bool {
  match need {
    :whole_record => true
    :step_in(month) => can_show_step(series, month)
  }
}

// Without positions, the stations are taken to be listed in their order along the coast.
fn by_distance_from(network: Network, station: Int) -> List<Int> {
  others = List.filled_by(network.stations.size, other => other).filter(other => other != station)
  if network.has_positions() {
    others.sorted_by(
      other => network.kilometers_between(station, other) else panic("both have positions")
    )
  } else {
    others.sorted_by(other => (other - station).abs())
  }
}
