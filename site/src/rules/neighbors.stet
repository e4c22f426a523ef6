// Chooses the stations that are compared.
import ./network { Network }
import ./series { count_readings, difference }
import ./ties { Ties, least_shared_months }

const neighbors_each = 4

// Each station is paired with its four nearest, so one in a crowd may have more than four pairs.
pub fn neighboring_pairs(network: Network, ties: Ties) -> List<(Size, Size)> {
  nearest = List.filled_by(network.stations.size, station => nearest_to(network, ties, station))
  var pairs = List<(Size, Size)>()
  for first in 0..network.stations.size {
    for second in first + 1..network.stations.size {
      if nearest[first].has(second) or nearest[second].has(first) { pairs.push((first, second)) }
    }
  }

  pairs
}

// Without positions, the stations are taken to be listed in their order along the coast.
fn nearest_to(network: Network, ties: Ties, station: Int) -> List<Int> {
  var others = List.filled_by(network.stations.size, other => other)
  others.retain(
    other => other != station and shared_months(network, station, other) >= least_shared_months
  )
  if network.has_positions() {
    others.sort_by(
      other => network.kilometers_between(station, other) else panic("both have positions")
    )
  } else {
    others.sort_by(other => (other - station).abs())
  }

  // A copy is compared too, but takes nobody's place.
  var nearest = List<Int>(), places = neighbors_each
  for other in others {
    if places == 0 { break }
    is_copy = ties.share_record(station, other) or nearest.any(it => ties.share_record(it, other))
    if not is_copy { places -= 1 }
    nearest.push(other)
  }

  nearest
}

fn shared_months(network: Network, one: Int, other: Int) -> Int {
  count_readings(difference(network.stations[one].levels, network.stations[other].levels))
}
