// Everything that follows from a network and its corrections. It's worked out afresh from the
// original levels whenever either changes.
import ./blame { Verdicts, assign_blame }
import ./corrections { Ledger, is_corrected }
import ./network { Network }
import ./pairs { Pair, is_made_from }

// `levels` has each station's corrected record.
pub data Analysis { levels: List<List<Int?>>, pairs: List<Pair>, verdicts: Verdicts }

pub fn analyze(network: Network, ledger: Ledger) -> Analysis {
  claim result.levels.size == network.stations.size
  claim every at, station in network.stations {
    is_corrected(result.levels[at], station.levels, ledger.entries, at)
  }

  claim every pair in result.pairs { is_made_from(pair, result.levels) }

  // A station that has no corrections left is back to its original record.
  claim every at, station in network.stations {
    if ledger.entries.all(entry => entry.station != at) { result.levels[at] == station.levels }
  }

  levels =
    List.filled_by(network.stations.size, at => ledger.apply(at, network.stations[at].levels))
  pairs = network.neighboring_pairs().map(((first, second)) => Pair(first, second, levels))
  verdicts = assign_blame(network, pairs)
  Analysis { levels, pairs, verdicts }
}
