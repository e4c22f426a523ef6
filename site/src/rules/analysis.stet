// Everything that follows from a network and its corrections. It's worked out afresh from the
// original levels whenever either changes.
import ./blame {
  Blame, heeds_marks, heeds_outages, is_dated_by, is_justified, is_outvoted, is_sized_by_marks,
  is_sized_by_witnesses,
}
import ./corrections { Ledger, is_corrected }
import ./neighbors { neighboring_pairs }
import ./network { Network }
import ./pairs { Pair, is_made_from }
import ./rounding { outgrows_rounding }
import ./sightings { Sighting, is_seen_in }
import ./spans { Span, is_kept_from, is_set_aside, without_spans }
import ./testimony { Survey }
import ./ties { Ties, have_separate_sources }
import ./vote { Verdicts, assign_blame }
import ./warnings { Warning, find_warnings, is_warranted }

// `levels` has each station's corrected record. `steady` lists the stations that are marked, and
// `voted` has the blames that there would be if none were.
pub data Analysis {
  levels: List<List<Int?>>,
  survey: Survey,
  steady: List<Int>,
  verdicts: Verdicts,
  voted: List<Blame>,
  warnings: List<Warning>,
}

// What the page draws from. The months that are set aside are gone before anything is compared.
pub fn analyze(network: Network, ledger: Ledger, spans: [Span]) -> Analysis {
  claim every at, station in network.stations {
    kept = result.survey.ties.stations[at].levels
    is_kept_from(kept, station.levels, spans, at)
      and is_corrected(result.levels[at], kept, ledger.entries, at)
  }

  claim every pair in result.survey.pairs {
    every month, gap in pair.difference {
      if is_set_aside(spans, pair.first, month) or is_set_aside(spans, pair.second, month) {
        gap is none
      }
    }
  }

  claim every blame in result.verdicts.blames {
    not is_set_aside(spans, blame.station, blame.step.month)
  }

  claim every warning in result.warnings {
    not is_set_aside(spans, warning.station, warning.step.month)
  }

  // Whatever has been decided, a blame takes two independent neighbors.
  claim every blame in result.verdicts.blames { is_justified(result.survey, blame) }

  // Nor is a station that's marked steady ever blamed.
  claim every blame in result.verdicts.blames { not network.stations[blame.station].is_steady }

  // Nor does a blame contradict all the steady neighbors that saw a step then.
  claim every blame in result.verdicts.blames {
    is_sized_by_marks(result.survey, network.steady_stations(), blame)
  }

  // Nor does its size go against its own witnesses, unless a steady one sets it.
  claim every blame in result.verdicts.blames {
    is_sized_by_witnesses(network.steady_stations(), blame)
  }

  // A step that most of them see across the station's outage is dated there, and never before it.
  claim every blame in result.verdicts.blames { heeds_outages(result.survey.ties, blame) }

  // With no decisions left, the levels are the ones that were loaded.
  claim if ledger.entries.is_empty() and spans.is_empty() {
    result.levels == network.stations.map(station => station.levels)
  }

  compare_stations(without_spans(network, spans), ledger)
}

// `network` has no months set aside any more.
fn compare_stations(network: Network, ledger: Ledger) -> Analysis {
  claim result.levels.size == network.stations.size
  claim every at, station in network.stations {
    is_corrected(result.levels[at], station.levels, ledger.entries, at)
  }

  claim every pair in result.survey.pairs { is_made_from(pair, result.levels) }

  // Rounding alone can move a difference by a whole unit, so that's never a step.
  claim every pair in result.survey.pairs {
    every step in pair.steps {
      outgrows_rounding(network.stations[pair.first].levels, step)
        and outgrows_rounding(network.stations[pair.second].levels, step)
    }
  }

  claim identical(result.survey.ties.stations, network.stations)
  claim every blame in result.verdicts.blames { is_justified(result.survey, blame) }
  claim every blame in result.verdicts.blames {
    heeds_marks(result.survey, network.steady_stations(), blame)
  }

  claim every blame in result.verdicts.blames {
    is_sized_by_marks(result.survey, network.steady_stations(), blame)
  }

  claim every blame in result.verdicts.blames {
    is_sized_by_witnesses(network.steady_stations(), blame)
  }

  claim every blame in result.verdicts.blames { heeds_outages(result.survey.ties, blame) }

  claim every blame in result.verdicts.blames { not network.stations[blame.station].is_steady }
  claim every blame in result.voted { is_outvoted(result.survey, blame) }
  claim if network.stations.all(it => not it.is_steady) { result.verdicts.blames == result.voted }

  // One gauge or one benchmark never makes two witnesses, however its readings were copied.
  claim every blame in result.verdicts.blames { counts_no_source_twice(network, blame) }

  // No blame is dated at a month that its station is missing, or is vaguer than four years.
  claim every blame in result.verdicts.blames { is_dated_at_a_reading(network, blame) }

  // A witness was recording, along with the station, at both ends of the step that it saw.
  claim every blame in result.verdicts.blames {
    every witness in blame.witnesses { lies_between_readings(network, witness) }
  }

  claim every warning in result.warnings { is_warranted(result.survey, warning) }
  claim every warning in result.warnings {
    has_reading(network, warning.station, warning.step.month)
  }

  // A station that has no corrections left is back to its original record.
  claim every at, station in network.stations {
    if ledger.entries.all(entry => entry.station != at) { result.levels[at] == station.levels }
  }

  levels =
    List.filled_by(network.stations.size, at => ledger.apply(at, network.stations[at].levels))
  ties = Ties(network)
  pairs = neighboring_pairs(network, ties)
    .map(((first, second)) => Pair(first, second, levels, network.stations))
  survey = Survey(ties, pairs)
  steady = network.steady_stations()
  by_vote = assign_blame(survey, [])
  verdicts = if steady.is_empty() { by_vote } else { assign_blame(survey, steady) }
  prove every blame in verdicts.blames {
    every witness in blame.witnesses { lies_between_readings(network, witness) }
  } by {
    sightings_need_readings(network, ledger, levels, survey.pairs, blame.witnesses)
  }

  prove every blame in verdicts.blames { is_dated_at_a_reading(network, blame) } by {
    dates_need_readings(network, ledger, levels, survey.pairs, blame)
  }

  prove every blame in verdicts.blames { counts_no_source_twice(network, blame) } by {
    independence_separates_sources(network, survey, blame)
  }

  // A blame takes a warning's place, and the marks mustn't add a warning or remove one.
  warnings = find_warnings(survey, by_vote.blames)
  Analysis { levels, survey, steady, verdicts, voted: by_vote.blames, warnings }
}

spec fn counts_no_source_twice(network: Network, blame: Blame) -> Bool {
  every later, witness in blame.witnesses {
    have_separate_sources(network.stations, blame.station, witness.neighbor, blame.step)
      and every other in blame.witnesses[..later] {
        have_separate_sources(network.stations, other.neighbor, witness.neighbor, blame.step)
      }
  }
}

proof fn independence_separates_sources(network: Network, survey: Survey, blame: Blame) {
  require identical(survey.ties.stations, network.stations) and is_justified(survey, blame)
  claim counts_no_source_twice(network, blame)
}

spec fn has_reading(network: Network, station: Int, month: Int) -> Bool {
  0 <= station < network.stations.size
    and 0 <= month < network.months
    and network.stations[station].levels[month] is not none
}

spec fn is_dated_at_a_reading(network: Network, blame: Blame) -> Bool {
  has_reading(network, blame.station, blame.step.month)
    and blame.step.month - 48 < blame.step.earliest <= blame.step.month
}

spec fn lies_between_readings(network: Network, seen: Sighting) -> Bool {
  (before, after) = (seen.step.earliest - 1, seen.step.month)
  before < after <= before + 48
    and has_reading(network, seen.station, before)
    and has_reading(network, seen.station, after)
    and has_reading(network, seen.neighbor, before)
    and has_reading(network, seen.neighbor, after)
}

// A correction fills no gap, so wherever a pair has a difference, both originals have a reading.
proof fn sightings_need_readings(
  network: Network,
  ledger: Ledger,
  levels: [List<Int?>],
  pairs: [Pair],
  sightings: [Sighting],
) {
  require levels.size == network.stations.size
  require every at, station in network.stations {
    is_corrected(levels[at], station.levels, ledger.entries, at)
  }

  require every pair in pairs { is_made_from(pair, levels) }
  require every seen in sightings { is_seen_in(pairs, seen) }
  claim every seen in sightings { lies_between_readings(network, seen) }
}

proof fn dates_need_readings(
  network: Network,
  ledger: Ledger,
  levels: [List<Int?>],
  pairs: [Pair],
  blame: Blame,
) {
  require levels.size == network.stations.size
  require every at, station in network.stations {
    is_corrected(levels[at], station.levels, ledger.entries, at)
  }

  require every pair in pairs { is_made_from(pair, levels) }
  require any seen: Sighting { is_seen_in(pairs, seen) and is_dated_by(seen, blame) }
  claim is_dated_at_a_reading(network, blame)
}
