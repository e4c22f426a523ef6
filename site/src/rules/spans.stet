// Months that the analyst has set aside. Like a correction, a span is kept beside the record.
import ./missing_codes { is_missing_code, without_missing_codes }
import ./network { Network, Station }

// It runs from `first` to `last`, inclusive.
pub data Span { key id: Int, station: Size, first: Size, last: Size, reason: Text }
  where first <= last and not reason.is_blank()

pub spec fn is_set_aside(spans: [Span], station: Int, month: Int) -> Bool {
  any span in spans { span.station == station and span.first <= month <= span.last }
}

// The network as it would have been loaded if those months were blank in the file.
pub fn without_spans(network: Network, spans: [Span]) -> Network {
  claim result.months == network.months and result.stations.size == network.stations.size
  claim every at, station in network.stations {
    is_kept_from(result.stations[at].levels, station.levels, spans, at)
      and result.stations[at].benchmark == station.benchmark
      and result.stations[at].is_steady == station.is_steady
  }

  claim if spans.is_empty() {
    every at, station in network.stations { result.stations[at].levels == station.levels }
  }

  stations = List.filled_by(network.stations.size, at => Station {
    ..network.stations[at],
    levels: kept_levels(network.stations[at].levels, spans, at),
  })

  Network { ..network, stations }
}

// The rule: a month is out while any span covers it, and the other readings stay as they are. But a
// 0 or a −999 may only have passed for a level because of readings that are now out.
pub spec fn is_kept_from(kept: [Int?], levels: [Int?], spans: [Span], station: Int) -> Bool {
  kept.size == levels.size and every month, entry in levels {
    if is_set_aside(spans, station, month) {
      kept[month] is none
    } else {
      kept[month] == entry or (kept[month] is none and is_missing_code(entry))
    }
  }
}

fn kept_levels(levels: [Int?], spans: [Span], station: Int) -> List<Int?> {
  claim is_kept_from(result, levels, spans, station)
  claim if spans.all(span => span.station != station) { result == levels }

  if spans.all(span => span.station != station) { return levels.list() }
  without_missing_codes(blanked(levels, spans, station))
}

fn blanked(levels: [Int?], spans: [Span], station: Int) -> List<Int?> {
  own = spans.filter(span => span.station == station)
  List.filled_by(levels.size, month => {
    if own.any(span => span.first <= month <= span.last) { none } else { levels[month] }
  })
}

// Whatever a gauge read while it's set aside, the search is given the same record.
pub proof fn what_is_set_aside_has_no_say(one: [Int?], other: [Int?], spans: [Span], station: Int) {
  require one.size == other.size
  require every month in 0..one.size {
    is_set_aside(spans, station, month) or one[month] == other[month]
  }

  claim kept_levels(one, spans, station) == kept_levels(other, spans, station)
}
