// Applies the dismissals to what the search found. The search itself is never given them.
import ./dismissals { Dismissal }
import ./findings { Finding }

// An entry is listed once for each dismissal that covers it, so that each can be removed.
pub fn with_dismissals(found: [Finding], dismissals: [Dismissal]) -> List<Finding> {
  // No step leaves the list, and one that no dismissal covers is listed as it was.
  claim every entry in found {
    if dismissals.all(it => not is_covered(entry, it)) { result.has(entry) }
  }

  claim every dismissal in dismissals {
    every entry in found {
      if is_covered(entry, dismissal) { result.has(:dismissed(dismissal, entry)) }
    }
  }

  claim every dismissal in dismissals {
    if found.all(it => not is_covered(it, dismissal)) { result.has(:lapsed(dismissal)) }
  }

  var rows = List<Finding>()
  for at, entry in found {
    invariant every dismissal in dismissals {
      every done in found[..at] {
        if is_covered(done, dismissal) { rows.has(:dismissed(dismissal, done)) }
      }
    }

    rows += rows_for(entry, dismissals)
  }

  lapsed = dismissals.filter(dismissal => found.all(it => not is_covered(it, dismissal)))
  rows + lapsed.map(it => Finding.lapsed(it))
}

fn rows_for(entry: Finding, dismissals: [Dismissal]) -> List<Finding> {
  claim every dismissal in dismissals {
    if is_covered(entry, dismissal) { result.has(:dismissed(dismissal, entry)) }
  }

  covering = dismissals.filter(it => is_covered(entry, it))
  if covering.is_empty() { [entry] } else { covering.map(it => Finding.dismissed(it, entry)) }
}

fn is_covered(entry: Finding, dismissal: Dismissal) -> Bool {
  entry.subject() is some(subject) and dismissal.covers(subject)
}
