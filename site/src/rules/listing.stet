// Draws up the analyst's list, from what the search found and what has been decided.
import ./analysis { Analysis }
import ./corrections { Ledger }
import ./dismissals { Dismissal }
import ./dismissed_findings { with_dismissals }
import ./findings { Finding }
import ./sightings { Sighting }
import ./spans { Span }
import ./steps { agree, coincide }
import ./warnings { Warning }

// In order of time, so that a step keeps its place in the list when it's corrected.
pub fn list_findings(
  results: Analysis,
  ledger: Ledger,
  spans: [Span] = [],
  dismissals: [Dismissal] = [],
) -> List<Finding> {
  blamed = results.verdicts.blames.map(it => Finding.blamed(it))
  unresolved = results.verdicts.unexplained
    .filter(it => not results.warnings.any(warning => accounts_for(warning, it)))
    .filter(it => not is_sum_of_blames(results, it))
    .map(it => Finding.unresolved(it))
  warned = results.warnings.map(it => Finding.warned(it))
  corrected = ledger.entries.map(it => Finding.corrected(it))
  set_aside = spans.map(it => Finding.set_aside(it))
  found = with_dismissals(blamed + unresolved + warned, dismissals)
  (corrected + set_aside + found).sorted_by(it => (it.month(), it.station()))
}

// One neighbor may have just enough readings to see a warning's change as a step.
fn accounts_for(warning: Warning, sighting: Sighting) -> Bool {
  sighting.both_ends().any(it => it.station == warning.station and agree(it.step, warning.step))
}

// A neighbor that was out between a station's steps sees them as one, which backs none of them.
fn is_sum_of_blames(results: Analysis, sighting: Sighting) -> Bool {
  sighting.both_ends().any(
    end => results.verdicts.blames.any(
      it => it.station == end.station and coincide(it.step, end.step)
    )
      and results.survey.pairs.any(
        it => it.has(end.station)
          and it.has(end.neighbor)
          and results.survey.is_blind_to(it, end.station, end.step)
      )
  )
}
