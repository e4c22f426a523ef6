// The maintenance notes that may explain a finding.
import ./findings { Finding }
import ./network { Network, Note }
import ./pairs { Pair }
import ./steps { months_outside }

const nearby_months = 12

// The notes within a year of a step. The suspects' own come first, and then their neighbors'.
pub fn notes_near(network: Network, pairs: [Pair], finding: Finding) -> List<Note> {
  step = finding.step()
  around = pairs.filter(pair => finding.suspects(pair.first) or finding.suspects(pair.second))
  network.notes
    .filter(note => months_outside(step, note.month) <= nearby_months)
    .filter(note => finding.suspects(note.station) or around.any(pair => pair.has(note.station)))
    .sorted_by(note => (not finding.suspects(note.station), note.month))
}
