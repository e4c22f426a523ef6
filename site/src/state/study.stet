// The network that's being studied, its corrections, and what follows from them.
import ../rules/analysis { analyze }
import ../rules/corrections { Amount, Ledger }
import ../rules/findings { list_findings }
import ../rules/sample { sample_network }

pub var network = sample_network()
pub var ledger = Ledger()

pub live results = analyze(@network, @ledger)
pub live findings = list_findings(@results.verdicts, @ledger)

// Returns the new correction's id.
pub fn accept(station: Size, month: Size, millimeters: Amount) -> Int {
  @ledger.accept(station, month, millimeters)
}

pub fn remove(id: Int) { @ledger.remove(id) }
