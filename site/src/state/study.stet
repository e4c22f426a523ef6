// The network that's being studied and its corrections, which are saved in the browser, and what
// follows from them.
import json { Json }
import storage
import ../rules/analysis { analyze }
import ../rules/corrections { Amount, Ledger }
import ../rules/findings { list_findings }
import ../rules/network { Network }
import ../rules/sample { sample_network }

// `loaded` is none for the sample.
data Saved { loaded: Network? = none, ledger: Ledger }
Saved is Json

live store = storage.slot("study", Saved { ledger: Ledger() })

pub live sample = sample_network()
pub live is_sample = @store.value.loaded is none
pub live network = @store.value.loaded else @sample
pub live ledger = @store.value.ledger

pub live results = analyze(@network, @ledger)
pub live findings = list_findings(@results.verdicts, @ledger)

// Returns the new correction's id.
pub fn accept(station: Size, month: Size, millimeters: Amount) -> Int {
  @store.change(saved => saved.ledger.accept(station, month, millimeters))
}

pub fn remove(id: Int) { @store.change(saved => saved.ledger.remove(id)) }

// Corrections belong to the levels that they were made for, so new notes or positions keep them.
pub fn keeps_corrections(next: Network) -> Bool {
  next.start == @network.start
    and next.stations.map(it => it.levels) == @network.stations.map(it => it.levels)
}

pub fn load(next: Network) {
  @store.set(Saved {
    loaded: if next == @sample { none } else { next },
    ledger: if keeps_corrections(next) { @ledger } else { Ledger() },
  })
}
