// The network that's being studied, its corrections, and what follows from them.
import ../rules/analysis { analyze }
import ../rules/corrections { Ledger }
import ../rules/sample { sample_network }

pub var network = sample_network()
pub var ledger = Ledger()

pub live results = analyze(@network, @ledger)
