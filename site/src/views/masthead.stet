// The bar along the top, which names the network, and loads and exports files.
import browser
import icons { Icon }
import widgets/menus
import ../rules/decisions_file { write_corrections, write_other_decisions }
import ../rules/levels_file { write_levels }
import ../state/study
import ./load_dialog { LoadDialog }
import ./wording { describe_network }

pub view Masthead() {
  var is_loading = false

  <header class="masthead dark">
    <h1><Icon name={icons.ruler}/>"Which Gauge Moved"</h1>
    <p class="source">
      if study.is_sample { "An invented sample · " }
      {describe_network(study.network)}
    </p>
    <div class="row">
      <button on.click={@is_loading = true}><Icon name={icons.upload}/>"Load data"</button>
      <menus.Menu>
        view label() { <Icon name={icons.download}/>"Export" }
        <menus.MenuItem on.click={export_levels()}>"Corrected levels"</menus.MenuItem>
        <menus.MenuItem on.click={export_corrections()}>"List of corrections"</menus.MenuItem>
        <menus.MenuItem on.click={export_other_decisions()}>"Other decisions"</menus.MenuItem>
      </menus.Menu>
    </div>
  </header>
  if @is_loading { <LoadDialog on.close={@is_loading = false}/> }
}

fn export_levels() {
  Files.download(File([write_levels(study.network, study.results.levels)], "corrected-levels.csv"))
}

fn export_corrections() {
  Files.download(File([write_corrections(study.network, study.ledger.entries)], "corrections.csv"))
}

fn export_other_decisions() {
  text = write_other_decisions(study.network, study.spans, study.dismissals)
  Files.download(File([text], "other-decisions.csv"))
}
