// Takes the analyst's own files, and shows what they hold before anything is replaced.
import uploads
import widgets/dialog
import ../rules/loading { assemble, kind_of, losses }
import ../rules/network { Network }
import ../rules/sheet { Problem, Sheet, read_sheet }
import ../state/selection
import ../state/study
import ./wording { describe_decisions, describe_losses, describe_network }

type Outcome = waiting | ready(Network) | refused(Text)

fn outcome_of(sheets: [Sheet]) -> Outcome {
  if sheets.is_empty() { return :waiting }
  :ready(assemble(sheets, study.network) catch problem { return :refused(problem.message) })
}

fn read_file(file: File) -> Sheet {
  name = Files.name(file)
  text = await Files.read_text(file) else fail Problem { message: "{name} isn't UTF-8 text." }
  read_sheet(name, text)
}

pub view LoadDialog(on.close) {
  var sheets = List<Sheet>()
  var unreadable: Text? = none
  live outcome = if @unreadable is some(message) {
    Outcome.refused(message)
  } else {
    outcome_of(@sheets)
  }

  // A later file takes the place of an earlier one of the same kind.
  action add(files: List<File>) {
    queue if running

    @unreadable = none
    for file in files {
      sheet = await read_file(file) catch problem {
        @unreadable = problem.message
        continue
      }

      @sheets.retain(other => kind_of(other) != kind_of(sheet))
      @sheets.push(sheet)
    }
  }

  fn open(network: Network) {
    study.load(network)
    selection.start_over()
    on.close()
  }

  <dialog.Dialog class="load" aria-label="Load your own gauges" on.close={on.close()}>
    <uploads.DropZone class="stack" on.files={add(value)}>
      <h2>"Load your own gauges"</h2>
      <p>"Choose one CSV file of each kind, or drop them here. Nothing leaves this browser."</p>
      <Formats/>
      <div class="row">
        <uploads.FileButton accept=".csv,.tsv,.txt" on.files={add(value)}>
          "Choose files"
        </uploads.FileButton>
        for at, sheet in @sheets key at {
          <button
            class="small ghost"
            aria-label="Leave out {sheet.file}"
            on.click={
              _ = @sheets.remove(at)
              @unreadable = none
            }
          >
            "{sheet.file} ✕"
          </button>
        }
      </div>
      <Preview outcome={@outcome}/>
      <div class="row">
        if not study.is_sample {
          <button class="ghost" on.click={open(study.sample)}>"Back to the sample"</button>
        }
        <button class="end" on.click={on.close()}>"Cancel"</button>
        <button
          class="primary"
          disabled={add.running or @outcome is not :ready(_)}
          on.click={if copy @outcome is :ready(network) { open(network) }}
        >
          "Open"
        </button>
      </div>
    </uploads.DropZone>
  </dialog.Dialog>
}

view Preview(outcome: Outcome) {
  (corrections, others) = (study.ledger.entries.size, study.spans.size + study.dismissals.size)

  if outcome is :ready(network) {
    <p class="alert success" role="status">{describe_network(network)}</p>
    lost = describe_losses(losses(study.network, network))
    if lost != "" and not study.is_sample {
      <p class="alert warning">"This leaves out what you loaded before: {lost}."</p>
    }
  }
  if outcome is :refused(message) { <p class="alert danger" role="alert">{message}</p> }
  if corrections + others > 0 {
    <p class="alert warning">
      "Opening other levels discards your {describe_decisions(corrections, others)}."
    </p>
  }
}

view Formats() {
  <div class="formats">
    <div>
      <b>"Levels"</b>
      <p>"Whole millimeters, with a column for each station. Leave a missing month blank."</p>
    </div>
    <pre>"month,Ansel,Kelda,Tarn\n1994-05,,7012,6954\n1994-06,6981,7020,6949"</pre>
    <div>
      <b>"Stations (optional)"</b>
      <p>
        "Gauges on one benchmark count as one witness. Unless all have positions, neighbors go by column order. "
        "Steady is yes for a gauge whose zero is known to have held, and otherwise no or blank."
      </p>
    </div>
    <pre>"station,latitude,longitude,benchmark,steady\nAnsel,57.74,-8.12,Town hall,yes"</pre>
    <div><b>"Notes (optional)"</b><p>"The maintenance log."</p></div>
    <pre>"station,month,note\nAnsel,1994-06,Pier rebuilt"</pre>
  </div>
}
