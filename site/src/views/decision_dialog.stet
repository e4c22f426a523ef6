// The form for each of the analyst's own decisions.
import widgets/dialog
import ../rules/forms { Refusal, read_amount, read_month }
import ../state/deciding { Form }
import ../state/selection
import ../state/study
import ./wording { finding_title, month_label }

// What's in the form's fields.
data Draft {
  station: Size,
  month: Text = "",
  last_month: Text = "",
  amount: Text = "",
  reason: Text = "",
}

fn first_draft(form: Form) -> Draft {
  match form {
    :correct(station, some(step)) => Draft {
      station,
      month: "{study.network.date(step.month)}",
      amount: "{-step.millimeters}",
    }
    :correct(station, none) | :set_aside(station) => Draft { station }
    :revise(it) => Draft {
      station: it.station,
      month: "{study.network.date(it.month)}",
      amount: "{it.millimeters}",
      reason: it.reason,
    }
    :dismiss(entry) => Draft { station: entry.station() }
  }
}

fn decide(form: Form, draft: Draft) {
  match form {
    :correct(_, _) => selection.correct(
      draft.station,
      read_month(study.network, draft.month),
      read_amount(draft.amount),
      draft.reason.trim(),
    )
    :revise(correction) => selection.revise(
      correction.id,
      read_month(study.network, draft.month),
      read_amount(draft.amount),
      draft.reason.trim(),
    )
    :set_aside(_) => selection.set_aside(
      draft.station,
      read_month(study.network, draft.month),
      read_month(study.network, draft.last_month),
      draft.reason.trim(),
    )
    :dismiss(entry) => selection.dismiss(entry, draft.reason.trim())
  }
}

// The form's title, and the words on its button.
fn labels(form: Form) -> (Text, Text) {
  match form {
    :correct(_, _) => ("Correct a station by hand", "Add correction")
    :revise(it) => ("Edit the correction at {study.network.name(it.station)}", "Save correction")
    :set_aside(_) => ("Set a station's months aside", "Set aside")
    :dismiss(entry) => {
      month = month_label(study.network, entry.month())
      ("Dismiss the step of {month} at {finding_title(study.network, entry)}", "Dismiss")
    }
  }
}

pub view DecisionDialog(form: Form) {
  var draft = first_draft(form)
  var refusal: Refusal? = none

  fn submit() {
    decide(form, @draft) catch problem {
      @refusal = problem
      return
    }

    deciding.close()
    Window.focus("evidence")
  }

  (title, verb) = labels(form)

  <dialog.Dialog aria-label={title} on.close={deciding.close()}>
    <form class="stack" on.submit={submit()} on.input={@refusal = none}>
      <h2>{title}</h2>
      match form {
        :correct(_, _) => {
          <StationField station={edit @draft.station}/>
          <CorrectionFields draft={edit @draft}/>
        }
        :revise(_) => <CorrectionFields draft={edit @draft}/>
        :set_aside(_) => {
          <StationField station={edit @draft.station}/>
          <div class="fields">
            <MonthField label="First month" month={edit @draft.month}/>
            <MonthField label="Last month" month={edit @draft.last_month}/>
          </div>
        }
        :dismiss(_) => <p class="muted">"It stays in the list, dimmed, and no level changes."</p>
      }
      <label>"Reason" <input autocomplete="off" value={edit @draft.reason}/></label>
      if form is :revise(correction) and correction.basis == :blame {
        <small class="muted">
          "An accepted blame needs no reason, unless its month changes. It's then by hand for good."
        </small>
      }
      if @refusal is some(refusal) { <p class="alert danger" role="alert">{refusal.message}</p> }
      <footer>
        <button type="button" on.click={deciding.close()}>"Cancel"</button>
        <button class="primary">{verb}</button>
      </footer>
    </form>
  </dialog.Dialog>
}

view StationField(edit station: Size) {
  <label>
    "Station"
    <select value={edit @station}>
      for at, choice in study.network.stations key at {
        <option value="{at}">{choice.name}</option>
      }
    </select>
  </label>
}

view CorrectionFields(edit draft: Draft) {
  <div class="fields">
    <MonthField label="From month" month={edit @draft.month}/>
    <label>"Millimeters to add" <input autocomplete="off" value={edit @draft.amount}/></label>
  </div>
}

// Not every browser has a picker for months, so they're typed as they are in the files.
view MonthField(label: Str, edit month: Text) {
  <label>{label} <input autocomplete="off" placeholder="YYYY-MM" value={edit @month}/></label>
}
