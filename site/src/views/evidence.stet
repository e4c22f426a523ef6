// The case for the chosen step, and the correction that would take it out.
import ../rules/blame { Blame }
import ../rules/corrections { Amount, Correction }
import ../rules/dismissals { Dismissal }
import ../rules/findings { Finding }
import ../rules/mark_evidence { deciding_marks, is_ruled_out }
import ../rules/nearby_notes { notes_near }
import ../rules/neighbor_rows { testimonies }
import ../rules/sightings { Sighting }
import ../rules/spans { Span }
import ../rules/steps { Step }
import ../rules/warnings { Warning }
import ../state/deciding
import ../state/selection
import ../state/study
import ./wording {
  describe_marks, describe_subject, finding_title, month_label, months_label, signed_mm, tone,
}

pub view Evidence() {
  <aside id="evidence" class="panel evidence" aria-label="Evidence" tabindex="-1">
    if selection.finding is some(finding) {
      <div class="case {tone(finding)}">
        match finding {
          :blamed(blame) => <Blamed blame={blame}/>
          :unresolved(sighting) => <Unresolved sighting={sighting}/>
          :warned(warning) => <Warned warning={warning}/>
          :corrected(correction) => <Corrected correction={correction}/>
          :set_aside(span) => <SetAside span={span}/>
          :dismissed(dismissal, entry) => <Dismissed dismissal={dismissal} entry={entry}/>
          :lapsed(dismissal) => <Lapsed dismissal={dismissal}/>
        }
        if finding.subject() is not none {
          <div class="row">
            <button on.click={if not is_repeat(event) { deciding.open(:dismiss(finding)) }}>
              "Dismiss this step"
            </button>
          </div>
        }
        <Notes finding={finding}/>
      </div>
    } else {
      <div class="case">
        <h2>{study.network.name(selection.station)}</h2>
        <p class="muted">
          "Weather cancels out of the difference between two neighbors. A station whose zero has "
          "shifted shows the same step against each of them. Any that are found are listed under "
          "Steps, where you can choose one to see its evidence."
        </p>
      </div>
    }
  </aside>
}

view Blamed(blame: Blame) {
  step = blame.step
  direction = if step.millimeters > 0 { "jumped" } else { "dropped" }

  <h2>"{study.network.name(blame.station)} moved"</h2>
  <p class="verdict">
    "Its readings {direction} by {step.millimeters.abs()} mm {when(step)}. "
    "{blame.witnesses.size} independent neighbors agree."
  </p>
  <DecidingMarks blame={blame}/>
  <Witnesses finding={:blamed(blame)} station={blame.station}/>
  <CorrectionForm key="{blame.station} {step.month} {step.millimeters}" blame={blame}/>
}

view DecidingMarks(blame: Blame) {
  live marks = deciding_marks(study.results, blame)

  if not @marks.is_empty() {
    <p class="marks">
      "{describe_marks(study.network, @marks)}, which decides this. "
      "The neighbors' vote alone wouldn't give this blame."
    </p>
  }
}

view CorrectionForm(blame: Blame) {
  var amount: Amount? = Amount.of(-blame.step.millimeters)

  <form on.submit={if @amount is some(amount) { selection.accept(blame, amount) }}>
    <label>
      "Add to every reading from {month_label(study.network, blame.step.month)} on"
      <span class="input">
        <input aria-label="Correction in millimeters" value={edit @amount}/>"mm"
      </span>
      if @amount is none {
        <small class="danger">"Enter a whole number of millimeters, other than 0."</small>
      }
    </label>
    <button
      class="primary"
      disabled={@amount is none}
      on.click={if is_repeat(event) { event.prevent_default() }}
    >
      "Accept correction"
    </button>
  </form>
}

// Accept and Remove take each other's place, so the second half of a double click could undo the
// first.
fn is_repeat(event: PointerEvent) -> Bool { event.click_count > 1 }

view Unresolved(sighting: Sighting) {
  finding = Finding.unresolved(sighting)

  <h2>"{finding_title(study.network, finding)}?"</h2>
  <p class="verdict">
    "Their difference stepped by {sighting.step.millimeters.abs()} mm {when(sighting.step)}. "
    "{why_unresolved(sighting)}, so neither is blamed."
  </p>
  <Witnesses finding={finding} station={sighting.station}/>
  <Witnesses finding={finding} station={sighting.neighbor}/>
  <div class="row">
    <CorrectButton station={sighting.station} step={sighting.step}/>
    <CorrectButton station={sighting.neighbor} step={sighting.step.reversed()}/>
  </div>
}

fn why_unresolved(sighting: Sighting) -> Text {
  match sighting.both_ends().filter(end => is_ruled_out(study.results, end)) {
    [] => "Too few independent neighbors agree on which one moved"
    [end] => "A steady mark rules out {study.network.name(end.station)}, but too few independent "
      + "neighbors agree that {study.network.name(end.neighbor)} moved"
    else => "Steady marks rule out both"
  }
}

view Warned(warning: Warning) {
  step = warning.step
  direction = if step.millimeters > 0 { "higher" } else { "lower" }

  <h2>"{study.network.name(warning.station)} changed across a gap"</h2>
  <p class="verdict">
    "It went out in {month_label(study.network, step.earliest)}, and came back "
    "{step.millimeters.abs()} mm {direction} in {month_label(study.network, step.month)}. "
    "That's too long a gap to be sure that its zero shifted, so this is only a warning."
  </p>
  <Witnesses finding={:warned(warning)} station={warning.station}/>
  <div class="row"><CorrectButton station={warning.station} step={step}/></div>
}

view CorrectButton(station: Size, step: Step) {
  <button on.click={deciding.open(:correct(station, step))}>
    "Correct {study.network.name(station)} by hand"
  </button>
}

view Corrected(correction: Correction) {
  <h2>
    "{study.network.name(correction.station)} is corrected"
    if correction.basis == :hand { " by hand" }
  </h2>
  <p class="verdict">
    "{signed_mm(correction.millimeters)} is added to every reading from "
    "{month_label(study.network, correction.month)} on. The original is drawn in gray."
  </p>
  <Reason reason={correction.reason}/>
  <div class="row">
    <button on.click={if not is_repeat(event) { deciding.open(:revise(correction)) }}>
      "Edit correction"
    </button>
    <RemoveButton label="Remove correction" on.remove={selection.remove(correction)}/>
  </div>
}

view SetAside(span: Span) {
  <h2>"{study.network.name(span.station)} has months set aside"</h2>
  <p class="verdict">
    "Its readings for {months_label(study.network, span.first, span.last)} are left out of the "
    "pairs, the rise after corrections and the exported levels. They're drawn in gray."
  </p>
  <Reason reason={span.reason}/>
  <div class="row"><RemoveButton label="Remove span" on.remove={selection.remove_span(span)}/></div>
}

view Dismissed(dismissal: Dismissal, entry: Finding) {
  subject = entry.subject() else return

  <h2>"{finding_title(study.network, entry)}: dismissed"</h2>
  <p class="verdict">
    "The search finds {describe_subject(study.network, subject)}, which has been dismissed. "
    "No level is changed by that."
  </p>
  <Reason reason={dismissal.reason}/>
  if entry is :blamed(blame) { <DecidingMarks blame={blame}/> }
  <Witnesses finding={entry} station={entry.station()}/>
  if entry.other_station() is some(other) { <Witnesses finding={entry} station={other}/> }
  <div class="row">
    <RemoveButton
      label="Remove dismissal"
      on.remove={selection.remove_dismissal(dismissal, entry)}
    />
  </div>
}

view Lapsed(dismissal: Dismissal) {
  finding = Finding.lapsed(dismissal)

  <h2>"{finding_title(study.network, finding)}: dismissed"</h2>
  <p class="verdict">
    "This dismissal covers nothing now. It was for "
    "{describe_subject(study.network, dismissal.subject)}, and would cover one like that again."
  </p>
  <Reason reason={dismissal.reason}/>
  <div class="row">
    <RemoveButton
      label="Remove dismissal"
      on.remove={selection.remove_dismissal(dismissal, finding)}
    />
  </div>
}

// Another decision may be shown next, so the focus leaves the button, or a held key would remove
// that one too.
view RemoveButton(label: Str, on.remove) {
  <button
    on.click={
      if is_repeat(event) { return }
      on.remove()
      Window.focus("evidence")
    }
  >
    {label}
  </button>
}

view Reason(reason: Str) {
  if reason != "" {
    <section><h3>"Reason"</h3><p class="reason">{reason}</p></section>
  }
}

fn when(step: Step) -> Text {
  month = month_label(study.network, step.month)
  if step.earliest == step.month { return "in {month}" }
  "between {month_label(study.network, step.earliest)} and {month}"
}

view Witnesses(finding: Finding, station: Int) {
  <section>
    <h3>"{study.network.name(station)}, compared with"</h3>
    <ul class="witnesses">
      for heard in testimonies(study.results.survey, finding, station) {
        <li class.counts={heard.stance is :witness | :stepped}>
          <span>
            "{study.network.name(heard.neighbor)} "
            if study.network.stations[heard.neighbor].is_steady {
              <span class="badge">"steady"</span>" "
            }
          </span>
          <small>{heard.stance.label}</small>
          if heard.millimeters is some(millimeters) { <b>" {signed_mm(millimeters)}"</b> }
          if heard.between is some((before, after)) {
            <small class="between">
              " Saw the step between {month_label(study.network, before)} and "
              {month_label(study.network, after)}
            </small>
          }
        </li>
      }
    </ul>
  </section>
}

view Notes(finding: Finding) {
  live notes = notes_near(study.network, study.results.survey.pairs, finding)

  <section>
    <h3>"Maintenance within a year"</h3>
    if @notes.is_empty() {
      <p class="muted">"Nothing was logged here or at a neighbor."</p>
    }
    <ul class="notes">
      for at, note in @notes key at {
        <li class.own={finding.suspects(note.station)}>
          <small>
            "{study.network.name(note.station)} · {month_label(study.network, note.month)}"
          </small>
          <p>{note.text}</p>
        </li>
      }
    </ul>
  </section>
}
