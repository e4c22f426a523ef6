// Every step in the network, in order of time.
import icons { Icon }
import ../rules/findings { Finding }
import ../state/deciding
import ../state/selection
import ../state/study
import ./wording { finding_title, month_label, months_label, signed_mm, tone }

pub view FindingList() {
  <section class="panel" aria-label="Steps">
    <header>
      <h2>"Steps"</h2>
      <span class="muted tally" role="status">
        "{study.findings.count(it => it is :blamed(_))} to review, {study.ledger.entries.size} corrected"
      </span>
    </header>
    if study.findings.is_empty() { <p class="muted">"No pair of neighbors shows a step."</p> }
    <ol class="findings">
      for at, finding in study.findings key at { <li><FindingButton finding={finding}/></li> }
    </ol>
    <div class="row decide">
      <button class="small" on.click={deciding.open(:correct(selection.station, none))}>
        <Icon name={icons.pencil}/>"Correct by hand"
      </button>
      <button class="small" on.click={deciding.open(:set_aside(selection.station))}>
        <Icon name={icons.calendar_off}/>"Set months aside"
      </button>
    </div>
  </section>
}

view FindingButton(finding: Finding) {
  <button
    class="plain {tone(finding)}"
    aria-current={selection.finding == finding}
    on.click={selection.choose_finding(finding)}
  >
    match finding {
      :blamed(blame) if blame.step.millimeters > 0 => <Icon name={icons.arrow_up}/>
      :blamed(_) => <Icon name={icons.arrow_down}/>
      :unresolved(_) => <Icon name={icons.scale}/>
      :warned(_) => <Icon name={icons.triangle_alert}/>
      :corrected(correction) if correction.basis == :hand => <Icon name={icons.pencil}/>
      :corrected(_) => <Icon name={icons.check}/>
      :set_aside(_) => <Icon name={icons.calendar_off}/>
      :dismissed(_, _) | :lapsed(_) => <Icon name={icons.x}/>
    }
    <b>{finding_title(study.network, finding)}</b>
    <small>"{date(finding)} · {summary(finding)}"</small>
  </button>
}

fn date(finding: Finding) -> Text {
  if finding is :set_aside(span) { return months_label(study.network, span.first, span.last) }
  month_label(study.network, finding.month())
}

fn summary(finding: Finding) -> Text {
  match finding {
    :blamed(blame) => "{signed_mm(blame.step.millimeters)} · {blame.witnesses.size} agree"
    :unresolved(sighting) => "{sighting.step.millimeters.abs()} mm · unresolved"
    :warned(warning) => "{signed_mm(warning.step.millimeters)} · across a gap"
    :corrected(correction) => "corrected by {signed_mm(correction.millimeters)}"
      + if correction.basis == :hand { " · by hand" } else { "" }
    :set_aside(_) => "set aside"
    :dismissed(_, entry) => "{summary(entry)} · dismissed"
    :lapsed(_) => "dismissal · covers nothing now"
  }
}
