import widgets/tooltips
import ./rules/work { Work }
import ./state/deciding
import ./state/study
import ./views/load_dialog { LoadDialog }
import ./views/charts { Charts }
import ./views/decision_dialog { DecisionDialog }
import ./views/evidence { Evidence }
import ./views/finding_list { FindingList }
import ./views/masthead { Masthead }
import ./views/rise { RiseSummary, RiseTable }

// What's saved only changes by a decision, by removing one or by loading, and only the dialog
// loads.
claim never uses Storage.set except [
  study.accept,
  study.correct,
  study.revise,
  study.remove,
  study.set_aside,
  study.remove_span,
  study.dismiss,
  study.remove_dismissal,
  study.load,
]

claim never uses Work.load except [LoadDialog]

// Nor can any of those wipe the work by saving a new one in its place.
claim never uses Work.new except [study.first_visit]

view Page() {
  <div class="app">
    <Masthead/>
    <main>
      <div class="left"><FindingList/></div>
      <div class="middle"><RiseSummary/><Charts/><RiseTable/></div>
      <Evidence/>
    </main>
    if deciding.form is some(form) { <DecisionDialog form={form}/> }
    <tooltips.Tooltips/>
  </div>
}
