import widgets/tooltips
import ./views/charts { Charts }
import ./views/evidence { Evidence }
import ./views/finding_list { FindingList }
import ./views/masthead { Masthead }
import ./views/rise { RiseSummary, RiseTable }

view Page() {
  <div class="app">
    <Masthead/>
    <main>
      <div class="left"><FindingList/></div>
      <div class="middle"><RiseSummary/><Charts/><RiseTable/></div>
      <Evidence/>
    </main>
    <tooltips.Tooltips/>
  </div>
}
