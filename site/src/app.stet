import icons { Icon }
import widgets/tooltips
import ./views/charts { Charts }
import ./views/evidence { Evidence }
import ./views/finding_list { FindingList }
import ./views/rise { RiseSummary, RiseTable }

view Page() {
  <div class="app">
    <header class="masthead">
      <h1><Icon name={icons.ruler}/>"Which Gauge Moved"</h1>
    </header>
    <main>
      <div class="left"><FindingList/></div>
      <div class="middle"><RiseSummary/><Charts/><RiseTable/></div>
      <Evidence/>
    </main>
    <tooltips.Tooltips/>
  </div>
}
