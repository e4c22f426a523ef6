import icons { Icon }
import widgets/tooltips
import ./views/charts { Charts }

view Page() {
  <div class="app">
    <header class="masthead">
      <h1><Icon name={icons.ruler}/>"Which Gauge Moved"</h1>
    </header>
    <main><div class="middle"><Charts/></div></main>
    <tooltips.Tooltips/>
  </div>
}
