import icons { Icon }
import site
import widgets/tooltips
import ./field_map { FieldMap }
import ./ledger { Ledger }
import ./summary { Summary }
import ./timeline { Timeline, ZoomButtons }
import ./transport { Transport }

const config = site.Config { base: "./" }

view Page() {
  <div class="app">
    <header class="top">
      <h1><Icon name={icons.tractor}/>"Combine and Cart Timeline"</h1>
    </header>
    <main class="workspace">
      <FieldMap/>
      <Ledger/>
      <section class="panel editor" aria-label="Timeline">
        <div class="toolbar"><Transport/><Summary/><ZoomButtons/></div>
        <Timeline/>
      </section>
    </main>
    <tooltips.Tooltips/>
  </div>
}
