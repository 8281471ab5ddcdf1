import icons { Icon }
import site
import widgets/shortcuts
import widgets/toasts
import widgets/tooltips
import ./commands
import ./desk
import ./field_map { FieldMap }
import ./inspector { Inspector, PlanButtons }
import ./ledger { Ledger }
import ./settings { Settings }
import ./summary { Summary }
import ./timeline { Timeline, ZoomButtons }
import ./transport { Transport }

const config = site.Config { base: "./" }

view Page() {
  var listener = shortcuts.Listener()

  <div
    class="app"
    on.keydown={if @listener.press(event, commands.all) is some(id) { commands.run(id) }}
  >
    <header class="top">
      <h1><Icon name={icons.tractor}/>"Combine and Cart Timeline"</h1>
      <button
        class="icon ghost"
        aria-label="Undo"
        data-tip="Undo"
        disabled={not desk.can_undo}
        on.click={desk.step_back()}
      >
        <Icon name={icons.undo_2}/>
      </button>
      <button
        class="icon ghost"
        aria-label="Redo"
        data-tip="Redo"
        disabled={not desk.can_redo}
        on.click={desk.step_forward()}
      >
        <Icon name={icons.redo_2}/>
      </button>
    </header>
    <main class="workspace">
      <Settings/>
      <FieldMap/>
      <Ledger/>
      <section class="panel editor" aria-label="Timeline">
        <div class="toolbar"><Transport/><Summary/><PlanButtons/><ZoomButtons/></div>
        <Timeline/>
        <Inspector/>
      </section>
    </main>
    <tooltips.Tooltips/>
    <toasts.ToastList/>
  </div>
}
