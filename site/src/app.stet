// The page's frame, which holds the panels and opens the dialogs.
import icons { Drawing, Icon }
import site
import widgets/dialog
import widgets/menus
import widgets/shortcuts
import widgets/toasts
import widgets/tooltips
import ./commands
import ./compare { Compare }
import ./desk
import ./editing
import ./field_map { FieldMap }
import ./help { Help }
import ./inspector { Inspector, PlanButtons }
import ./ledger { Ledger }
import ./order_sheet { OrderSheet }
import ./project { example_farms }
import ./settings { Settings }
import ./suggesting
import ./summary { Summary }
import ./timeline { Timeline }
import ./transport { Transport }
import ./yield_check { YieldCheck }

const config = site.Config { base: "./" }

// The project is never replaced unless the manager has just said yes.
claim before desk.replace_project(_) { dialog.confirm returned true }

// All else that saves it starts from the project that's open.
claim never uses desk.commit except [
  desk.replace_project,
  desk.change_plan,
  desk.change_farm,
  editing.drop,
  suggesting.replan,
  compare.Compare,
]

type Sheet = compare | yield_check | order | help

var open_sheet: Sheet? = none

view Page() {
  var listener = shortcuts.Listener()

  fn use_key(key: KeyEvent) {
    desk.note_key(key.repeat)
    if @listener.press(key, commands.all) is some(id) { commands.run(id) }
  }

  <div
    class="app"
    on.keydown={use_key(event)}
    on.keyup={desk.end_hold()}
    on.pointerdown={desk.end_hold()}
  >
    <TopBar/>
    if desk.is_unreadable {
      <p class="alert warning">"Your saved plan couldn't be read, so this is the example."</p>
    }
    <main class="workspace">
      <Settings/>
      <FieldMap/>
      <Ledger/>
      <section class="panel editor" aria-label="Timeline">
        <div class="toolbar"><Transport/><Summary/><PlanButtons/></div>
        <Timeline/>
        <Inspector/>
      </section>
    </main>
    if @open_sheet is some(sheet) {
      match sheet {
        :compare => <Compare on.close={@open_sheet = none}/>
        :yield_check => <YieldCheck on.close={@open_sheet = none}/>
        :help => <Help on.close={@open_sheet = none}/>
        :order => <OrderSheet on.close={@open_sheet = none}/>
      }
    }
    <dialog.ConfirmDialog/>
    <tooltips.Tooltips popup_class="tip"/>
    <toasts.ToastList/>
  </div>
}

view TopBar() {
  <header class="top">
    <h1><Icon name={icons.tractor}/>"Combine and Cart Timeline"</h1>
    <IconButton
      label="Undo"
      icon={icons.undo_2}
      disabled={not desk.can_undo}
      on.click={desk.step_back()}
    />
    <IconButton
      label="Redo"
      icon={icons.redo_2}
      disabled={not desk.can_redo}
      on.click={desk.step_forward()}
    />
    <IconButton label="How it works" icon={icons.circle_help} on.click={@open_sheet = :help}/>
    <menus.Menu popup_label="Examples">
      view label() { "Examples" <Icon name={icons.chevron_down}/> }
      for farm in example_farms key farm.field_name {
        <menus.MenuItem on.click={suggesting.offer_example(farm)}>
          "{farm.field_name}: {farm.acres().to_fixed(0)} acres, {farm.combines.size} combines"
        </menus.MenuItem>
      }
    </menus.Menu>
    <button on.click={@open_sheet = :compare}><Icon name={icons.scale}/>"Compare"</button>
    <button on.click={@open_sheet = :yield_check}><Icon name={icons.wheat}/>"Yield check"</button>
    <button on.click={@open_sheet = :order}><Icon name={icons.printer}/>"Driver's order"</button>
  </header>
}

view IconButton(label: Str, icon: Drawing, ...button) {
  <button class="icon ghost" aria-label={label} data-tip={label} ...><Icon name={icon}/></button>
}
