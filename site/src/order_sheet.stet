// The dialog that shows the cart driver's order, and prints it.
import icons { Icon }
import extra/data_table { column }
import widgets/dialog
import ./background
import ./desk
import ./dialog_header { DialogHeader }
import ./farm { LateRule }
import ./instructions { lines_for }
import ./outcome { count_without_grain }
import ./spread { Spread, spread_of }
import ./words
import ./working { Working }
import ./yield_words { spread_words }

pub view OrderSheet(on.close) {
  var is_ready = false
  var spread: Spread? = none

  task try_yields {
    restart on desk.farm, desk.plan

    @is_ready = false
    (farm, plan) = (desk.farm, desk.plan)
    @spread = await background.run(() => spread_of(farm, plan))
    @is_ready = true
  }

  <dialog.Dialog class="order" aria-label="Driver's order" on.close={on.close()}>
    <DialogHeader title="Cart driver's order" on.close={on.close()}>
      // If it were disabled outright, it couldn't take the focus as the dialog opens.
      <button
        class="primary"
        aria-disabled={not @is_ready}
        on.click={if @is_ready { Window.print() }}
      >
        <Icon name={icons.printer}/>"Print"
      </button>
    </DialogHeader>
    // None of the order is drawn before its range, so that no print can go without it.
    if @is_ready {
      <Briefing spread={@spread}/>
      <Steps/>
    } else {
      <Working doing="Harvesting the field at each yield…"/>
    }
  </dialog.Dialog>
}

view Steps() {
  live columns = [
    column("step", "Step", sortable: false, width: 56),
    column("time", "Time", sortable: false, width: 160),
    column("booked", "Booked", sortable: false, width: 120),
    column("go_to", "Go to", sortable: false, width: 104),
    column("place", "Where", sortable: false, width: 124),
    column("task", "What to do", sortable: false),
    column("bushels", "Bushels", sortable: false, width: 84, numeric: true),
    column("in_cart", "In the cart", sortable: false, width: 92, numeric: true),
  ]
  live lines = lines_for(desk.farm, desk.plan, desk.preview)
  live table = data_table.table(@lines, line => line.step, @columns, is_paged: false)

  <data_table.Table table={@table} label="Steps">
    // The table's own body draws just the rows in view, and printing it when it had been scrolled
    // sometimes left those out.
    view body() {
      for index, row in @table.page key row.id {
        <data_table.TableRow table={@table} index={index} row={row}>
          view cell(line, field) {
            match field {
              "booked" => <span class="booking">{line.booked}</span>
              "go_to" => <b class.haul={line.is_haul}>{line.go_to}</b>
              "place" => <span class="place">{line.place}</span>
              "task" => <span class="task">{line.task}</span>
              "bushels" => "{if line.is_haul { "−" } else { "+" }}{line.bushels.abs().with_commas()}"
              "in_cart" => "{line.in_cart.with_commas()}"
              else => "{@table.cell_text(line, field)}"
            }
          }
        </data_table.TableRow>
      }
    }
  </data_table.Table>
}

table what_to_do_if_late(rule: LateRule) -> Str {
  :by_clock => "Leave a combine when its visit's time is up, and drop a visit whose time has passed."
  :in_order => "Make every visit in turn, and none early. It has its whole length from its first grain, unless the tank empties or the cart fills. Skip one only if its combine is done and empty."
}

view Briefing(spread: Spread?) {
  live left_out = count_without_grain(desk.preview, desk.plan)

  farm = desk.farm

  <p class="briefing">
    if not farm.field_name.is_empty() { <b>"{farm.field_name}. "</b> }
    "Start at {words.time(farm, 0)} from the {farm.gate.label.lower_ascii()}. "
    if desk.preview.cut_at is some(tick) { "The field should be cut by {words.time(farm, tick)}. " }
    "Passes are counted from the north side. Keep to cut ground, and leave for each step as soon as "
    "the last is done. Time is when grain should move, and Booked is what the rule below goes by."
  </p>
  <p class="briefing if-late">
    <b>"If you're late, {farm.when_late.label.lower_ascii()}. "</b>
    {what_to_do_if_late(farm.when_late)}
  </p>
  if spread is some(finishes) {
    <p class="briefing spread">
      "The times below are for {farm.yield} bushels an acre. {spread_words(farm, finishes)}"
    </p>
  }
  if desk.preview.delivered_at is none {
    <p class="alert warning">
      "This covers only the first 24 hours, and the harvest takes longer."
    </p>
  }
  if @left_out > 0 {
    <p class="alert warning">
      "Left out, since no grain would move: {@left_out.with_noun("visit", "visits")}."
    </p>
  }
}
