// The dialog that shows what a wrong yield would cost, under each rule for a late driver.
import extra/data_table { column }
import widgets/dialog
import ./background
import ./desk
import ./dialog_header { DialogHeader }
import ./farm { LateRule }
import ./finishes { Finishes }
import ./words
import ./working { Working }
import ./yield_table { Row }
import ./yield_verdict { Check }
import ./yield_words { verdict_words }

pub view YieldCheck(on.close) {
  var check: Check? = none

  task try_yields {
    restart on desk.project

    @check = none
    (farm, plan) = (desk.farm, desk.project.plan)
    @check = await background.run(() => Check(farm, plan))
  }

  fn switch_to(rule: LateRule) {
    desk.change_farm(it => it.when_late = rule)
    on.close()
  }

  <dialog.Dialog class="yield-check" aria-label="Yield check" on.close={on.close()}>
    <DialogHeader title="What if the yield is off?" on.close={on.close()}/>
    if @check is some(Check { verdict, rows }) {
      <div class="advice">
        <p class="verdict" role="status">{verdict_words(desk.farm, verdict)}</p>
        if verdict.winner != desk.farm.when_late {
          <button class="primary" on.click={switch_to(verdict.winner)}>
            "Switch to {verdict.winner.label}"
          </button>
        }
      </div>
      <Figures rows={rows}/>
      <p class="caution">
        "The times are when the field is cut. Missed counts your visits by the clock, and Most late "
        "is the most that any starts late in order. The rule in use is {desk.farm.when_late.label}. "
        "The verdict covers every whole yield in the range, and the table has a row for each "
        "column's latest finish."
      </p>
      <Finishes rows={rows}/>
    } else {
      <Working doing="Harvesting the field at each yield…"/>
    }
  </dialog.Dialog>
}

view Figures(rows: List<Row>) {
  live columns = [
    column("yield", "Yield", sortable: false, width: 104, numeric: true),
    column("by_clock", "By the clock", sortable: false, numeric: true),
    column("missed", "Missed", sortable: false, width: 76, numeric: true),
    column("in_order", "In order", sortable: false, numeric: true),
    column("most_late", "Most late", sortable: false, width: 112, numeric: true),
    column("no_visits", "No visits", sortable: false, numeric: true),
  ]
  live table = data_table.table(rows, row => "{row.yield}", @columns, is_paged: false)

  <data_table.Table table={@table} label="Yields">
    view cell(row, field) {
      match field {
        "yield" => {
          if row.yield == desk.farm.yield { <small class="set">"As set: "</small> }
          "{row.yield}"
        }
        "by_clock" => "{words.finish(desk.farm, row.by_clock)}"
        "in_order" => "{words.finish(desk.farm, row.in_order)}"
        "no_visits" => "{words.finish(desk.farm, row.no_visits)}"
        "most_late" => if row.most_late == 0 { "none" } else { {words.duration(row.most_late)} }
        else => "{@table.cell_text(row, field)}"
      }
    }
  </data_table.Table>
}
