// Which visit is selected, and what the pointer and the keys do to it.
import widgets/toasts
import ./desk
import ./plan { Plan, Visit }
import ./playback
import ./project { Project }
import ./rebooking
import ./units

// The part of a visit that's held. `onward` is its middle, with all the later visits.
pub type Grip = start | middle | end | onward

// A drag goes from the project as it was when the pointer went down.
data Drag { before: Project, visit: Visit, grip: Grip, from_tick: Int }

var selected_id: Int? = none
var drag: Drag? = none

pub live selected = desk.plan.visits.first_where(visit => @selected_id == visit.id)

// A drag is over if something else changes the project, such as Undo or another tab.
pub live is_dragging = @drag is some(held) and held.before == desk.project

pub fn select(id: Int?) { @selected_id = id }

pub fn grab(id: Int, grip: Grip, tick: Int) {
  visit = desk.project.plan.find(id) else return
  @selected_id = id
  @drag = Drag { before: desk.project, visit, grip, from_tick: tick }
  playback.seek(visit.start)
}

pub fn drag_to(tick: Int, combine: Size) {
  held = @drag else return
  if not @is_dragging { return }
  var moved = copy held.before.plan
  shift(edit moved, held.visit, held.grip, tick - held.from_tick, combine)
  desk.show_trial(moved)
  show_edge(held.grip)
}

pub fn drop() {
  if @is_dragging { desk.commit(Project { ..desk.project, plan: desk.plan }) }
  cancel_drag()
}

pub fn cancel_drag() {
  @drag = none
  desk.show_trial(none)
}

fn shift(edit plan: Plan, visit: Visit, grip: Grip, ticks: Int, combine: Size) {
  match grip {
    :start => plan.trim_start(visit.id, visit.start + ticks)
    :middle => plan.slide(visit.id, combine, visit.start + ticks)
    :end => plan.trim_end(visit.id, visit.end + ticks)
    :onward => plan.slide_onward(visit.id, ticks)
  }
}

// The picture shows the moment that's being moved, so one can see where the machines are then.
fn show_edge(grip: Grip) {
  if @selected is some(visit) {
    playback.seek(if grip == :end { visit.end } else { visit.start })
  }
}

pub fn nudge(grip: Grip, ticks: Int) {
  cancel_drag()
  visit = @selected else return
  desk.change_plan(plan => shift(edit plan, visit, grip, ticks, visit.combine))
  show_edge(grip)
}

pub fn move_to_combine(combine: Int) {
  cancel_drag()
  visit = @selected else return
  if 0 <= combine < desk.farm.combines.size {
    desk.change_plan(plan => plan.slide(visit.id, combine, visit.start))
  }
}

pub fn remove() {
  cancel_drag()
  visit = @selected else return
  desk.change_plan(plan => plan.remove(visit.id))
  @selected_id = none
}

// A new visit is long enough to empty a full tank, or shorter if that lets it start when it's asked
// to.
pub fn add(combine: Size, tick: Int) {
  cancel_drag()
  (farm, id) = (desk.farm, desk.plan.unused_id())
  to_empty =
    units.grain(farm.combines[combine].tank).ceil_div(units.grain_per_tick(farm.combine_auger))
  free = desk.plan.visits.first_where(visit => visit.end > tick).map(next => next.start - tick)
  ticks = if free is some(gap) and gap > 0 { min(gap, to_empty) } else { to_empty }
  desk.change_plan(plan => _ =
    plan.book_near(Visit { id, combine, start: tick, end: tick + ticks }))
  @selected_id = id
  show_edge(:start)
}

pub fn rebook_late_visits() {
  cancel_drag()
  late = desk.plan.visits.count(visit => rebooking.is_late(desk.preview, visit))
  rebooked = rebooking.rebook(desk.farm, desk.plan)
  removed = desk.plan.visits.size - rebooked.visits.size
  desk.change_plan(plan => plan = rebooked)
  toasts.show("{late.with_noun("visit was", "visits were")} rebooked.")
  if removed > 0 {
    toasts.show(
      "{removed.with_noun("visit that takes no grain was", "visits that take no grain were")} removed, for lack of time in the 24 hours.",
      kind: :warning,
      duration: 10s,
    )
  }
}
