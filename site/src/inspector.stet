// The strip under the timeline, which explains the selected visit, or else the colors.
import icons { Icon }
import widgets/menus
import ./desk
import ./editing { Grip }
import ./outcome { Manner, Outcome }
import ./plan { Plan, Visit }
import ./playback
import ./rebooking { is_late }
import ./story { story_of }
import ./suggesting
import ./words

pub view PlanButtons() {
  <div class="buttons">
    <menus.Menu popup_label="Add a visit at the playhead">
      view label() { <Icon name={icons.plus}/>"Add a visit" }
      for number in 0..desk.farm.combines.size {
        <menus.MenuItem on.click={editing.add(number, playback.tick)}>
          "{words.combine(number)}, at the playhead"
        </menus.MenuItem>
      }
    </menus.Menu>
    <button
      class.due={desk.project.is_stale}
      aria-busy={suggesting.is_busy}
      data-tip="Replaces all the visits, if it finds better. You can undo it."
      on.click={suggesting.replan(Plan())}
    >
      <Icon name={icons.wand_sparkles}/>"Suggest visits"
    </button>
    if desk.farm.when_late == :in_order {
      <button
        disabled={not desk.plan.visits.any(visit => is_late(desk.preview, visit))}
        data-tip="Books each late visit for when it really starts. You can undo it."
        on.click={editing.rebook_late_visits()}
      >
        <Icon name={icons.clock_check}/>"Rebook late visits"
      </button>
    }
  </div>
}

pub view Inspector() {
  <div class="inspector" on.keydown.escape={return_to_visit(event)}>
    if editing.selected is some(visit) { <VisitDetails visit={visit}/> } else { <Legend/> }
  </div>
}

// Enter on a visit brings the focus here, and Escape takes it back with the visit still selected.
fn return_to_visit(key: KeyEvent) {
  visit = editing.selected else return
  Window.focus("visit-{visit.id}")
  key.stop_propagation()
}

view VisitDetails(visit: Visit) {
  live number = (desk.plan.position(visit.id) else 0) + 1

  <p id="visit-story" class="story" role="status" tabindex="-1">
    <b>"Visit {@number}, {words.combine(visit.combine)}. "</b>
    {story_of(Outcome(desk.preview, visit), desk.preview, visit)}
  </p>
  <Edge name="Start" grip={:start} tick={visit.start}/>
  <Edge name="End" grip={:end} tick={visit.end}/>
  <label>
    <input
      type="checkbox"
      checked={visit.then_to_trucks}
      on.change={set_then_to_trucks(visit.id, checked)}
    />
    "Then to the trucks"
  </label>
  <button
    class="small"
    data-tip="Keeps this visit and those before it, and looks for better ones after it."
    on.click={suggesting.replan(desk.plan.up_to(visit.id))}
  >
    "Replan after this"
  </button>
  <button
    class="icon ghost small"
    aria-label="Delete visit"
    data-tip="Delete"
    on.click={editing.remove()}
  >
    <Icon name={icons.trash_2}/>
  </button>
}

fn set_then_to_trucks(id: Int, is_on: Bool) {
  desk.change_plan(plan => plan.set_then_to_trucks(id, is_on))
}

view Edge(name: Str, grip: Grip, tick: Int) {
  <div class="edge">
    <small>{name}</small>
    <button class="icon ghost small" aria-label="{name} earlier" on.click={editing.nudge(grip, -1)}>
      <Icon name={icons.chevron_left}/>
    </button>
    <time>{words.exact_time(desk.farm, tick)}</time>
    <button class="icon ghost small" aria-label="{name} later" on.click={editing.nudge(grip, 1)}>
      <Icon name={icons.chevron_right}/>
    </button>
  </div>
}

view Legend() {
  <p class="story">
    if desk.project.is_stale {
      <b>"The settings have changed since visits were last suggested. "</b>
      "Slide them, or press Suggest visits."
    } else {
      <b>"Drag a visit to slide it, or its edges to trim it. "</b>
      "Double-click a track to add one."
    }
  </p>
  <ul class="legend">
    for manner in Manner.all { <li><i data-manner={manner.name}></i>{manner.label}</li> }
    if desk.farm.when_late == :in_order { <li><i class="late"></i>"When a late visit runs"</li> }
    <li><i class="unplanned"></i>"Unplanned call"</li>
    <li><i class="stopped"></i>"Held up"</li>
    <li><i class="blocked"></i>"Spout faces corn"</li>
    <li><i class="driving"></i>"Cart drives"</li>
    <li><i class="filling"></i>"Fills a truck"</li>
  </ul>
}
