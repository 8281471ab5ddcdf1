// The cart's visits, as blocks that lie over the combines' tracks.
import icons { Icon }
import ./axis { Axis }
import ./desk
import ./editing { Grip }
import ./outcome { Outcome, Stretch }
import ./plan { Visit }
import ./playback
import ./pressing
import ./story { story_of }
import ./units
import ./words

pub view Visits(axis: Axis) {
  for errand in desk.preview.errands key errand.start {
    if errand.job is :call(number) {
      <div
        class="block call"
        style.left="{axis.percent(errand.start)}%"
        style.width="{axis.percent(errand.end - errand.start)}%"
        style.--row={number}
        data-tip="Not planned: the visits have run out, so the driver comes when the combine stops."
      >
        <span class="tab"><span class="amount">"{units.bushels(errand.grain)}"</span></span>
      </div>
    }
  }
  for position, visit in desk.plan.visits {
    <VisitBlock axis={axis} visit={visit} position={position}/>
  }
}

view VisitBlock(axis: Axis, visit: Visit, position: Int) {
  live outcome = Outcome(desk.preview, visit)
  live story = story_of(@outcome, desk.preview, visit)
  live is_selected = editing.selected?.id == visit.id

  // It's drawn first, so that it never keeps the pointer from a box.
  if @outcome.late_run is some(Stretch { start, end }) {
    tip = "Visit {position + 1} really runs {words.exact_times(desk.farm, start, end)}"
    <div
      class="late-run"
      class.selected={@is_selected}
      role="img"
      style.left="{axis.percent(start)}%"
      style.width="{axis.percent(end - start)}%"
      style.--row={visit.combine}
      aria-label={tip}
      data-tip={tip}
    ></div>
  }
  <button
    id="visit-{visit.id}"
    class="plain block visit"
    aria-pressed={@is_selected}
    data-manner={@outcome.manner.name}
    style.left="{axis.percent(visit.start)}%"
    style.width="{axis.percent(visit.ticks())}%"
    style.--row={visit.combine}
    style.--later-visits={desk.plan.visits.size - 1 - position}
    aria-label="Visit {position + 1}"
    aria-description="{words.combine(visit.combine)} at {words.exact_time(desk.farm, visit.start)}. {@story}"
    on.focus={editing.select(visit.id)}
    on.pointerdown={if event.target_is_self { pressing.note_target(visit.id, :box) }}
    on.mousedown={pressing.focus_visit_taken(event, visit.id)}
    on.keydown={use_key(event, visit)}
  >
    <span class="tab"><span class="amount">"{units.bushels(@outcome.grain)}"</span></span>
    if visit.then_to_trucks { <Icon class="then" name={icons.truck}/> }
    <span
      class="handle start"
      on.pointerdown={pressing.note_target(visit.id, :start_handle)}
    ></span>
    <span class="handle end" on.pointerdown={pressing.note_target(visit.id, :end_handle)}></span>
  </button>
}

fn use_key(key: KeyEvent, visit: Visit) {
  if key.alt or key.ctrl or key.meta { return }
  grip: Grip = if key.shift { :end } else { :middle }
  editing.select(visit.id)
  desk.note_key(key.repeat)
  match key.key {
    "ArrowLeft" => editing.nudge(grip, -1)
    "ArrowRight" => editing.nudge(grip, 1)
    "ArrowUp" => editing.move_to_combine(visit.combine - 1)
    "ArrowDown" => editing.move_to_combine(visit.combine + 1)
    " " => playback.toggle()
    "Backspace" => editing.remove()
    // Tab would select each of the later visits on its way to this one's controls.
    "Enter" => Window.focus("visit-story")
    else => return
  }

  key.prevent_default()

  // The page's frame would take it for the start of another hold.
  key.stop_propagation()
}
