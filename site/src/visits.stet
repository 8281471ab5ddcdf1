// The cart's visits, as blocks that lie over the combines' tracks.
import icons { Icon }
import ./axis { Axis }
import ./desk
import ./outcome { Outcome }
import ./plan { Visit }
import ./units
import ./words

pub view Visits(axis: Axis) {
  for errand in desk.preview.errands key errand.start {
    if errand.job is :call(number) {
      <div
        class="block call"
        style.left="{axis.percent(errand.start)}%"
        style.width="{axis.percent(errand.end - errand.start)}%"
        style.--row={number}
        data-tip="Not planned: the visits have run out, so the driver comes when the combine stops."
      >
        <span class="tab"><span class="amount">"{units.bushels(errand.grain)}"</span></span>
      </div>
    }
  }
  for position, visit in desk.plan.visits {
    <VisitBlock axis={axis} visit={visit} position={position}/>
  }
}

view VisitBlock(axis: Axis, visit: Visit, position: Int) {
  live outcome = Outcome(desk.preview, visit)

  <button
    class="plain block visit"
    data-manner={@outcome.manner.name}
    style.left="{axis.percent(visit.start)}%"
    style.width="{axis.percent(visit.ticks())}%"
    style.--row={visit.combine}
    aria-label="Visit {position + 1}"
    aria-description="{words.combine(visit.combine)} at {words.exact_time(desk.farm, visit.start)}. {@outcome.story}"
  >
    <span class="tab"><span class="amount">"{units.bushels(@outcome.grain)}"</span></span>
    if visit.then_to_trucks { <Icon class="then" name={icons.truck}/> }
  </button>
}
