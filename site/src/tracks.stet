// What each machine does and holds over time, as a row of the timeline.
import ./axis { Axis, load_outline }
import ./desk
import ./track { Level }
import ./units
import ./words

pub view CombineTrack(axis: Axis, number: Int) {
  track = desk.preview.combines[number]

  <div class="track combine-track">
    for blocked in desk.preview.spouts_blocked[number] key blocked.start {
      if blocked.what {
        <Stretch axis={axis} start={blocked.start} end={blocked.end} class="blocked"/>
      }
    }
    <Load axis={axis} levels={track.levels} bushels={desk.farm.combines[number].tank}/>
    for span in track.spans key span.start {
      if not span.what.is_stop { continue }
      <Stretch
        axis={axis}
        start={span.start}
        end={span.end}
        class="bar stop"
        class.unloading={span.what == :stopped_to_unload}
        label={if span.what == :full { "Full" } else { "" }}
        data-tip={tip(span.what.label, span.start, span.end)}
      />
    }
  </div>
}

pub view CartTrack(axis: Axis) {
  <div class="track cart-track">
    <Load axis={axis} levels={desk.preview.cart.levels} bushels={desk.farm.cart_capacity}/>
    for span in desk.preview.cart.spans key span.start {
      if span.what is :idle | :following | :loading { continue }
      <Stretch
        axis={axis}
        start={span.start}
        end={span.end}
        class="bar"
        class.driving={span.what is :to_combine | :to_trucks}
        class.filling={span.what == :filling_truck}
        class.stop={span.what == :no_truck}
        label={if span.what == :no_truck { "No truck" } else { "" }}
        data-tip={tip(span.what.label, span.start, span.end)}
      />
    }
  </div>
}

pub view TruckTrack(axis: Axis, number: Int) {
  track = desk.preview.trucks[number]

  <div class="track truck-track">
    <Load axis={axis} levels={track.levels} bushels={desk.farm.truck_capacity}/>
    for span in track.spans key span.start {
      if span.what is :parked | :filling { continue }
      <Stretch
        axis={axis}
        start={span.start}
        end={span.end}
        class="trip"
        class.back={span.what == :returning}
        label={span.what.label}
        data-tip={tip(span.what.label, span.start, span.end)}
      />
    }
  </div>
}

fn tip(label: Str, start: Int, end: Int) -> Text {
  "{label}: {words.duration(end - start)} from {words.exact_time(desk.farm, start)}"
}

view Stretch(axis: Axis, start: Int, end: Int, label: Str = "", ...div) {
  <div
    class="stretch"
    style.left="{axis.percent(start)}%"
    style.width="{axis.percent(end - start)}%"
    ...
  >
    if not label.is_empty() { <span>{label}</span> }
  </div>
}

view Load(axis: Axis, levels: List<Level>, bushels: Int) {
  <svg class="load" viewBox="0 0 {axis.ticks} 100" preserveAspectRatio="none" aria-hidden="true">
    <polygon points={load_outline(levels, units.grain(bushels))}/>
  </svg>
}
