// The timeline: a ruler, a track for each machine, the cart's visits and the playhead.
import icons { Icon }
import page
import ./axis { Axis }
import ./desk
import ./editing
import ./playback
import ./pressing
import ./tracks { CartTrack, CombineTrack, TruckTrack }
import ./units { ticks_per_minute }
import ./visits { Visits }
import ./words

// These are in pixels. The style sheets get them as variables.
const ruler_height = 26
const combine_height = 70

// Zooming in stops when about this much is in view.
const least_ticks_in_view = 8 * ticks_per_minute

// A pointer that moves no more pixels than this is making a click.
const wobble = 3.0

// The scale is kept for as long as a pointer is down, so that the tracks don't shift under it.
data Press { pointer: Int, x: F64, y: F64, axis: Axis, is_on_visit: Bool, has_moved: Bool = false }

var wanted_zoom = 1
var press: Press? = none

live axis = @press?.axis else Axis(max(desk.preview.end(), desk.plan.end()))
live most_zoom = max(1, @axis.ticks / least_ticks_in_view)
live zoom = min(@wanted_zoom, @most_zoom)

pub fn zoom_in() { @wanted_zoom = min(@zoom * 2, @most_zoom) }

pub fn zoom_out() { @wanted_zoom = max(@zoom / 2, 1) }

view ZoomButtons() {
  <div class="zoom">
    <button class="icon ghost" aria-label="Zoom out" disabled={@zoom == 1} on.click={zoom_out()}>
      <Icon name={icons.zoom_out}/>
    </button>
    <button
      class="icon ghost"
      aria-label="Zoom in"
      disabled={@zoom == @most_zoom}
      on.click={zoom_in()}
    >
      <Icon name={icons.zoom_in}/>
    </button>
  </div>
}

pub view Timeline() {
  task keep_playhead_in_view {
    restart on playback.tick, @zoom

    await next_draw()
    if @press is not none { return }
    frame = page.rect("#scroller") else return
    lanes = page.rect("#lanes") else return
    x = lanes.width * @axis.percent(playback.tick) / 100.0
    if frame.x <= lanes.x + x <= frame.x + frame.width { return }
    Window.scroll("scroller", (x - frame.width / 3.0).to_int_clamped(0, 1 << 30), 0)
  }

  <div
    class="timeline"
    style.--ruler-height="{ruler_height}px"
    style.--combine-height="{combine_height}px"
  >
    <Names/>
    <div id="scroller"><Lanes/></div>
  </div>
}

view Names() {
  <div class="names">
    <ZoomButtons/>
    for number in 0..desk.farm.combines.size {
      stopped = desk.preview.stopped_ticks_of(number)
      <div class="combine-name">
        <b>{words.combine(number)}</b>
        <small class.loss={stopped > 0}>
          if stopped > 0 { "Stops {words.duration(stopped)}" } else { "Never stops" }
        </small>
      </div>
    }
    <div class="cart-name"><b>"Cart"</b></div>
    for number in 0..desk.farm.trucks { <div class="truck-name"><b>{words.truck(number)}</b></div> }
  </div>
}

// All of a drag is heard here, since a visit's own element moves about while it's held.
view Lanes() {
  <div
    id="lanes"
    style.--zoom={@zoom}
    on.pointerdown={begin(event)}
    on.pointermove={follow(event)}
    on.pointerup={if is_held(event) { release(editing.drop) }}
    on.pointercancel={if is_held(event) { release(editing.cancel_drag) }}
    on.dblclick={add_visit(event)}
  >
    <Ruler/>
    for number in 0..desk.farm.combines.size { <CombineTrack axis={@axis} number={number}/> }
    <CartTrack axis={@axis}/>
    for number in 0..desk.farm.trucks { <TruckTrack axis={@axis} number={number}/> }
    if desk.preview.cut_at is some(tick) {
      <div class="finish" style.left="{@axis.percent(tick)}%"><span>"Field cut"</span></div>
    }
    <Visits axis={@axis}/>
    <div class="playhead" style.left="{playback.position * 100.0 / F64(@axis.ticks)}%"></div>
  </div>
}

fn begin(event: PointerEvent) {
  visit = pressing.visit_taken(event)
  is_second_finger = @press is not none and not is_held(event)
  if not pressing.can_drag(event) or is_second_finger { return }

  // A finger on an empty part of a track is there to scroll.
  if event.touch and visit is none and event.y > F64(ruler_height) { return editing.select(none) }
  @press = Press {
    pointer: event.id,
    x: event.x,
    y: event.y,
    axis: @axis,
    is_on_visit: visit is not none,
  }

  tick = @axis.tick_at(event.x, event.width)
  if visit is some((id, grip)) {
    editing.grab(id, grip, tick)
  } else {
    if event.y > F64(ruler_height) { editing.select(none) }
    playback.seek(tick)
  }
}

fn is_held(event: PointerEvent) -> Bool { @press?.pointer == event.id }

fn follow(event: PointerEvent) {
  if not is_held(event) { return }
  if edit @press is some(held) and (event.x - held.x).abs() + (event.y - held.y).abs() > wobble {
    held.has_moved = true
  }

  if @press?.has_moved != true { return }
  tick = @axis.tick_at(event.x, event.width)
  if @press?.is_on_visit == true {
    editing.drag_to(tick, row_at(event).clamp(0, desk.farm.combines.size - 1))
  } else {
    playback.seek(tick)
  }
}

fn release(end_drag: fn()) {
  end_drag()
  @press = none
}

// The combine whose track the pointer is on, which is out of range above or below them.
fn row_at(event: PointerEvent) -> Int {
  ((event.y - F64(ruler_height)) / F64(combine_height)).floor().to_int_clamped(-1, 99)
}

// A press on a visit selects it, and one on an empty part of a track clears the selection.
fn add_visit(event: PointerEvent) {
  row = row_at(event)
  if editing.selected is none and 0 <= row < desk.farm.combines.size {
    editing.add(row, @axis.tick_at(event.x, event.width))
  }
}

view Ruler() {
  fn step(key: KeyEvent) {
    ticks = if key.shift { ticks_per_minute } else { 1 }
    match key.key {
      "ArrowLeft" => playback.seek(playback.tick - ticks)
      "ArrowRight" => playback.seek(playback.tick + ticks)
      " " => playback.toggle()
      "Home" => playback.seek(0)
      "End" => playback.seek(desk.preview.end())
      else => return
    }

    key.prevent_default()
  }

  <div
    class="ruler"
    role="slider"
    tabindex="0"
    aria-label="Time"
    aria-valuemin="0"
    aria-valuemax={desk.preview.end()}
    aria-valuenow={playback.tick}
    aria-valuetext={words.exact_time(desk.farm, playback.tick)}
    on.keydown={step(event)}
  >
    for tick in @axis.marks(desk.farm, @zoom) {
      <span style.left="{@axis.percent(tick)}%">{words.short_time(desk.farm, tick)}</span>
    }
  </div>
}
