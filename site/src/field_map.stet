// The preview's picture of the field, its roads and its machines.
import icons { Icon }
import ./desk
import ./farm { Gate }
import ./machines { CartShape, CombineShape, CombineTag, TruckShape }
import ./playback
import ./scene { Pose, Scale }

const road_width = 28.0

// The roads run on this far, so that their ends never come into view.
const far = 9000.0

pub view FieldMap() {
  var is_close_up = false
  live scale = Scale(playback.now.ground, @is_close_up)
  live cart = @scale.cart(playback.now, playback.next, playback.fraction)
  live left = if @is_close_up { @cart.x - scene.width / 2.0 } else { 0.0 }
  live top = if @is_close_up { @cart.y - scene.height / 2.0 } else { 0.0 }

  <section class="map" aria-label="Field">
    <svg viewBox="{@left.to_fixed(1)} {@top.to_fixed(1)} {scene.width} {scene.height}">
      <Roads scale={@scale}/>
      <Crop scale={@scale}/>
      <Gates scale={@scale}/>
      <Trucks scale={@scale}/>
      <CartShape
        pose={@cart}
        size={@scale.machine_size()}
        fullness={share(playback.now.cart.load, playback.now.cart.capacity)}
      />
      <Combines scale={@scale}/>
    </svg>
    <button
      class="small close-up"
      aria-pressed={@is_close_up}
      on.click={@is_close_up = not @is_close_up}
    >
      <Icon name={icons.scan_search}/>"Follow the cart"
    </button>
  </section>
}

fn share(part: Int, whole: Int) -> F64 { F64(part) / F64(whole) }

view Roads(scale: Scale) {
  roads = "M{scale.west_road()} {-far}V{far}M{-far} {scale.south_road()}H{far}"

  <path class="shoulder" d={roads} stroke-width={road_width + 6.0}/>
  <path class="road" d={roads} stroke-width={road_width}/>
}

view Crop(scale: Scale) {
  live row_height = scale.lane_height() / if scale.lane_height() > 24.0 { 8.0 } else { 3.0 }

  <defs>
    <pattern
      id="corn"
      y={scale.y(0.0)}
      width="7"
      height={@row_height}
      patternUnits="userSpaceOnUse"
    >
      <rect class="corn-shade" width="7" height={@row_height}/>
      <ellipse class="corn" cx="3.5" cy={@row_height / 2.0} rx="4.6" ry={@row_height * 0.38}/>
    </pattern>
    <pattern
      id="stubble"
      y={scale.y(0.0)}
      width="40"
      height={scale.lane_height()}
      patternUnits="userSpaceOnUse"
    >
      <rect class="stubble" width="40" height={scale.lane_height()}/>
      <rect
        class="chaff"
        y={scale.lane_height() * 0.3}
        width="40"
        height={scale.lane_height() * 0.4}
      />
    </pattern>
  </defs>

  field = scale.field

  <rect
    x={field.x}
    y={field.y}
    width={field.width}
    height={field.height}
    rx="5"
    fill="url(#stubble)"
  />
  for pass in 0..playback.now.ground.passes.size {
    corn = scale.corn(playback.now.ground, playback.next.ground, pass, playback.fraction)
    <rect
      class="standing"
      x={corn.x}
      y={corn.y}
      width={corn.width}
      height={corn.height}
      fill="url(#corn)"
    />
  }
}

view Combines(scale: Scale) {
  for number, combine in playback.now.combines key number {
    pose = scale.combine(playback.now, playback.next, number, playback.fraction)
    activity = playback.next.combines[number].activity
    <CombineShape
      pose={pose}
      size={scale.machine_size()}
      fullness={share(combine.tank, combine.capacity)}
      is_unloading={activity == :unloading_on_the_move}
    />
    <CombineTag pose={pose} size={scale.machine_size()} number={number} activity={activity}/>
  }
}

// Each gate that isn't in use has a sign, which moves the trucks there.
view Gates(scale: Scale) {
  for gate in Gate.all {
    if gate == desk.farm.gate { continue }
    pose = scale.gate(playback.now.ground, gate)
    <g
      class="gate"
      transform="translate({pose.x} {pose.y})"
      role="button"
      tabindex="0"
      aria-label="Park at the {gate.label.lower_ascii()}"
      data-tip="Park at the {gate.label.lower_ascii()}"
      on.click={park_at(gate)}
      on.keydown.enter={park_at(gate)}
      on.keydown.space.prevent={park_at(gate)}
    >
      <rect x="-10" y="-10" width="20" height="20" rx="5"/>
      <text y="4.5">"P"</text>
    </g>
  }
}

fn park_at(gate: Gate) { desk.change_farm(farm => farm.gate = gate) }

view Trucks(scale: Scale) {
  gate = scale.gate(playback.now.ground, desk.farm.gate)

  for number, truck in playback.now.trucks key number {
    if scene.truck_pose(gate, playback.now.trucks, number, playback.fraction) is some(pose) {
      <TruckShape pose={pose} fullness={share(truck.load, truck.capacity)}/>
    }
  }
}
