// Where each machine is in the picture of the field, between one tick and the next.
import math { pi }
import ./combine { Combine }
import ./farm { Gate }
import ./ground { Ground, Spot, distance, headland }
import ./harvest { Harvest }
import ./route
import ./truck { Truck }

pub const width = 900.0
pub const height = 450.0

// These leave room for the roads on the west and the south.
const field_left = 58.0
const field_top = 10.0
const field_width = width - field_left - 14.0
const field_height = height - field_top - 52.0

// How far the middle of a road is from the edge of the field.
const road_offset = 24.0
const truck_spacing = 58.0

// A truck is in the picture for this many ticks as it leaves, and again as it comes back.
const truck_ticks_in_sight = 10.0

// A place in the picture, and a heading in degrees clockwise from east.
pub data Pose { x: F64, y: F64, degrees: F64 = 0.0 }

pub data Box { x: F64, y: F64, width: F64, height: F64 }

// Pixels to a foot along the rows and across them. These differ when the whole field is shown, so
// that any field fills the picture.
pub type Scale { along: F64, across: F64, lane_feet: F64, pub readonly field: Box }

pub fn Scale.new(ground: Ground, is_close_up: Bool) -> Scale {
  feet_long = F64(ground.length + 4 * headland)
  feet_wide = F64((ground.passes.size + 2) * ground.pass_width)
  along = if is_close_up { 1.3 } else { field_width / feet_long }
  across = if is_close_up { 1.3 } else { field_height / feet_wide }
  field = Box { x: field_left, y: field_top, width: feet_long * along, height: feet_wide * across }
  Scale { along, across, lane_feet: F64(ground.pass_width), field }
}

pub fn Scale.x(self, along: F64) -> F64 { field_left + (along + F64(2 * headland)) * @along }

pub fn Scale.y(self, across: F64) -> F64 { field_top + (across + @lane_feet) * @across }

pub fn Scale.lane_height(self) -> F64 { @lane_feet * @across }

// The machines are drawn 30 units wide, and are kept large enough to see.
pub fn Scale.machine_size(self) -> F64 { (@lane_height() / 30.0).clamp(0.5, 1.3) }

fn Scale.pose(self, spot: Spot) -> Pose { Pose { x: @x(F64(spot.along)), y: @y(F64(spot.across)) } }

pub fn Scale.west_road(self) -> F64 { @field.x - road_offset }

pub fn Scale.south_road(self) -> F64 { @field.y + @field.height + road_offset }

fn between(from: F64, to: F64, fraction: F64) -> F64 { from + (to - from) * fraction }

// The corn that's still standing in a pass.
pub fn Scale.corn(self, now: Ground, next: Ground, pass: Int, fraction: F64) -> Box {
  (before, after) = (now.standing(pass), next.standing(pass))
  west = @x(between(F64(before.0), F64(after.0), fraction))
  east = @x(between(F64(before.1), F64(after.1), fraction))
  Box { x: west, y: @y(F64(pass * now.pass_width)), width: east - west, height: @lane_height() }
}

pub fn Scale.combine(self, now: Harvest, next: Harvest, number: Int, fraction: F64) -> Pose {
  from = @combine_at(now.combines[number], now.ground)
  to = @combine_at(next.combines[number], next.ground)
  turn = to.degrees - from.degrees
  Pose {
    x: between(from.x, to.x, fraction),
    y: between(from.y, to.y, fraction),
    degrees: from.degrees + (turn - (turn / 360.0).round() * 360.0) * fraction,
  }
}

fn degrees_of(combine: Combine, ground: Ground) -> F64 {
  if combine.heading(ground) > 0 { 0.0 } else { 180.0 }
}

fn Scale.combine_at(self, combine: Combine, ground: Ground) -> Pose {
  heading = F64(combine.heading(ground))
  here = @pose(Spot { along: combine.along(ground), across: ground.middle_of(combine.pass()) })
  degrees = degrees_of(combine, ground)
  if combine.turn_left == 0 { return Pose { ..here, degrees } }

  // A turn is drawn as an arc that's worked out backward from its end.
  to_go = F64(combine.turn_left) / F64(combine.turn_length(ground))
  last_y = @y(F64(ground.middle_of(combine.passes[combine.passes_behind - 1])))
  side = if last_y < here.y { heading } else { -heading }
  Pose {
    x: here.x - heading * F64(headland) * @along * (to_go * pi).sin().abs().sqrt(),
    y: between(here.y, last_y, to_go),
    degrees: degrees + side * 180.0 * to_go,
  }
}

pub fn Scale.cart(self, now: Harvest, next: Harvest, fraction: F64) -> Pose {
  (from, to) = (now.cart.spot, next.cart.spot)
  if from == to {
    return Pose { ..@pose(from), degrees: resting_degrees(next) }
  }

  // It follows its real route, so that it isn't drawn cutting a corner through the corn.
  feet = (F64(distance(from, to)) * fraction).to_int_clamped(0, distance(from, to) - 1)
  here = route.drive(next.ground, from, to, feet)
  ahead = route.drive(next.ground, here, to, 1)
  angle = F64(ahead.across - here.across).atan2(F64(ahead.along - here.along))
  Pose { ..@pose(here), degrees: angle * 180.0 / pi }
}

// A cart that's standing faces the way that the combine beside it does, or along the road.
fn resting_degrees(harvest: Harvest) -> F64 {
  ground = harvest.ground
  for combine in harvest.combines {
    if combine.meeting_spot(ground) == harvest.cart.spot { return degrees_of(combine, ground) }
  }

  is_by_west_road =
    harvest.cart.spot.along < 0 and harvest.cart.spot.across < ground.middle_of(ground.passes.size)
  if is_by_west_road { -90.0 } else { 0.0 }
}

// The head of the line of trucks at a gate, facing the way that they leave.
pub fn Scale.gate(self, ground: Ground, gate: Gate) -> Pose {
  cart = @pose(ground.spot_of(gate))
  match gate {
    :northwest | :west => Pose { x: @west_road(), y: cart.y + 10.0, degrees: -90.0 }
    :southwest => Pose { x: cart.x, y: @south_road(), degrees: 180.0 }
    :south | :southeast => Pose { x: cart.x - 10.0, y: @south_road() }
  }
}

// A truck is none while it's out of sight.
pub fn truck_pose(gate: Pose, trucks: [Truck], number: Int, fraction: F64) -> Pose? {
  truck = trucks[number]
  place_in_line = -truck_spacing * F64(trucks_ahead_of(trucks, number))
  if truck.ticks_away == 0 { return gate.moved(place_in_line) }

  gone = F64(truck.trip_ticks - truck.ticks_away - 1) + fraction
  due = F64(truck.ticks_away) - fraction
  if gone < truck_ticks_in_sight { return gate.moved(6.0 * gone * gone) }
  if due < truck_ticks_in_sight { gate.moved(place_in_line - 6.0 * due * due) } else { none }
}

// The trucks line up in the order that they'll be filled.
fn trucks_ahead_of(trucks: [Truck], number: Int) -> Int {
  var count = 0
  for other, truck in trucks {
    if truck.ticks_away == 0 and (-truck.load, other) < (-trucks[number].load, number) {
      count += 1
    }
  }

  count
}

fn Pose.moved(self, pixels: F64) -> Pose {
  angle = @degrees * pi / 180.0
  Pose { ..self, x: @x + pixels * angle.cos(), y: @y + pixels * angle.sin() }
}
