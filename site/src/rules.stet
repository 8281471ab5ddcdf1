// The rules of a harvest, as harvest.stet claims them. Nothing here runs.
//
// They go by the numbers in the fields, and call none of the helpers that the harvest is worked out
// with, so that a slip in one of those can't change a rule along with it.
import ./combine { Combine }
import ./farm { Farm }
import ./ground { Ground, Pass, Spot, headland }
import ./harvest { Cart, Harvest }
import ./truck { Truck }
import ./units { grain_per_bushel, is_speed, ticks_per_minute }

// The passes are as wide as the header, and hold the manager's rows at the manager's yield.
pub spec fn has_field_of(harvest: Harvest, farm: Farm) -> Bool {
  (ground, header) = (harvest.ground, farm.header.rows)
  last = ground.passes.size - 1
  ground.length == farm.row_feet
    and ground.pass_width * 12 == header * 30
    and last * header < farm.rows <= (last + 1) * header
    and every n, pass in ground.passes {
      pass.grain_per_foot == farm.yield * if n < last { header } else { farm.rows - last * header }
    }
}

// Each machine has the capacity, the speed and the auger that the manager set for it.
pub spec fn has_machines_of(harvest: Harvest, farm: Farm) -> Bool {
  harvest.combines.size == farm.combines.size
    and every number, combine in harvest.combines {
      combine.capacity == farm.combines[number].tank * grain_per_bushel
        and is_speed(combine.feet_per_tick, farm.combines[number].speed.units)
    }
    and harvest.combine_auger * ticks_per_minute == farm.combine_auger * grain_per_bushel
    and harvest.cart.capacity == farm.cart_capacity * grain_per_bushel
    and is_speed(harvest.cart.feet_per_tick, farm.cart_speed * 10)
    and harvest.cart_auger * ticks_per_minute == farm.cart_auger * grain_per_bushel
    and harvest.trucks.size == farm.trucks
    and every truck in harvest.trucks {
      truck.capacity == farm.truck_capacity * grain_per_bushel
        and truck.trip_ticks == farm.round_trip * ticks_per_minute
    }
}

// The trucks park on the west headland or the south side, where the gate's name says.
pub spec fn has_gate_of(harvest: Harvest, farm: Farm) -> Bool {
  (gate, length, width) = (harvest.gate, harvest.ground.length, harvest.ground.pass_width)
  breadth = harvest.ground.passes.size * width
  (is_west, is_south) = (gate.along == -headland, breadth <= gate.across < breadth + width)
  match farm.gate {
    :northwest => is_west and 0 <= gate.across < width
    :west => is_west and (2 * gate.across - breadth).abs() <= width
    :southwest => is_west and is_south
    :south => is_south and gate.along == length / 2
    :southeast => is_south and gate.along == length + headland
  }
}

pub spec fn keeps_settings(before: Harvest, after: Harvest) -> Bool {
  after.ground.is_same_field(before.ground)
    and after.gate == before.gate
    and after.combines.size == before.combines.size
    and every number, combine in after.combines { combine.is_same_machine(before.combines[number]) }
    and after.combine_auger == before.combine_auger
    and after.cart.capacity == before.cart.capacity
    and after.cart.feet_per_tick == before.cart.feet_per_tick
    and after.cart_auger == before.cart_auger
    and after.trucks.size == before.trucks.size
    and every number, truck in after.trucks {
      truck.capacity == before.trucks[number].capacity
        and truck.trip_ticks == before.trucks[number].trip_ticks
    }
}

// A combine where it is in the field.
pub spec data Place { combine: Combine, ground: Ground, lane: Int, pass: Pass }

pub spec fn place_of(combine: Combine, ground: Ground) -> Place {
  lane = combine.passes[combine.passes_behind]
  Place { combine, ground, lane, pass: ground.passes[lane] }
}

// How far east it would be after cutting this many more feet.
spec fn Place.along(self, feet: Int) -> Int {
  cut = @pass.feet_cut + feet
  if @pass.heads_east { cut - 1 } else { @ground.length - cut }
}

// The spout is on the left, and the lanes are numbered from the north.
spec fn Place.spout_lane(self) -> Int {
  if @pass.heads_east { @lane - 1 } else { @lane + 1 }
}

// Whether the ground under the spout is cut, from here to this many feet on.
spec fn Place.is_cut_under_spout(self, feet: Int) -> Bool {
  every along in min(@along(0), @along(feet))..=max(@along(0), @along(feet)) {
    not @ground.has_corn(@spout_lane(), along)
  }
}

// Whether it could cut for a whole tick with its spout over cut ground.
pub spec fn Place.has_room_alongside(self) -> Bool {
  @is_cut_under_spout(min(@combine.feet_per_tick, @ground.length - @pass.feet_cut))
}

// Whether a spot is in the middle of a lane, and level with the combine when it's `feet` further
// on.
spec fn Place.is_level(self, spot: Spot, lane: Int, feet: Int) -> Bool {
  spot.along == @along(feet) and spot.across == lane * @ground.pass_width + @ground.pass_width / 2
}

// The cart takes grain under the spout if there's room for it there, and otherwise 60 feet behind.
// It takes none in a turn.
pub spec fn Place.is_in_reach(self, cart: Spot) -> Bool {
  @combine.turn_left == 0
    and if @has_room_alongside() {
      @is_level(cart, @spout_lane(), 0)
    } else {
      @is_level(cart, @lane, -60)
    }
}

// What one combine did in a tick, going by its tank and the ground, and not by what it says it did.
// `given` is all the grain that it had or cut, and no longer has.
pub spec data Work { start: Place, feet: Int, given: Int, end: Combine }

pub spec fn work_of(before: Harvest, after: Harvest, number: Int) -> Work {
  start = place_of(before.combines[number], before.ground)
  feet = after.ground.passes[start.lane].feet_cut - start.pass.feet_cut
  end = after.combines[number]
  Work { start, feet, given: start.combine.tank + feet * start.pass.grain_per_foot - end.tank, end }
}

spec fn Place.has_room_for_a_foot(self, tank: Int) -> Bool {
  tank + @pass.grain_per_foot <= @combine.capacity
}

// A full combine stops harvesting: one with no room for a foot cuts none until grain leaves it.
pub spec fn Work.stops_when_full(self) -> Bool {
  opaque
  @start.has_room_for_a_foot(@start.combine.tank) or @given > 0 or @feet == 0
}

// It cuts at its own speed, until its pass ends or its tank has no room for another foot. It cuts
// nothing in a turn, or while it unloads with no room for the cart alongside.
pub spec fn Work.cuts_what_it_can(self) -> Bool {
  opaque
  Place { combine, ground, pass, .. } = @start
  if combine.turn_left > 0 or (@given > 0 and not @start.has_room_alongside()) { return @feet == 0 }
  can_go_on = pass.feet_cut + @feet < ground.length and @start.has_room_for_a_foot(@end.tank)
  0 <= @feet <= combine.feet_per_tick and (@feet == combine.feet_per_tick or not can_go_on)
}

// If it both cuts and gives up grain, the cart is under its spout from start to finish, on ground
// that was cut before the tick began. If it stands to give up grain, so does the cart.
pub spec fn Work.unloads_over_cut_ground(self, cart_before: Spot, cart_after: Spot) -> Bool {
  opaque
  if @given == 0 { return true }
  if @feet == 0 { return cart_after == cart_before }
  @start.is_level(cart_before, @start.spout_lane(), 0)
    and @start.is_level(cart_after, @start.spout_lane(), @feet)
    and @start.is_cut_under_spout(@feet)
}

// Grain leaves it just when the cart was sent for it and has got there. It goes at the auger's
// rate, for as long as there's grain in the tank and room in the cart.
pub spec fn Work.unloads_if(self, is_ordered: Bool, cart: Cart, auger: Int) -> Bool {
  opaque
  if not is_ordered or not @start.is_in_reach(cart.spot) { return @given == 0 }
  @given == min(auger, min(@start.combine.tank, cart.capacity - cart.load))
}

// It goes on to its next pass as soon as one is cut, and drives the whole turn at its own speed:
// out to the headland, across, and in again.
pub spec fn Work.turns_between_passes(self) -> Bool {
  opaque
  Place { combine, ground, lane, pass } = @start
  next = combine.passes_behind + 1
  if @feet > 0 and pass.feet_cut + @feet == ground.length and next < combine.passes.size {
    across = (combine.passes[next] - lane).abs() * ground.pass_width
    return @end.passes_behind == next and @end.turn_left == headland + across + headland
  }

  @end.passes_behind == combine.passes_behind
    and @end.turn_left == max(0, combine.turn_left - combine.feet_per_tick)
}

// The timeline shows a stop just when it stands with corn to cut, and gives the true reason.
pub spec fn Work.is_reported(self) -> Bool {
  opaque
  (is_turning, is_done) =
    (@start.combine.turn_left > 0, @start.pass.feet_cut == @start.ground.length)
  @end.activity.is_stop == (@feet == 0 and not is_turning and not is_done) and match @end.activity {
    :cutting => @feet > 0 and @given == 0
    :turning => is_turning
    :unloading_on_the_move => @feet > 0 and @given > 0
    :stopped_to_unload => @given > 0 and not @start.has_room_alongside()
    :full => not @start.has_room_for_a_foot(@end.tank)
    :done => is_done
  }
}

// Its time without cutting starts again at any tick in which it cuts, and otherwise runs on.
pub spec fn Work.counts_idle_time(self) -> Bool {
  opaque
  @end.idle_ticks == if @feet > 0 { 0 } else { @start.combine.idle_ticks + 1 }
}

// Whether all the grain has been cut, and is in the trucks or beyond them.
pub spec fn is_last_load(harvest: Harvest) -> Bool {
  harvest.cart.load == 0 and every n in 0..harvest.combines.size {
    place = place_of(harvest.combines[n], harvest.ground)
    place.combine.tank == 0 and place.pass.feet_cut == harvest.ground.length
  }
}

// A truck leaves just when it's full or has the last of the field, and is away for its whole trip.
// It gives up its load halfway through, and at no other time.
pub spec fn keeps_to_its_trip(before: Truck, after: Truck, is_last: Bool) -> Bool {
  to_go = ticks_to_go(before, is_last)
  after.ticks_away == max(0, to_go - 1)
    and if to_go == 0 {
      after.load >= before.load
    } else {
      after.load == if after.ticks_away <= before.trip_ticks / 2 { 0 } else { before.load }
    }
}

// How long it's away for, counting the tick that's about to begin.
pub spec fn ticks_to_go(truck: Truck, is_last: Bool) -> Int {
  leaves = truck.load == truck.capacity or (is_last and truck.load > 0)
  if truck.ticks_away == 0 and leaves { truck.trip_ticks } else { truck.ticks_away }
}

// A cart that's standing at the gate to unload fills one truck that's there and has room, if
// there's any, at its auger's rate. Otherwise no grain leaves the cart, and no truck gains any.
pub spec fn fills_at_the_gate(before: Harvest, after: Harvest, is_ordered: Bool) -> Bool {
  opaque
  poured = before.cart.load - after.cart.load
  if not is_ordered
      or before.cart.spot != before.gate
      or not any n in 0..before.trucks.size { is_waiting(before, after, n) } {
    return poured <= 0 and every n in 0..before.trucks.size { gain_of(before, after, n) <= 0 }
  }

  after.cart.spot == before.gate and any n in 0..before.trucks.size { fills_only(before, after, n) }
}

pub spec fn fills_only(before: Harvest, after: Harvest, number: Int) -> Bool {
  poured = before.cart.load - after.cart.load
  room = before.trucks[number].capacity - before.trucks[number].load
  is_waiting(before, after, number)
    and poured == min(before.cart_auger, min(before.cart.load, room))
    and gain_of(before, after, number) == poured
    and every n in 0..before.trucks.size { n == number or gain_of(before, after, n) <= 0 }
}

// Whether a truck is at the gate from the start of a tick to its end, and had room.
pub spec fn is_waiting(before: Harvest, after: Harvest, n: Int) -> Bool {
  before.trucks[n].ticks_away == 0
    and after.trucks[n].ticks_away == 0
    and before.trucks[n].load < before.trucks[n].capacity
}

pub spec fn gain_of(before: Harvest, after: Harvest, n: Int) -> Int {
  after.trucks[n].load - before.trucks[n].load
}
