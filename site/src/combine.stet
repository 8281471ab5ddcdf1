// A combine, which works through its passes for as long as its tank has room.
import ./farm { Farm }
import ./ground { Ground, Spot, headland }
import ./rules { place_of }
import ./units

// How far behind the header the cart pulls up, when there's no room for it alongside.
const feet_behind = 60

// What a combine did during the latest tick.
pub table Activity      | label: Str              | is_stop: Bool {
  cutting               | "Cutting"               | false
  turning               | "Turning"               | false
  unloading_on_the_move | "Unloading on the move" | false
  stopped_to_unload     | "Stopped to unload"     | true
  full                  | "Stopped, tank full"    | true
  done                  | "Done cutting"          | false
}

pub type Combine {
  pub readonly capacity: Int,
  pub readonly feet_per_tick: Int,
  pub readonly passes: List<Int>,
  pub readonly passes_behind: Int = 0,
  // The turn onto the current pass has this many feet to go.
  pub readonly turn_left: Int = 0,
  pub readonly tank: Int = 0,
  // How long it has gone without cutting, whether it was turning or standing.
  pub readonly idle_ticks: Int = 0,
  pub readonly activity: Activity = :cutting,
}
  claim 0 <= @tank <= @capacity
  claim @capacity > 0 and @feet_per_tick > 0
  claim 0 <= @passes_behind < @passes.size and @turn_left >= 0

pub fn Combine.new(farm: Farm, number: Int) -> Combine {
  setup = farm.combines[number]
  Combine {
    capacity: units.grain(setup.tank),
    feet_per_tick: units.feet_per_tick(setup.speed.units),
    passes: farm.passes_of(number),
  }
}

pub spec fn Combine.is_same_machine(self, other: Combine) -> Bool {
  @capacity == other.capacity and @feet_per_tick == other.feet_per_tick and @passes == other.passes
}

pub spec fn Combine.is_north_of(self, other: Combine) -> Bool {
  every north in @passes {
    every south in other.passes { north < south }
  }
}

// The pass that it's cutting or turning onto, or the last one if it's done.
pub fn Combine.pass(self) -> Int { @passes[@passes_behind] }

pub fn Combine.is_done(self, ground: Ground) -> Bool { ground.feet_left(@pass()) == 0 }

// Whether the tank couldn't take one more foot of the pass.
pub fn Combine.is_full(self, ground: Ground) -> Bool {
  @capacity - @tank < ground.passes[@pass()].grain_per_foot
}

// Whether it has corn to cut, and can cut none until the cart comes. It may still be turning.
pub fn Combine.is_held_up(self, ground: Ground) -> Bool {
  @is_full(ground) and not @is_done(ground)
}

// It's 1 for east and -1 for west.
pub fn Combine.heading(self, ground: Ground) -> Int {
  if ground.passes[@pass()].heads_east { 1 } else { -1 }
}

// In feet a tick. It's negative heading west, and 0 if it has stopped.
pub fn Combine.speed_east(self, ground: Ground) -> Int {
  if @is_done(ground) or @is_full(ground) { 0 } else { @feet_per_tick * @heading(ground) }
}

// The last foot of its pass that has been cut.
pub fn Combine.along(self, ground: Ground) -> Int {
  pass = ground.passes[@pass()]
  if pass.heads_east { pass.feet_cut - 1 } else { ground.length - pass.feet_cut }
}

// The spout swings out on the left, which is north for a combine that's heading east.
pub fn Combine.spout_lane(self, ground: Ground) -> Int { @pass() - @heading(ground) }

pub fn Combine.under_spout(self, ground: Ground) -> Spot {
  Spot { along: @along(ground), across: ground.middle_of(@spout_lane(ground)) }
}

// Whether the spout is over cut ground, and would stay so through another tick of cutting.
pub fn Combine.spout_is_clear(self, ground: Ground) -> Bool {
  claim result == place_of(self, ground).has_room_alongside()

  reach = min(@feet_per_tick, ground.feet_left(@pass())) * @heading(ground)
  ground.is_cut_between(@spout_lane(ground), @along(ground), @along(ground) + reach)
}

// Where the cart has to be to take grain: under the spout, or else behind in the combine's own
// pass.
pub fn Combine.meeting_spot(self, ground: Ground) -> Spot {
  if @spout_is_clear(ground) { return @under_spout(ground) }
  Spot { along: @along(ground) - feet_behind * @heading(ground), across: ground.middle_of(@pass()) }
}

// Whether it and its passes are just as they were.
pub spec fn Combine.has_stood(self, ground: Ground, before: Combine, was: Ground) -> Bool {
  identical(self, before)
    and every pass in @passes { ground.passes[pass].feet_cut == was.passes[pass].feet_cut }
}

// Whether it has cut or turned as far as it could in a tick, and kept the grain.
pub spec fn Combine.has_worked(self, ground: Ground, before: Combine, was: Ground) -> Bool {
  pass = was.passes[before.passes[before.passes_behind]]
  feet = ground.passes[before.passes[before.passes_behind]].feet_cut - pass.feet_cut
  can_go_on = pass.feet_cut + feet < was.length and @tank + pass.grain_per_foot <= @capacity
  activity: Activity = if before.turn_left > 0 {
    :turning
  } else if feet > 0 {
    :cutting
  } else if pass.feet_cut == was.length {
    :done
  } else {
    :full
  }

  next = before.passes_behind + 1
  ends_pass = feet > 0 and pass.feet_cut + feet == was.length and next < before.passes.size
  turn_left = if ends_pass {
    2 * headland + (before.passes[next] - before.passes[next - 1]).abs() * was.pass_width
  } else {
    max(0, before.turn_left - before.feet_per_tick)
  }

  @activity == activity
    and @idle_ticks == (if feet > 0 { 0 } else { before.idle_ticks + 1 })
    and @turn_left == turn_left
    and @passes_behind == (if ends_pass { next } else { before.passes_behind })
    and @tank == before.tank + feet * pass.grain_per_foot
    and 0 <= feet <= @feet_per_tick
    and if before.turn_left > 0 { feet == 0 } else { feet == @feet_per_tick or not can_go_on }
}

// Spends a tick turning or cutting, if it can.
pub fn Combine.work(edit self, edit ground: Ground) {
  proved require 0 <= @passes[@passes_behind] < ground.passes.size
  claim @has_worked(ground, old self, old ground)

  // All that it cuts goes into its tank.
  claim @tank - old @tank == ground.harvested() - old ground.harvested()

  // A full combine stops harvesting, and one with room doesn't.
  claim if old @is_full(ground) { identical(ground, old ground) and @tank == old @tank }
  claim if old (@turn_left <= 0 and not @is_full(ground) and not @is_done(ground)) {
    @tank > old @tank
  }

  @idle_ticks += 1
  if @turn_left > 0 {
    @turn_left = max(0, @turn_left - @feet_per_tick)
    @activity = :turning
  } else if @is_done(ground) {
    @activity = :done
  } else if @is_full(ground) {
    @activity = :full
  } else {
    _ = @cut(edit ground)
    @activity = :cutting
  }
}

// Cuts for a tick, or until the pass ends or the tank fills. Returns how many feet that was.
fn Combine.cut(edit self, edit ground: Ground) -> Int {
  pass = @pass()
  feet_of_room = (@capacity - @tank) / ground.passes[pass].grain_per_foot
  feet = min(@feet_per_tick, min(ground.feet_left(pass), feet_of_room))
  @tank += ground.cut(pass, feet)
  if feet > 0 { @idle_ticks = 0 }
  if ground.feet_left(pass) == 0 and @passes_behind + 1 < @passes.size {
    @passes_behind += 1
    @turn_left = @turn_length(ground)
  }

  feet
}

// The turn onto the current pass goes out to the headland, across, and in again.
pub fn Combine.turn_length(self, ground: Ground) -> Int {
  2 * headland + (@pass() - @passes[@passes_behind - 1]).abs() * ground.pass_width
}

// Whether a cart at this spot can take grain now.
pub fn Combine.is_met(self, ground: Ground, cart: Spot) -> Bool {
  claim if result { place_of(self, ground).is_in_reach(cart) }
  claim if @turn_left == 0 and not result { not place_of(self, ground).is_in_reach(cart) }

  @turn_left == 0 and cart == @meeting_spot(ground)
}

// Spends a tick giving up to `limit` of its grain to a cart that has met it, and returns how much.
// If there's room for the cart alongside, the two drive on together. If not, the combine stands.
pub fn Combine.unload(edit self, edit ground: Ground, edit cart: Spot, limit: Int) -> Int {
  require limit >= 0 and @is_met(ground, cart)
  claim result == min(limit, old @tank)
  claim @tank + result - old @tank == ground.harvested() - old ground.harvested()

  // The cart moves just as far as the combine does.
  spec pass = old @pass()
  spec direction = old @heading(ground)
  claim cart.across == old cart.across and (cart.along - old cart.along).abs() <= @feet_per_tick
  claim cart.along - old cart.along
    == direction * (old ground.feet_left(pass) - ground.feet_left(pass))

  // If the combine moves at all, the cart is under its spout, on ground that was already cut.
  claim identical(ground, old ground) or old cart == old @under_spout(ground)
  claim identical(ground, old ground)
    or every along in min(old cart.along, cart.along)..=max(old cart.along, cart.along) {
      (old ground).is_cut(pass - direction, along)
    }

  amount = min(limit, @tank)
  @tank -= amount
  @idle_ticks += 1
  if @is_done(ground) {
    @activity = :done
  } else if @spout_is_clear(ground) {
    heading = @heading(ground)
    feet = @cut(edit ground)
    cart.along += feet * heading

    // A cart that's all but full may not have made room for a foot.
    @activity = if feet > 0 { :unloading_on_the_move } else { :full }
  } else {
    @activity = :stopped_to_unload
  }

  amount
}
