// The whole harvest at one moment, and what a tick does to it. The cart's driver can give any
// order at any time, and the rules here still hold.
import ./combine { Combine }
import ./farm { Farm }
import ./ground { Ground, Spot, distance }
import ./route
import ./rules { work_of }
import ./step_lemmas { has_stood, has_worked }
import ./truck { Truck }
import ./units

// What the driver tries to do during a tick. The numbers are combines'.
pub type Order = wait | follow(Int) | unload(Int) | fill_truck

// What came of that order.
pub table CartActivity | label: Str {
  idle                 | "Waiting"
  to_combine           | "Driving to a combine"
  following            | "Following a combine"
  loading              | "Taking grain"
  to_trucks            | "Driving to the trucks"
  filling_truck        | "Filling a truck"
  no_truck             | "Waiting for a truck"
}

pub data Cart { capacity: Int, feet_per_tick: Size, spot: Spot, load: Int = 0 }

pub type Harvest {
  pub readonly tick: Int = 0,
  pub readonly ground: Ground,
  pub readonly combines: List<Combine>,
  pub readonly cart: Cart,
  pub readonly cart_activity: CartActivity = :idle,
  pub readonly trucks: List<Truck>,
  pub readonly delivered: Int = 0,
  pub readonly gate: Spot,
  // How much grain the augers move in a tick.
  pub readonly combine_auger: Size,
  pub readonly cart_auger: Size,
}
  // Every harvested bushel is in exactly one tank, cart or truck, or has been delivered.
  claim @ground.harvested()
    == @combines.sum(combine => combine.tank)
      + @cart.load
      + @trucks.sum(truck => truck.load)
      + @delivered
  claim 0 <= @cart.load <= @cart.capacity and @delivered >= 0
  claim @combine_auger > 0 and @cart_auger > 0 and @cart.capacity > 0 and @combines.size > 0
  // The cart is never in standing corn.
  claim not @ground.has_corn(@cart.spot.across.floor_div(@ground.pass_width), @cart.spot.along)
  // It can keep up with any combine.
  claim every combine in @combines { combine.feet_per_tick <= @cart.feet_per_tick }
  // Each combine's passes are in the field, and north of the next combine's, so none is shared.
  claim every combine in @combines {
    every pass in combine.passes { 0 <= pass < @ground.passes.size }
  }
  claim every later in 0..@combines.size {
    every earlier in 0..later { @combines[earlier].is_north_of(@combines[later]) }
  }
  // Nothing that happens changes what the manager set.
  claim every method { rules.keeps_settings(old self, self) }

pub fn Harvest.new(farm: Farm) -> Harvest {
  claim rules.has_field_of(result, farm)
  claim rules.has_machines_of(result, farm)
  claim rules.has_gate_of(result, farm)
  claim result.tick == 0 and result.ground.harvested() == 0 and result.cart.spot == result.gate
  claim every combine in result.combines { combine.passes_behind == 0 and combine.turn_left == 0 }
  claim every truck in result.trucks { truck.ticks_away == 0 }

  ground = Ground(farm)
  gate = ground.spot_of(farm.gate)
  Harvest {
    ground,
    combines: List.filled_by(farm.combines.size, number => Combine(farm, number)),
    cart: Cart {
      capacity: units.grain(farm.cart_capacity),
      feet_per_tick: units.feet_per_tick(farm.cart_speed * 10),
      spot: gate,
    },
    trucks: List.filled(farm.trucks, Truck(farm)),
    gate,
    combine_auger: units.grain_per_tick(farm.combine_auger),
    cart_auger: units.grain_per_tick(farm.cart_auger),
  }
}

pub fn Harvest.cart_room(self) -> Int { @cart.capacity - @cart.load }

pub fn Harvest.is_cut(self) -> Bool { @combines.all(combine => combine.is_done(@ground)) }

// Whether a combine has nothing more for the cart, now or later.
pub fn Harvest.is_emptied(self, number: Int) -> Bool {
  @combines[number].tank == 0 and @combines[number].is_done(@ground)
}

pub fn Harvest.is_all_emptied(self) -> Bool {
  @combines.all(combine => combine.tank == 0 and combine.is_done(@ground))
}

pub fn Harvest.is_delivered(self) -> Bool {
  // The last load isn't called delivered while any grain is still in a machine.
  claim if result { @delivered == @ground.harvested() }

  @is_all_emptied() and @cart.load == 0 and @trucks.all(truck => truck.load == 0)
}

pub fn Harvest.is_meeting(self, number: Int) -> Bool {
  @combines[number].is_met(@ground, @cart.spot)
}

// The parked truck that's nearest to full, so that one is finished before another is begun.
pub fn Harvest.truck_to_fill(self) -> Int? {
  claim (result is none) == every truck in @trucks { not truck.can_be_filled() }
  claim if result is some(n) {
    0 <= n < @trucks.size
      and @trucks[n].can_be_filled()
      and every truck in @trucks { not truck.can_be_filled() or truck.load <= @trucks[n].load }
  }

  var best: Int? = none
  for number, truck in @trucks {
    if not truck.can_be_filled() { continue }
    if best is some(other) and @trucks[other].load >= truck.load { continue }
    best = number
  }

  best
}

pub fn Harvest.step(edit self, order: Order) {
  // All the speeds and rates below are for one tick on the clock.
  claim @tick == old @tick + 1

  // The cart is never faster than its top speed, so it can't turn up where it couldn't get to.
  claim distance(old @cart.spot, @cart.spot) <= @cart.feet_per_tick

  // Nor does it cross standing corn. When it takes grain, the rules below say where it goes.
  claim @cart.load > old @cart.load
    or route.can_drive(@ground, old @cart.spot, @cart.spot, @cart.feet_per_tick)

  // Each combine keeps these rules, which rules.stet spells out.
  claim every n in 0..@combines.size { work_of(old self, self, n).stops_when_full() }
  claim every n in 0..@combines.size { work_of(old self, self, n).cuts_what_it_can() }
  claim every n in 0..@combines.size { work_of(old self, self, n).turns_between_passes() }
  claim every n in 0..@combines.size { work_of(old self, self, n).is_reported() }
  claim every n in 0..@combines.size { work_of(old self, self, n).counts_idle_time() }
  claim every n in 0..@combines.size {
    work_of(old self, self, n).unloads_if(order == :unload(n), old @cart, @combine_auger)
  }

  claim every n in 0..@combines.size {
    work_of(old self, self, n).unloads_over_cut_ground(old @cart.spot, @cart.spot)
  }

  // It gains grain only from a combine that it was sent to, and had reached.
  claim if @cart.load > old @cart.load {
    order is :unload(number) and (old self).is_meeting(number)
  }

  // It gains just what that combine gave, and loses grain only to a truck at the gate.
  claim if order is :unload(n) and 0 <= n < @combines.size {
    @cart.load == old @cart.load + work_of(old self, self, n).given
  }

  claim rules.fills_at_the_gate(old self, self, order == :fill_truck)
  claim every n, truck in @trucks {
    rules.keeps_to_its_trip(old @trucks[n], truck, rules.is_last_load(old self))
  }

  // No grain goes into a truck that spends any of the tick on the road.
  claim every n, truck in @trucks {
    truck.load <= old @trucks[n].load or (old @trucks[n].ticks_away == 0 and truck.ticks_away == 0)
  }

  @tick += 1
  @send_trucks_off()
  if order is :unload(number) and @can_unload(number) {
    @unload(number)
    spec unloaded = self
    @move_combines(except: number)
    proof step_lemmas.one_unloaded(old self, unloaded, self, number)
  } else {
    @move_combines(except: none)
    @move_cart(order)

    // No combine could be unloaded, so each has only worked.
    proof step_lemmas.all_worked(old self, self, order)
  }

  // This comes last, so that a truck that gets back isn't filled in the same tick.
  @move_trucks()
}

// Whether grain would move, if the cart were sent to unload a combine now.
pub fn Harvest.can_unload(self, number: Int) -> Bool {
  claim result == step_lemmas.can_unload(self, number)

  @is_meeting(number) and @combines[number].tank > 0 and @cart_room() > 0
}

fn Harvest.unload(edit self, number: Int) {
  require @can_unload(number)
  claim step_lemmas.keeps_the_rules(old self, self, number, true)
  claim every n in 0..@combines.size { n == number or has_stood(old self, self, n) }
  claim distance(old @cart.spot, @cart.spot) <= @cart.feet_per_tick

  limit = min(@combine_auger, @cart_room())
  @cart.load += @combines[number].unload(edit @ground, edit @cart.spot, limit)
  @cart_activity = :loading
}

fn Harvest.move_combines(edit self, except: Int? = none) {
  claim every n in 0..@combines.size {
    if except == n { has_stood(old self, self, n) } else { has_worked(old self, self, n) }
  }

  for number in 0..@combines.size {
    invariant every n in 0..@combines.size {
      if except == n or n >= number {
        @combines[n].has_stood(@ground, old @combines[n], old @ground)
      } else {
        @combines[n].has_worked(@ground, old @combines[n], old @ground)
      }
    }

    invariant @ground.harvested() - @combines.sum(combine => combine.tank)
      == old (@ground.harvested() - @combines.sum(combine => combine.tank))

    if except != number { @combines[number].work(edit @ground) }
  }
}

fn Harvest.send_trucks_off(edit self) {
  claim identical(self, Harvest { ..old self, trucks: @trucks })
  claim every n, truck in @trucks {
    truck.ticks_away == rules.ticks_to_go(old @trucks[n], rules.is_last_load(old self))
      and truck.load == old @trucks[n].load
  }

  is_last_load = @cart.load == 0 and @is_all_emptied()
  prove is_last_load == rules.is_last_load(self)
  for number in 0..@trucks.size { @trucks[number].set_off_if_due(is_last_load) }
}

fn Harvest.move_trucks(edit self) {
  claim identical(self, Harvest { ..old self, trucks: @trucks, delivered: @delivered })
  claim every n, truck in @trucks {
    was = old @trucks[n]
    is_past_halfway = was.ticks_away > 0 and truck.ticks_away <= truck.trip_ticks / 2
    truck.ticks_away == max(0, was.ticks_away - 1)
      and truck.load == if is_past_halfway { 0 } else { was.load }
  }

  for number in 0..@trucks.size { @delivered += @trucks[number].drive() }
}

fn Harvest.move_cart(edit self, order: Order) {
  claim identical(@ground, old @ground) and identical(@combines, old @combines)
  claim distance(old @cart.spot, @cart.spot) <= @cart.feet_per_tick
  claim route.can_drive(@ground, old @cart.spot, @cart.spot, @cart.feet_per_tick)
  claim @cart.load <= old @cart.load
  claim rules.fills_at_the_gate(old self, self, order == :fill_truck)
  claim if order != :fill_truck { @cart.load == old @cart.load }
  claim every n, truck in @trucks {
    truck.ticks_away == old @trucks[n].ticks_away
      and truck.load >= old @trucks[n].load
      and (truck.ticks_away == 0 or truck.load == old @trucks[n].load)
  }

  match order {
    :wait => @cart_activity = :idle
    :follow(number) | :unload(number) => {
      spot = @combines[number].meeting_spot(@ground)
      drift = @combines[number].speed_east(@ground) * 100 / @cart.feet_per_tick
      @drive_to(spot, drift)
      @cart_activity = if @cart.spot == spot { :following } else { :to_combine }
    }
    :fill_truck if @cart.spot == @gate => @fill_truck()
    :fill_truck => {
      @drive_to(@gate, 0)
      @cart_activity = :to_trucks
    }
  }
}

fn Harvest.drive_to(edit self, spot: Spot, drift: Int) {
  @cart.spot = route.drive(@ground, @cart.spot, spot, @cart.feet_per_tick, drift: drift)
}

fn Harvest.fill_truck(edit self) {
  if @truck_to_fill() is some(number) {
    @cart.load -= @trucks[number].fill(min(@cart_auger, @cart.load))
    @cart_activity = :filling_truck
  } else {
    @cart_activity = :no_truck
  }
}
