// The rules of a harvest, as harvest.stet claims them. Nothing here runs.
//
// They go by the numbers in the fields, and call none of the helpers that the harvest is worked out
// with, so that a slip in one of those can't change a rule along with it.
import ./farm { Farm }
import ./ground { headland }
import ./harvest { Harvest }
import ./units { grain_per_bushel, is_speed, ticks_per_minute }

// The passes are as wide as the header, and hold the manager's rows at the manager's yield.
pub spec fn has_field_of(harvest: Harvest, farm: Farm) -> Bool {
  (ground, header) = (harvest.ground, farm.header.rows)
  last = ground.passes.size - 1
  ground.length == farm.row_feet
    and ground.pass_width * 12 == header * 30
    and last * header < farm.rows <= (last + 1) * header
    and every n, pass in ground.passes {
      pass.grain_per_foot == farm.yield * if n < last { header } else { farm.rows - last * header }
    }
}

// Each machine has the capacity, the speed and the auger that the manager set for it.
pub spec fn has_machines_of(harvest: Harvest, farm: Farm) -> Bool {
  harvest.combines.size == farm.combines.size
    and every number, combine in harvest.combines {
      combine.capacity == farm.combines[number].tank * grain_per_bushel
        and is_speed(combine.feet_per_tick, farm.combines[number].speed.units)
    }
    and harvest.combine_auger * ticks_per_minute == farm.combine_auger * grain_per_bushel
    and harvest.cart.capacity == farm.cart_capacity * grain_per_bushel
    and is_speed(harvest.cart.feet_per_tick, farm.cart_speed * 10)
    and harvest.cart_auger * ticks_per_minute == farm.cart_auger * grain_per_bushel
    and harvest.trucks.size == farm.trucks
    and every truck in harvest.trucks {
      truck.capacity == farm.truck_capacity * grain_per_bushel
        and truck.trip_ticks == farm.round_trip * ticks_per_minute
    }
}

// The trucks park on the west headland or the south side, where the gate's name says.
pub spec fn has_gate_of(harvest: Harvest, farm: Farm) -> Bool {
  (gate, length, width) = (harvest.gate, harvest.ground.length, harvest.ground.pass_width)
  breadth = harvest.ground.passes.size * width
  (is_west, is_south) = (gate.along == -headland, breadth <= gate.across < breadth + width)
  match farm.gate {
    :northwest => is_west and 0 <= gate.across < width
    :west => is_west and (2 * gate.across - breadth).abs() <= width
    :southwest => is_west and is_south
    :south => is_south and gate.along == length / 2
    :southeast => is_south and gate.along == length + headland
  }
}

pub spec fn keeps_settings(before: Harvest, after: Harvest) -> Bool {
  after.ground.is_same_field(before.ground)
    and after.gate == before.gate
    and after.combines.size == before.combines.size
    and every number, combine in after.combines { combine.is_same_machine(before.combines[number]) }
    and after.combine_auger == before.combine_auger
    and after.cart.capacity == before.cart.capacity
    and after.cart.feet_per_tick == before.cart.feet_per_tick
    and after.cart_auger == before.cart_auger
    and after.trucks.size == before.trucks.size
    and every number, truck in after.trucks {
      truck.capacity == before.trucks[number].capacity
        and truck.trip_ticks == before.trucks[number].trip_ticks
    }
}
