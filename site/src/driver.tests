import ./farm { Farm }
import ./samples { plain_farm }

// The cart came to the gate full, and has just filled the only truck. The tank holds 275 bushels.
fn after_filling_the_truck(farm: Farm) -> Harvest {
  var harvest = Harvest(farm)
  while harvest.cart_room() > 0 { harvest.step(:unload(0)) }
  while harvest.trucks[0].can_be_filled() { harvest.step(:fill_truck) }
  harvest
}

test "with room for a tankful, the driver waits only for a truck that's due soon" {
  var harvest = after_filling_the_truck(plain_farm)
  while harvest.trucks[0].ticks_away != patience + 1 { harvest.step(:wait) }
  expect is_haul_over(harvest)
  harvest.step(:wait)
  expect not is_haul_over(harvest)
}

test "without that room, he waits however long it takes" {
  combines: farm.CombineSetups = [farm.CombineSetup { tank: 400 }]
  expect not is_haul_over(after_filling_the_truck(Farm {
    ..plain_farm,
    combines,
    truck_capacity: 300,
  }))
}
