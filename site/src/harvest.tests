import ./samples { mixed_farm, plain_farm }

fn repeat(edit harvest: Harvest, order: Order, ticks: Int) {
  for _ in 0..ticks { harvest.step(order) }
}

test "no grain moves until the cart has driven to the combine" {
  var harvest = Harvest(plain_farm)
  repeat(edit harvest, :wait, 10)

  // It starts 405 feet behind, and gains 55 in each tick.
  repeat(edit harvest, :unload(0), 8)
  expect harvest.cart.load == 0 and harvest.is_meeting(0)
  harvest.step(:unload(0))
  expect harvest.cart.load == units.grain(20) and harvest.cart_activity == :loading
}

test "a cart that only follows takes nothing" {
  var harvest = Harvest(plain_farm)
  repeat(edit harvest, :follow(0), 100)
  expect harvest.cart.load == 0 and harvest.combines[0].tank == units.grain(275)
}

test "each combine cuts at its own speed, and stops when its own tank is full" {
  var harvest = Harvest(mixed_farm)
  repeat(edit harvest, :wait, 6)
  expect harvest.combines.map(it => it.tank) == [33, 33, 22, 44].map(units.grain)
  repeat(edit harvest, :wait, 94)
  expect harvest.combines.map(it => it.tank) == [220, 308, 176, 264].map(units.grain)
  expect harvest.combines.all(it => it.activity == :full)
}

test "any combine gives the cart 20 bushels in a tick, and the others keep theirs" {
  number = each(0..4)
  var harvest = Harvest(mixed_farm)
  repeat(edit harvest, :follow(number), 100)
  harvest.step(:unload(number))
  expect harvest.cart.load == units.grain(20)
  expect harvest.combines.count(it => it.activity == :full) == 3
}

test "a full truck leaves, delivers halfway through its trip, and comes back" {
  var harvest = Harvest(plain_farm)
  while harvest.cart_room() > 0 { harvest.step(:unload(0)) }
  while harvest.cart.spot != harvest.gate { harvest.step(:fill_truck) }
  repeat(edit harvest, :fill_truck, 10)
  expect harvest.trucks[0].load == units.grain(500)

  repeat(edit harvest, :fill_truck, 59)
  expect harvest.cart_activity == :no_truck and harvest.delivered == 0
  harvest.step(:fill_truck)
  expect harvest.delivered == units.grain(500)
  repeat(edit harvest, :fill_truck, 60)
  expect harvest.cart.load == units.grain(100)
  harvest.step(:fill_truck)
  expect harvest.cart.load == units.grain(50)
}

test "a truck takes no grain for the whole of its round trip" {
  minutes = each(4, 10, 180)
  var harvest = Harvest(Farm { ..plain_farm, round_trip: minutes })
  while harvest.cart_room() > 0 { harvest.step(:unload(0)) }
  while harvest.trucks[0].load < units.grain(500) { harvest.step(:fill_truck) }

  repeat(edit harvest, :fill_truck, minutes * 12)
  expect harvest.cart.load == units.grain(100)
  harvest.step(:fill_truck)
  expect harvest.cart.load == units.grain(50)
}

test "whatever the driver does, grain leaves a moving combine only into a cart on cut ground" (
  farm: Farm,
  orders: [(u8, u8); 8],
) {
  var harvest = Harvest(farm)
  for (choice, ticks) in orders {
    number = Int(choice) / 4 % farm.combines.size
    order: Order = match choice % 4 {
      0 => :follow(number)
      1 => :fill_truck
      else => :unload(number)
    }

    for _ in 0..Int(ticks) / 4 {
      before = copy harvest
      harvest.step(order)
      for each_number in 0..farm.combines.size { check_combine(before, harvest, each_number) }
    }
  }
}

// This goes by the ground and the tank alone, and not by what the combine says that it did.
fn check_combine(before: Harvest, after: Harvest, number: Int) {
  combine = before.combines[number]
  pass = before.ground.passes[combine.pass()]
  feet = after.ground.passes[combine.pass()].feet_cut - pass.feet_cut
  given = combine.tank + feet * pass.grain_per_foot - after.combines[number].tank
  if given == 0 { return }
  expect given == after.cart.load - before.cart.load
  if feet == 0 { return }

  left_lane = if pass.heads_east { combine.pass() - 1 } else { combine.pass() + 1 }
  for cart in [before.cart.spot, after.cart.spot] {
    expect before.ground.lane_at(cart.across) == left_lane and before.ground.is_cut_at(cart)
  }
}
