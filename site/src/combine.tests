import ./farm { CombineSetup, Pattern }

// A foot of a pass is a sixth of a bushel here, and the combine cuts 33 feet in a tick.
fn farm_with(pattern: Pattern, tank: Int = 600) -> Farm {
  Farm { rows: 72, row_feet: 990, yield: 242, combines: [CombineSetup { tank, pattern }] }
}

fn after(farm: Farm, ticks: Int) -> (Combine, Ground) {
  var combine = Combine(farm, 0), ground = Ground(farm)
  for _ in 0..ticks { combine.work(edit ground) }
  (combine, ground)
}

test "a combine cuts until its tank is full, and then stands" {
  (combine, ground) = after(farm_with(:back_and_forth, tank: 100), 50)
  expect combine.tank == units.grain(100) and combine.activity == :full
  expect ground.passes[0].feet_cut == 600
}

test "a tank with room for just one more foot isn't full" {
  // It's beside standing corn, so it stands while it gives up a foot's grain.
  var (combine, ground) = after(farm_with(:middle_out, tank: 100), 30)
  var cart = combine.meeting_spot(ground)
  expect combine.is_full(ground)
  _ = combine.unload(edit ground, edit cart, 12 * 242)
  expect not combine.is_full(ground)
  combine.work(edit ground)
  expect combine.is_full(ground) and combine.tank == units.grain(100)
}

test "it takes four ticks to turn onto the next pass" {
  farm = farm_with(:back_and_forth)
  expect after(farm, 30).0.pass() == 1
  expect after(farm, 34).0.activity == :turning
  (combine, ground) = after(farm, 35)
  expect combine.activity == :cutting and combine.along(ground) == 990 - 33
}

test "going back and forth, the spout faces standing corn on the way back" {
  (out, ground) = after(farm_with(:back_and_forth), 10)
  expect out.meeting_spot(ground) == Spot { along: 329, across: -15 }
  (back, later) = after(farm_with(:back_and_forth), 44)
  expect not back.spout_is_clear(later)
  expect back.meeting_spot(later) == Spot { along: 660 + 60, across: 45 }
}

test "from the middle out, it faces standing corn only on the first pass" {
  (combine, ground) = after(farm_with(:middle_out), each(10, 44, 80))
  expect combine.spout_is_clear(ground) == (combine.passes_behind > 0)
}

test "over cut ground it unloads on the move, and the cart keeps pace" {
  var (combine, ground) = after(farm_with(:back_and_forth), 10)
  var cart = combine.meeting_spot(ground)
  expect combine.unload(edit ground, edit cart, units.grain(20)) == units.grain(20)
  expect combine.activity == :unloading_on_the_move and cart.along == 362
  expect combine.tank * 2 == units.grain(81)
}

test "beside standing corn it stops to unload" {
  var (combine, ground) = after(farm_with(:middle_out), 10)
  var cart = combine.meeting_spot(ground)
  _ = combine.unload(edit ground, edit cart, units.grain(20))
  expect combine.activity == :stopped_to_unload and combine.tank == units.grain(35)
  expect combine.along(ground) == 329
}
