import ./farm { CombineSetup, Farm }
import ./preview { Preview }
import ./samples { mixed_farm, plain_farm, plan_of }

// The cart came to the gate full, and has just filled the only truck. The tank holds 275 bushels.
fn after_filling_the_truck(farm: Farm) -> Harvest {
  var harvest = Harvest(farm)
  while harvest.cart_room() > 0 { harvest.step(:unload(0)) }
  while harvest.trucks[0].can_be_filled() { harvest.step(:fill_truck) }
  harvest
}

test "with room for a tankful, the driver waits only for a truck that's due in three minutes" {
  var harvest = after_filling_the_truck(plain_farm)
  while harvest.trucks[0].ticks_away != 37 { harvest.step(:wait) }
  expect is_haul_over(harvest)
  harvest.step(:wait)
  expect not is_haul_over(harvest)
}

test "without that room, he waits however long it takes" {
  combines: farm.CombineSetups = [farm.CombineSetup { tank: 400 }]
  expect not is_haul_over(after_filling_the_truck(Farm {
    ..plain_farm,
    combines,
    truck_capacity: 300,
  }))
}

test "with no visits left, he goes to a combine that's full before one that's done" {
  // The first combine has room for both of its passes, and the second doesn't.
  var farm = mixed_farm
  farm.combines[0].tank = 400
  var harvest = Harvest(farm), driver = Driver()
  expect driver.decide(plan_of([]), harvest) == (:rest, :wait)
  for _ in 0..100 { harvest.step(:wait) }
  expect harvest.combines[..2].map(it => it.activity.name) == ["done", "full"]
  expect driver.decide(plan_of([]), harvest) == (:call(1), :unload(1))
}

test "he stays on a call until that tank is empty, though another combine has stopped" {
  var harvest = Harvest(mixed_farm), driver = Driver()
  var callers = List<Int>()
  while harvest.cart.load < units.grain(100) {
    (job, order) = driver.decide(plan_of([]), harvest)
    if job.combine() is some(number) and not callers.has(number) { callers.push(number) }
    harvest.step(order)
  }

  // The fourth fills in tick 40, and the first in tick 44.
  expect callers == [3] and harvest.combines[0].activity == :full
}

test "a visit ends when the cart fills, and he goes to the trucks unbidden" {
  var harvest = Harvest(Farm { ..plain_farm, cart_capacity: 300 }), driver = Driver()
  plan = plan_of([(20, 25), (70, 400), (400, 420)])
  var jobs = List<Job>()
  while harvest.tick < 200 {
    (job, order) = driver.decide(plan, harvest)
    if jobs.last() != job { jobs.push(job) }
    harvest.step(order)
  }

  expect jobs == [:visit(1, 0), :visit(2, 0), :haul, :visit(3, 0)]
  expect harvest.trucks[0].load == units.grain(300)
}

test "he needs room for the largest tank, and not just for one of them" {
  // The cart has room for 300 bushels, and the second tank holds 308.
  harvest = after_filling_the_truck(Farm { ..mixed_farm, cart_capacity: 320, truck_capacity: 300 })
  expect harvest.cart_room() == units.grain(300) and not is_haul_over(harvest)
}

test "he goes all the way to the gate before he gives up on a truck" {
  var harvest = after_filling_the_truck(plain_farm)
  for _ in 0..3 { harvest.step(:follow(0)) }
  while harvest.cart.spot != harvest.gate {
    expect not is_haul_over(harvest)
    harvest.step(:fill_truck)
  }

  expect is_haul_over(harvest)
}

// What he's busy with through a whole harvest, with each job listed as it begins.
fn jobs_of(farm: Farm, plan: Plan) -> List<Job> {
  var harvest = Harvest(farm), driver = Driver(), jobs = List<Job>()
  while not harvest.is_delivered() {
    (job, order) = driver.decide(plan, harvest)
    if job != :rest and jobs.last() != job { jobs.push(job) }
    harvest.step(order)
  }

  jobs
}

// The grain that goes into all the trucks that the first haul fills.
fn first_haul(farm: Farm) -> Int {
  errands = Preview(farm, plan_of([])).errands
  from = errands.find_where(it => it.job == :haul) else panic("the crop is hauled")
  rest = errands[from..]
  rest[..(rest.find_where(it => it.job != :haul) else rest.size)].sum(it => it.grain)
}

test "on call, he makes room for a tankful before he goes to a combine" {
  // A tankful leaves the cart with room for less than another.
  var farm = Farm { ..plain_farm, cart_capacity: 500, trucks: 3 }
  expect jobs_of(farm, plan_of([]))[..4] == [:call(0), :haul, :call(0), :haul]
  expect first_haul(farm) < units.grain(500)
  farm.cart_capacity = 2000
  expect jobs_of(farm, plan_of([]))[..2] == [:call(0), :haul]
  expect first_haul(farm) == units.grain(990)
}

test "he skips the visits to a combine that's done and empty, and waits at the gate with the last" {
  farm = Farm { ..plain_farm, combines: [CombineSetup { tank: 600 }], cart_capacity: 2000 }
  plan = plan_of([(100, 200), (400, 500), (9000, 9010)])
  expect jobs_of(farm, plan) == [:visit(1, 0), :visit(2, 0), :haul]

  // The only truck takes 500 of the 990 bushels, and is then away for 120 ticks.
  expect Preview(farm, plan).truck_wait_ticks() == 120
}
