import ./farm { CombineSetup, Farm }
import ./preview { Preview }
import ./project { example }
import ./samples {
  RandomVisit, mixed_farm, orderly_farm, plain_farm, plan_of, small_project, uneven_farm,
}

// The cart came to the gate full, and has just filled the only truck. The tank holds 275 bushels.
fn after_filling_the_truck(farm: Farm) -> Harvest {
  var harvest = Harvest(farm)
  while harvest.cart_room() > 0 { harvest.step(:unload(0)) }
  while harvest.trucks[0].can_be_filled() { harvest.step(:fill_truck) }
  harvest
}

test "with room for a tankful, the driver waits only for a truck that's due in three minutes" {
  var harvest = after_filling_the_truck(plain_farm)
  while harvest.trucks[0].ticks_away != 37 { harvest.step(:wait) }
  expect is_haul_over(harvest)
  harvest.step(:wait)
  expect not is_haul_over(harvest)
}

test "without that room, he waits however long it takes" {
  combines: farm.CombineSetups = [farm.CombineSetup { tank: 400 }]
  expect not is_haul_over(after_filling_the_truck(Farm {
    ..plain_farm,
    combines,
    truck_capacity: 300,
  }))
}

test "with no visits left, he goes to a combine that's full before one that's done" {
  // The first combine has room for both of its passes. Of the others, the fourth fills first.
  var harvest = Harvest(uneven_farm), driver = Driver(uneven_farm.when_late)
  expect driver.decide(plan_of([]), harvest) == (:rest, :wait)
  for _ in 0..100 { harvest.step(:wait) }
  expect harvest.combines.map(it => it.activity.name) == ["done", "full", "full", "full"]
  expect driver.decide(plan_of([]), harvest) == (:call(3), :unload(3))
}

test "he stays on a call until that tank is empty, though another combine has stopped" {
  var harvest = Harvest(mixed_farm), driver = Driver(:by_clock)
  var callers = List<Int>()
  while harvest.cart.load < units.grain(100) {
    (job, order) = driver.decide(plan_of([]), harvest)
    if job.combine() is some(number) and not callers.has(number) { callers.push(number) }
    harvest.step(order)
  }

  // The fourth fills in tick 40, and the first in tick 44.
  expect callers == [3] and harvest.combines[0].activity == :full
}

test "a combine that fills as its pass ends calls at once, though it still drives its turn" {
  // The first pass just fills the tank in tick 30, and the turn takes 4.
  var harvest = Harvest(Farm { ..plain_farm, combines: [CombineSetup { tank: 165 }] })
  var driver = Driver(:by_clock)
  while driver.decide(plan_of([]), harvest).0 == :rest { harvest.step(:wait) }
  expect harvest.tick == 30 and harvest.combines[0].turn_left > 0
}

// This goes by the ground and the tanks, from tick to tick. Returns how many calls he set off on.
fn expect_calls_in_turn(farm: Farm, plan: Plan) -> Int {
  var harvest = Harvest(farm), driver = Driver(farm.when_late), last_job = Job.rest, calls = 0
  var cut_at = List.filled(farm.combines.size, 0)
  while not harvest.is_delivered() {
    // The stopped combines, with the one that he should go to first.
    var line = List<(Bool, Int, Int)>()
    for n, combine in harvest.combines {
      if harvest.ground.feet_left(combine.pass()) == 0 {
        if combine.tank > 0 { line.push((true, 0, n)) }
      } else if combine.is_full(harvest.ground) {
        line.push((false, cut_at[n], n))
      }
    }

    (job, order) = driver.decide(plan, harvest)
    if job == :rest { expect line.is_empty() }
    if job is :call(number) and job != last_job {
      expect line.min()?.2 == number
      calls += 1
    }

    before = copy harvest
    harvest.step(order)
    last_job = job
    for n, combine in before.combines {
      pass = combine.pass()
      if harvest.ground.feet_left(pass) < before.ground.feet_left(pass) { cut_at[n] = harvest.tick }
    }
  }

  calls
}

test "each call is to the full combine that cut least lately, or else to one that's done" (
  any_farm: Farm,
  visits: List<RandomVisit>,
) {
  set_time_limit(120s)

  (farm, plan) = small_project(any_farm, visits)
  _ = expect_calls_in_turn(farm, plan)
}

test "that's so when four combines keep him busy all morning" {
  combines: farm.CombineSetups = List.filled(4, CombineSetup {})
  farm = Farm { rows: 1056, combines, cart_capacity: each(300, 1000), yield: each(190, 210, 230) }
  expect expect_calls_in_turn(farm, example().plan) > 20
}

test "a visit ends when the cart fills, and he goes to the trucks unbidden" {
  var harvest = Harvest(Farm { ..plain_farm, cart_capacity: 300 }), driver = Driver(:by_clock)
  plan = plan_of([(20, 25), (70, 400), (400, 420)])
  var jobs = List<Job>()
  while harvest.tick < 200 {
    (job, order) = driver.decide(plan, harvest)
    if jobs.last() != job { jobs.push(job) }
    harvest.step(order)
  }

  expect jobs == [:visit(1, 0), :visit(2, 0), :haul, :visit(3, 0)]
  expect harvest.trucks[0].load == units.grain(300)
}

test "he needs room for the largest tank, and not just for one of them" {
  // The cart has room for 300 bushels, and the second tank holds 308.
  harvest = after_filling_the_truck(Farm { ..mixed_farm, cart_capacity: 320, truck_capacity: 300 })
  expect harvest.cart_room() == units.grain(300) and not is_haul_over(harvest)
}

test "he goes all the way to the gate before he gives up on a truck" {
  var harvest = after_filling_the_truck(plain_farm)
  for _ in 0..3 { harvest.step(:follow(0)) }
  while harvest.cart.spot != harvest.gate {
    expect not is_haul_over(harvest)
    harvest.step(:fill_truck)
  }

  expect is_haul_over(harvest)
}

// What he's busy with through a whole harvest, with each job listed as it begins.
fn jobs_of(farm: Farm, plan: Plan) -> List<Job> {
  var harvest = Harvest(farm), driver = Driver(farm.when_late), jobs = List<Job>()
  while not harvest.is_delivered() {
    (job, order) = driver.decide(plan, harvest)
    if job != :rest and jobs.last() != job { jobs.push(job) }
    harvest.step(order)
  }

  jobs
}

// The grain that goes into all the trucks that the first haul fills.
fn first_haul(farm: Farm) -> Int {
  errands = Preview(farm, plan_of([])).errands
  from = errands.find_where(it => it.job == :haul) else panic("the crop is hauled")
  rest = errands[from..]
  rest[..(rest.find_where(it => it.job != :haul) else rest.size)].sum(it => it.grain)
}

test "on call, he makes room for a tankful before he goes to a combine" {
  // A tankful leaves the cart with room for less than another.
  var farm = Farm { ..plain_farm, cart_capacity: 500, trucks: 3 }
  expect jobs_of(farm, plan_of([]))[..4] == [:call(0), :haul, :call(0), :haul]
  expect first_haul(farm) < units.grain(500)
  farm.cart_capacity = 2000
  expect jobs_of(farm, plan_of([]))[..2] == [:call(0), :haul]
  expect first_haul(farm) == units.grain(990)
}

test "he skips the visits to a combine that's done and empty, and waits at the gate with the last" {
  farm = Farm { ..plain_farm, combines: [CombineSetup { tank: 600 }], cart_capacity: 2000 }
  plan = plan_of([(100, 200), (400, 500), (9000, 9010)])
  expect jobs_of(farm, plan) == [:visit(1, 0), :visit(2, 0), :haul]

  // The only truck takes 500 of the 990 bushels, and is then away for 120 ticks.
  expect Preview(farm, plan).truck_wait_ticks() == 120
}

// The id of each visit that takes grain, and when its first and last grain move.
fn visit_times(farm: Farm, plan: Plan) -> List<(Int, Int, Int)> {
  Preview(farm, plan).errands.filter_map(errand => {
    if errand.job is :visit(id, _) { some((id, errand.start, errand.end)) } else { none }
  })
}

test "keeping the order, a visit that would be missed has its whole length from its first grain" {
  (plan, farm) = (plan_of([(0, 6)]), Farm { when_late: :in_order })
  expect visit_times(Farm {}, plan).is_empty() and visit_times(farm, plan) == [(1, 23, 29)]
}

test "a turn uses up part of a late visit's length" {
  // The cart is back from the truck for the first pass's last tick, and the turn then takes 4.
  var plan = plan_of([(10, 11), (11, 19)])
  plan.set_then_to_trucks(1, true)
  errand = Preview(orderly_farm, plan).errands[2]
  expect (errand.job, errand.start, errand.end) == (:visit(2, 0), 29, 37)
  expect errand.grain == units.grain(4 * 20)
}

test "a late visit isn't over because the one before it has just emptied the tank" {
  var plan = plan_of([(20, 21), (22, 40), (40, 41)])
  plan.set_then_to_trucks(1, true)
  times = visit_times(orderly_farm, plan)
  expect times.map(it => it.0) == [1, 2, 3] and times[1].2 > 40
}

test "a visit that's skipped still sends him to the trucks" {
  // The first combine is done by tick 100, and the first visit empties it.
  farm = Farm { ..uneven_farm, when_late: :in_order }
  var plan = plan_of([(100, 140), (140, 150)])
  expect plan.book(Visit { id: 3, combine: 1, start: 150, end: 155 })
  expect jobs_of(farm, plan)[..2] == [:visit(1, 0), :visit(3, 1)]
  plan.set_then_to_trucks(2, true)
  expect jobs_of(farm, plan)[..3] == [:visit(1, 0), :haul, :visit(3, 1)]
}

// The orders that make all the visits, worked out a visit at a time from the rule's own words.
fn orders_in_turn(farm: Farm, plan: Plan) -> List<Order> {
  var harvest = Harvest(farm), orders = List<Order>(), is_sent_to_trucks = false
  for visit in plan.visits {
    number = visit.combine
    if not harvest.is_emptied(number) {
      while (is_sent_to_trucks or harvest.cart_room() == 0) and not is_haul_over(harvest) {
        is_sent_to_trucks = true
        give(:fill_truck, edit harvest, edit orders)
      }

      is_sent_to_trucks = false
      load = harvest.cart.load
      while harvest.tick < visit.start { give(:follow(number), edit harvest, edit orders) }
      while harvest.cart.load == load { give(:unload(number), edit harvest, edit orders) }
      for _ in 1..visit.end - visit.start {
        if has_taken_all(harvest, number) { break }
        give(:unload(number), edit harvest, edit orders)
      }
    }

    if visit.then_to_trucks { is_sent_to_trucks = true }
  }

  orders
}

fn give(order: Order, edit harvest: Harvest, edit orders: List<Order>) {
  harvest.step(order)
  orders.push(order)
}

fn expect_visits_in_turn(farm: Farm, plan: Plan) {
  var harvest = Harvest(farm), driver = Driver(:in_order)
  for order in orders_in_turn(farm, plan) {
    expect driver.decide(plan, harvest).1 == order
    harvest.step(order)
  }

  expect driver.decide(plan, harvest).0 is not :visit(_, _)
}

test "keeping the order, he does what a plain reading of the rule does" (
  any_farm: Farm,
  visits: List<RandomVisit>,
) {
  set_time_limit(120s)

  (farm, plan) = small_project(any_farm, visits)
  expect_visits_in_turn(farm, plan)
}

test "that's so for the example's visits, however wrong the yield or few the trucks" {
  farm = Farm { yield: each(50, 190, 220, 350), trucks: each(1, 2), cart_capacity: each(300, 1000) }
  expect_visits_in_turn(farm, example().plan)
}

test "keeping the order, every visit takes grain in its turn and never early, or isn't needed" (
  any_farm: Farm,
  visits: List<RandomVisit>,
) {
  set_time_limit(120s)

  (farm, plan) = small_project(Farm { ..any_farm, when_late: :in_order }, visits)
  preview = Preview(farm, plan)
  var made = visit_times(farm, plan).reversed(), free_at = 0
  for visit in plan.visits {
    if made.last() is some((id, start, end)) and id == visit.id {
      expect start >= max(visit.start, free_at) and end - start <= visit.ticks()
      free_at = end
      _ = made.pop()
    } else {
      expect preview.at(free_at).is_emptied(visit.combine)
    }
  }

  expect made.is_empty()
}

test "if every visit starts on time, both rules give the same harvest" (
  any_farm: Farm,
  visits: List<RandomVisit>,
) {
  set_time_limit(120s)

  (farm, drawn) = small_project(Farm { ..any_farm, when_late: :in_order }, visits)

  // Few drawn visits are on time, so each is booked again for when it really starts.
  var plan = Plan()
  for visit in drawn.visits {
    due = max(visit.start, plan.end())
    expect plan.book(Visit { ..visit, start: due, end: due + visit.ticks() })
    if visit_times(farm, plan).last() is some((id, start, _)) and id == visit.id {
      plan.slide(id, visit.combine, start)
    }
  }

  expect visit_times(farm, plan).all(((id, start, _)) => plan.find(id)?.start == start)
  (in_order, by_clock) = (Preview(farm, plan), Preview(Farm { ..farm, when_late: :by_clock }, plan))
  expect in_order.jobs == by_clock.jobs and in_order.errands == by_clock.errands
  expect in_order.combines == by_clock.combines and in_order.cart == by_clock.cart
  expect in_order.at(in_order.end()) == by_clock.at(by_clock.end())
}
