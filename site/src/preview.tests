import ./farm { CombineSetup }
import ./samples { RandomVisit, mixed_farm, plain_farm, plan_of, small_project }

fn stops(preview: Preview) -> List<(Str, Int, Int)> {
  spans = preview.combines[0].spans.filter(span => span.what.is_stop)
  spans.map(span => (span.what.name, span.start, span.end))
}

test "a combine stops when its tank fills, until the visit comes" {
  // The tank takes 50 ticks of cutting, and there's one turn. Emptying it takes 14.
  preview = Preview(plain_farm, plan_of([(70, 90)]))
  expect stops(preview)[..2] == [("full", 54, 70), ("stopped_to_unload", 70, 84)]
  expect preview.errands[0] == Errand {
    job: :visit(1, 0),
    start: 70,
    end: 84,
    pass: 1,
    was_behind: true,
    grain: units.grain(275),
    stopped_ticks: 14,
  }
}

test "visits on the passes with a clear spout keep the combine moving" {
  var plan = plan_of([(18, 30), (80, 98), (140, 166)])
  plan.set_then_to_trucks(2, true)
  farm = Farm {
    ..plain_farm,
    combines: [farm.CombineSetup { tank: 400, pattern: :back_and_forth }],
  }

  preview = Preview(farm, plan)
  expect stops(preview).is_empty()
  expect preview.cut_at == 6 * 30 + 5 * 4
}

test "a visit that the cart can't get to in time moves nothing" {
  var plan = plan_of([(18, 30), (31, 40)])
  plan.set_then_to_trucks(1, true)
  jobs = Preview(plain_farm, plan).errands.map(errand => errand.job)
  expect jobs[..3] == [:visit(1, 0), :haul, :call(0)]
}

test "the spout faces corn on every second pass, but for the last, which is by the outside round" {
  blocked = Preview(plain_farm, plan_of([(18, 30)])).spouts_blocked[0].filter(span => span.what)
  expect blocked.size == 2 and (blocked[0].start, blocked[0].end) == (34, 64)
}

test "a combine that's done isn't shown with its spout toward corn" {
  // The second ends its two passes heading west, beside the third's uncut corn.
  var farm = mixed_farm
  farm.combines[1] = CombineSetup { tank: 400, pattern: :back_and_forth }
  farm.combines[2] = CombineSetup { tank: 100, pattern: :middle_out }
  blocked = Preview(farm, plan_of([(400, 420)])).spouts_blocked[1].filter(span => span.what)
  expect blocked.last()?.end == 30 + 4 + 30
}

test "a field that takes more than a day isn't called finished" {
  farm = Farm { ..plain_farm, rows: 1056, row_feet: 2640, round_trip: 180 }
  preview = Preview(farm, Plan())
  expect preview.cut_at is none and preview.delivered_at is none and preview.end() == last_tick
}

test "any plan delivers the whole crop, and the tracks agree with the replay" (
  any_farm: Farm,
  visits: List<RandomVisit>,
) {
  set_time_limit(120s)

  (farm, plan) = small_project(any_farm, visits)
  preview = Preview(farm, plan)
  expect preview.at(preview.end()).delivered == farm.crop()
  expect preview.errands.sum(it => if it.job == :haul { it.grain } else { 0 }) == farm.crop()
  expect preview.errands.sum(it => it.grain) == 2 * farm.crop()
  middle = preview.cart.levels[preview.cart.levels.size / 2]
  expect preview.at(middle.tick).cart.load == middle.grain
}

test "a visit ends early when the tank is empty" {
  // The tank has 99 bushels at tick 18, and loses 14.5 in each tick.
  errand = Preview(plain_farm, plan_of([(18, 30)])).errands[0]
  expect (errand.end, errand.grain) == (25, units.grain(132))
}

test "a full combine that gives the cart less than a foot's grain is still stopped" {
  // The first tankful leaves the cart a 24th of a bushel of room, and a foot is a seventh.
  combines: farm.CombineSetups = [farm.CombineSetup { tank: 300, pattern: :back_and_forth }]
  farm = Farm { ..plain_farm, row_feet: 1500, yield: 210, combines, cart_capacity: 300 }
  preview = Preview(farm, plan_of([(100, 130), (300, 310)]))
  (before, after) = (preview.at(300), preview.at(301))
  expect after.cart.load - before.cart.load == 720 and after.ground == before.ground
  expect after.combines[0].activity == :full
  expect preview.errands[1].moving_ticks == 1
}

// The harvest at every tick, from driving the plan with nothing recorded.
fn plain_run(farm: Farm, plan: Plan) -> List<Harvest> {
  var harvest = Harvest(farm), driver = Driver(farm.when_late)
  var moments: List<Harvest> = [harvest]
  while harvest.delivered < farm.crop() {
    harvest.step(driver.decide(plan, harvest).1)
    moments.push(harvest)
  }

  moments
}

// Whether a track, read back a tick at a time, has these activities and loads.
fn has_ticks<T: Equal + Copy + Owned>(track: Track<T>, ticks: [(T, Int)]) -> Bool {
  doings = track.spans.flat_map(span => List.filled(span.end - span.start, span.what))
  var loads = List<Int>()
  for n in 1..track.levels.size {
    (from, to) = (track.levels[n - 1], track.levels[n])
    for tick in 1..=to.tick - from.tick {
      loads.push(from.grain + (to.grain - from.grain) * tick / (to.tick - from.tick))
    }
  }

  doings == ticks.map(it => it.0) and loads == ticks.map(it => it.1)
}

test "every track, time and total is what a plain run of the harvest gives" (
  any_farm: Farm,
  visits: List<RandomVisit>,
) {
  set_time_limit(120s)

  (farm, plan) = small_project(any_farm, visits)
  (preview, moments) = (Preview(farm, plan), plain_run(farm, plan))
  ticks = moments[1..]
  expect preview.end() == ticks.size and preview.delivered_at == ticks.size
  expect preview.cut_at
    == moments.find_where(it => it.ground.passes.all(pass => pass.feet_cut == farm.row_feet))
  for tick in 0..moments.size by 13 { expect preview.at(tick) == moments[tick] }

  expect has_ticks(preview.cart, ticks.map(it => (it.cart_activity, it.cart.load)))
  expect preview.truck_wait_ticks() == ticks.count(it => it.cart_activity == :no_truck)
  for n in 0..farm.trucks {
    expect has_ticks(preview.trucks[n], ticks.map(it => (it.trucks[n].activity, it.trucks[n].load)))
  }

  for n in 0..farm.combines.size {
    states = ticks.map(it => (it.combines[n].activity, it.combines[n].tank))
    expect has_ticks(preview.combines[n], states)
    expect preview.emptied_at[n] == states.find_last_where(it => it.1 > 0).map(last => last + 2)
  }

  expect preview.stopped_ticks() == ticks.sum(it => it.combines.count(one => one.activity.is_stop))
}
