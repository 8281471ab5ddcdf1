import ./plan { Visit }
import ./samples { plain_farm, plan_of }

fn stops(preview: Preview) -> List<(Str, Int, Int)> {
  spans = preview.combines[0].spans.filter(span => span.what.is_stop)
  spans.map(span => (span.what.name, span.start, span.end))
}

test "a combine stops when its tank fills, until the visit comes" {
  // The tank takes 50 ticks of cutting, and there's one turn. Emptying it takes 14.
  preview = Preview(plain_farm, plan_of([(70, 90)]))
  expect stops(preview)[..2] == [("full", 54, 70), ("stopped_to_unload", 70, 84)]
  expect preview.errands[0] == Errand {
    job: :visit(1, 0),
    start: 70,
    end: 84,
    pass: 1,
    grain: units.grain(275),
    stopped_ticks: 14,
  }
}

test "visits on the passes with a clear spout keep the combine moving" {
  var plan = plan_of([(18, 30), (80, 98), (140, 166)])
  plan.set_then_to_trucks(2, true)
  farm = Farm {
    ..plain_farm,
    combines: [farm.CombineSetup { tank: 400, pattern: :back_and_forth }],
  }

  preview = Preview(farm, plan)
  expect stops(preview).is_empty()
  expect preview.cut_at == 6 * 30 + 5 * 4
}

test "a visit that the cart can't get to in time moves nothing" {
  var plan = plan_of([(18, 30), (31, 40)])
  plan.set_then_to_trucks(1, true)
  jobs = Preview(plain_farm, plan).errands.map(errand => errand.job)
  expect jobs[..3] == [:visit(1, 0), :haul, :call(0)]
}

test "the spout faces corn on every second pass, but for the last, which is by the outside round" {
  blocked = Preview(plain_farm, plan_of([(18, 30)])).spouts_blocked[0].filter(span => span.what)
  expect blocked.size == 2 and (blocked[0].start, blocked[0].end) == (34, 64)
}

test "a field that takes more than a day isn't called finished" {
  farm = Farm { ..plain_farm, rows: 1056, row_feet: 2640, round_trip: 180 }
  preview = Preview(farm, Plan())
  expect preview.cut_at is none and preview.delivered_at is none and preview.end() == last_tick
}

test "any plan delivers the whole crop, and the tracks agree with the replay" (
  any_farm: Farm,
  visits: List<(u8, u8, u8, Bool)>,
) {
  set_time_limit(120s)

  // The field is small enough for the slowest machines to finish within the day.
  farm = Farm { ..any_farm, rows: 64 + any_farm.rows % 16, row_feet: 400 + any_farm.row_feet % 200 }
  var plan = Plan()
  for (number, start, ticks, then_to_trucks) in visits {
    _ = plan.book_near(Visit {
      id: plan.unused_id(),
      combine: Int(number) % farm.combines.size,
      start,
      end: Int(start) + 1 + ticks % 40,
      then_to_trucks,
    })
  }

  preview = Preview(farm, plan)
  expect preview.at(preview.end()).delivered == farm.crop()
  expect preview.errands.sum(it => if it.job == :haul { it.grain } else { 0 }) == farm.crop()
  expect preview.errands.sum(it => it.grain) == 2 * farm.crop()
  middle = preview.cart.levels[preview.cart.levels.size / 2]
  expect preview.at(middle.tick).cart.load == middle.grain
}

test "a visit ends early when the tank is empty" {
  // The tank has 99 bushels at tick 18, and loses 14.5 in each tick.
  errand = Preview(plain_farm, plan_of([(18, 30)])).errands[0]
  expect (errand.end, errand.grain) == (25, units.grain(132))
}

test "a full combine that gives the cart less than a foot's grain is still stopped" {
  // The first tankful leaves the cart a 24th of a bushel of room, and a foot is a seventh.
  combines: farm.CombineSetups = [farm.CombineSetup { tank: 300, pattern: :back_and_forth }]
  farm = Farm { ..plain_farm, row_feet: 1500, yield: 210, combines, cart_capacity: 300 }
  preview = Preview(farm, plan_of([(100, 130), (300, 310)]))
  (before, after) = (preview.at(300), preview.at(301))
  expect after.cart.load - before.cart.load == 720 and after.ground == before.ground
  expect after.combines[0].activity == :full
  expect preview.errands[1].moving_ticks == 1
}
