import ./project { example }
import ./samples { RandomVisit, plain_farm, plan_of, roomy_farm, small_project, soonest_of }

fn remark_on(farm: Farm, own: Plan) -> Text? { Choice(farm, own, Plan()).remark(own) }

test "the remark says how much later the suggestion would get the field cut" {
  // These are cut at ticks 650 and 240, and their suggestions at 711 and 256.
  expect remark_on(Farm { cart_capacity: 1100 }, example().plan)
    == "Found nothing better than your visits, so they stay. The suggestion would get the field cut 5 min 5 s later."
  expect remark_on(roomy_farm, Plan())
    == "Found nothing better than having no visits, so there are none. The suggestion would get the field cut 1 min 20 s later."
}

test "a tie goes to the manager's own visits" {
  // The extra visit comes long after the harvest.
  var own = example().plan
  expect own.book(plan.Visit { id: own.unused_id(), combine: 0, start: 5000, end: 5010 })
  expect remark_on(Farm {}, own)
    == "Found nothing better than your visits, so they stay. The suggestion would finish no sooner."
}

test "the last load settles it, where the field is cut at the same time" {
  farm = Farm { ..plain_farm, rows: 64, row_feet: 400, yield: 50 }
  late = plan_of([(500, 510)])
  choice = Choice(farm, late, Plan())
  expect choice.best.preview.cut_at == Preview(farm, late).cut_at and choice.best.plan != late
}

test "where nothing is cut within the day, the visits stay" {
  farm = Farm { ..plain_farm, rows: 1056, row_feet: 2640, round_trip: 180 }
  expect remark_on(farm, plan_of([(20, 25)]))
    == "Found nothing better than your visits, so they stay. The suggestion wouldn't get the field cut within 24 hours."
}

test "it's the best of the three, with a reason if that isn't the suggestion" (
  any_farm: Farm,
  visits: List<RandomVisit>,
  keep: u8,
) {
  set_time_limit(120s)

  (farm, own) = small_project(any_farm, visits)
  count = Int(keep) % (own.visits.size + 1)
  kept = if count == 0 { Plan() } else { own.up_to(own.visits[count - 1].id) }
  (choice, suggested) = (Choice(farm, own, kept), planner.suggest(farm, kept))
  best = soonest_of(farm, [own, suggested, kept])
  expect choice.best == Candidate(farm, best)
  expect (choice.remark(own)?.starts_with("Found nothing better") == true) == (best != suggested)
}
