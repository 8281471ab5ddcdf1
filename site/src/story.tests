import ./driver { Driver }
import ./farm
import ./harvest { Harvest }
import ./outcome { Manner }
import ./plan { Plan }
import ./planner
import ./project { example }
import ./samples { RandomVisit, plain_farm, plan_of, small_project }

fn outcome_of(preview: Preview, visit: Visit) -> (Manner, Text) {
  outcome = Outcome(preview, visit)
  (outcome.manner, story_of(outcome, preview, visit))
}

fn story_in(preview: Preview, visit: Visit) -> Text {
  story_of(Outcome(preview, visit), preview, visit)
}

fn last_outcome(plan: Plan) -> (Manner, Text) {
  outcome_of(Preview(plain_farm, plan), plan.visits[plan.visits.size - 1])
}

test "a visit on a clear pass" {
  expect last_outcome(plan_of([(20, 25)])) == (:on_the_move, "Takes 100 bu on the move.")
}

test "a visit beside standing corn" {
  expect last_outcome(plan_of([(70, 90)]))
    == (
      :stopped,
      "Takes 275 bu. The spout faces standing corn, so the combine stops for 1 min 10 s.",
    )
}

test "a visit that starts in a turn" {
  (_, story) = last_outcome(plan_of([(31, 40)]))
  expect story.ends_with(" late: the combine is turning.")
}

test "a visit while the cart is away" {
  var plan = plan_of([(20, 25), (26, 30)])
  plan.set_then_to_trucks(1, true)
  expect last_outcome(plan) == (:missed, "No grain moves: the cart has gone to the trucks.")
}

test "a visit too far from the last" {
  var plan = plan_of([(60, 70)])
  visit = Visit { id: 2, combine: 1, start: 70, end: 72 }
  expect plan.book(visit)
  expect story_in(Preview(farm.Farm {}, plan), visit)
    == "No grain moves: the cart can't get there in time."
}

test "a visit to a tank that the last one has just emptied" {
  (_, story) = last_outcome(plan_of([(70, 84), (84, 90)]))
  expect story.ends_with(" It starts 5 s late: the tank is empty.")
}

test "a visit after the field is finished" {
  var plan = planner.suggest(plain_farm, Plan())
  expect plan.book(Visit { id: 99, combine: 0, start: 5000, end: 5010 })
  expect last_outcome(plan).0 == :unneeded
}

// This asks the driver himself, and not the preview.
fn is_on_an_earlier_visit(drawn_farm: farm.Farm, plan: Plan, visit: Visit) -> Bool {
  var harvest = Harvest(drawn_farm), driver = Driver(drawn_farm.when_late)
  while harvest.tick < visit.start { harvest.step(driver.decide(plan, harvest).1) }
  driver.decide(plan, harvest).0 is :visit(id, _)
    and plan.find(id) is some(other)
    and other.start < visit.start
}

test "the reason that's given for a late or missed visit is true when it's due" (
  any_farm: farm.Farm,
  visits: List<RandomVisit>,
) {
  set_time_limit(120s)

  (drawn_farm, plan) = small_project(any_farm, visits)
  preview = Preview(drawn_farm, plan)
  for visit in plan.visits {
    reason = story_in(preview, visit).cut(':').1 else continue
    (due, after) = (preview.at(visit.start), preview.at(visit.start + 1))
    combine = due.combines[visit.combine]
    expect match reason.trim() {
      "the cart is waiting for a truck." =>
        due.cart.spot == due.gate and due.truck_to_fill() is none
      "the cart has gone to the trucks." => after.cart_activity is :to_trucks | :filling_truck
      "the combine is turning." => combine.turn_left > 0
      "nothing has been cut yet." => due.ground.passes.all(pass => pass.feet_cut == 0)
      "the tank is empty." => combine.tank == 0
      "he was still on an earlier visit." =>
        drawn_farm.when_late == :in_order and is_on_an_earlier_visit(drawn_farm, plan, visit)
      "the cart can't get there in time." => not due.is_meeting(visit.combine)
      else => false
    }
  }
}

test "keeping the order, a visit is held up by the one before it" {
  plan = example().plan
  story = story_in(Preview(farm.Farm { yield: 220, when_late: :in_order }, plan), plan.visits[8])
  expect story.starts_with("Takes 265 bu")
  expect story.ends_with(" It starts 2 min 10 s late: he was still on an earlier visit.")
}

test "keeping the order, a visit isn't needed if its combine is emptied before its turn" {
  plan = example().plan
  preview = Preview(farm.Farm { rows: 192, trucks: 1, when_late: :in_order }, plan)
  expect story_in(preview, plan.visits[9]).contains("It starts 22 min 45 s late")
  for n, visit in plan.visits {
    manner = Outcome(preview, visit).manner
    expect manner != :missed and (manner == :unneeded) == (n >= 11)
    if n >= 11 { expect not preview.at(visit.start).is_emptied(visit.combine) }
  }
}

test "keeping the order, a visit is missed when the 24 hours run out" {
  // Two visits fill the cart. The only truck takes the first load, and is away at the day's end.
  slow_farm = farm.Farm {
    ..plain_farm,
    cart_capacity: 300,
    truck_capacity: 300,
    round_trip: 180,
    when_late: :in_order,
  }

  plan = plan_of(List.filled_by(5, n => (16_000 + 100 * n, 16_030 + 100 * n)))
  expect outcome_of(Preview(slow_farm, plan), plan.visits[4])
    == (:missed, "No grain moves: the 24 hours run out first.")
}
