import ./samples { orderly_farm, plan_of }

test "a visit that's broken by a haul has stopped the combine if either part did" {
  moving = Errand { job: :visit(1, 0), start: 0, end: 5, moving_ticks: 5 }
  standing = Errand { job: :visit(1, 0), start: 50, end: 55, stopped_ticks: 5 }
  expect manner_of([moving, standing]) == :stopped and manner_of([standing, moving]) == :stopped
}

test "a late visit that's up during a turn runs on past its last grain" {
  // The first pass ends at tick 30, and the turn at 34.
  var plan = plan_of([(10, 11), (11, 14)])
  plan.set_then_to_trucks(1, true)
  preview = Preview(orderly_farm, plan)
  expect preview.errands[2].end == 30
    and Outcome(preview, plan.visits[1]).late_run == Stretch { start: 29, end: 32 }
}
