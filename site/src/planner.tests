import ./preview { Preview }
import ./project { example }
import ./samples { plain_farm, plan_of }

test "the suggestion beats waiting for each combine to stop" {
  farm = each(Farm {}, plain_farm)
  suggested = Preview(farm, suggest(farm, Plan())).cut_at else last_tick
  expect suggested < (Preview(farm, Plan()).cut_at else 0)
}

test "the visits that are kept stay as they were" {
  kept = plan_of([(5, 15), (70, 90)])
  plan = suggest(plain_farm, kept)
  expect plan.visits[..2] == kept.visits and plan.visits.size > 2
}

test "the preview plays a suggestion just as the planner drove it" (any_farm: Farm) {
  set_time_limit(120s)

  farm = Farm { ..any_farm, rows: 64 + any_farm.rows % 16, row_feet: 400 + any_farm.row_feet % 600 }
  draft = best_draft(farm, Plan())
  preview = Preview(farm, draft.plan)
  expect preview.cut_at == draft.cut_at
  expect not preview.errands.any(errand => errand.job is :call(_))
  expect preview.errands.count(errand => errand.job != :haul) == draft.plan.visits.size
}

test "keeping the order, it plans on from where the kept visits really leave the cart" {
  // At this yield the eighth and ninth visits run late.
  farm = Farm { yield: 220, when_late: :in_order }
  kept = example().plan.up_to(9)
  draft = best_draft(farm, kept)
  preview = Preview(farm, draft.plan)
  expect preview.cut_at == draft.cut_at
  for visit in draft.plan.visits[9..] {
    expect preview.errands.any(
      it => it.job == :visit(visit.id, visit.combine) and it.start == visit.start
    )
  }
}
