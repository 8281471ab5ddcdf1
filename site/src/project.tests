import ./planner
import ./samples { RandomVisit, small_project }

test "the example's visits are what the planner would suggest" {
  expect example().plan == planner.suggest(Farm {}, Plan())
}

test "a saved project isn't read if it visits a combine that it lacks, or uses an id twice" {
  saved = json.encode(example())
  expect json.try_decode<Project>(saved) == example()
  expect json.try_decode<Project>(saved.replace(`"combine":1`, `"combine":2`)) is none
  expect json.try_decode<Project>(saved.replace(`"id":2,`, `"id":1,`)) is none
}

test "changing the settings keeps every visit, apart from those to a combine that's gone" (
  before: Farm,
  visits: List<RandomVisit>,
  farm: Farm,
) {
  (old_farm, plan) = small_project(before, visits)
  changed = Project { farm: old_farm, plan }.with_farm(farm)
  expect changed.farm == farm
  expect changed.plan.visits == plan.visits.filter(visit => visit.combine < farm.combines.size)
}

test "visits that are stale stay so when the field is renamed" {
  stale = example().with_farm(Farm { rows: 100 })
  expect stale.is_stale and stale.with_farm(Farm { rows: 100, field_name: "Other" }).is_stale
}
