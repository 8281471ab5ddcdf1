import ./planner
import ./samples { RandomVisit, small_project }

test "the example's visits are what the planner would suggest" {
  expect example().plan == planner.suggest(Farm {}, Plan())
}

test "a saved project isn't read if it visits a combine that it lacks, or uses an id twice" {
  saved = json.encode(example())
  expect json.try_decode<Project>(saved) == example()
  expect json.try_decode<Project>(saved.replace(`"combine":1`, `"combine":2`)) is none
  expect json.try_decode<Project>(saved.replace(`"id":2,`, `"id":1,`)) is none
}

test "changing the settings keeps every visit, apart from those to a combine that's gone" (
  before: Farm,
  visits: List<RandomVisit>,
  farm: Farm,
) {
  (old_farm, plan) = small_project(before, visits)
  changed = Project { farm: old_farm, plan }.with_farm(farm)
  expect changed.farm == farm
  expect changed.plan.visits == plan.visits.filter(visit => visit.combine < farm.combines.size)
}

test "visits that are stale stay so when the field is renamed" {
  stale = example().with_farm(Farm { rows: 100 })
  expect stale.is_stale and stale.with_farm(Farm { rows: 100, field_name: "Other" }).is_stale
}

// The page saved this before the driver had a rule, or the yield a give or take.
const older_save = `{"farm":{"field_name":"Miller place","starts_at":540,"rows":288,"row_feet":1320,"yield":205,"header":"twelve_row","combines":[{"tank":350,"speed":4.5,"pattern":"middle_out"}],"combine_auger":240,"cart_capacity":1000,"cart_speed":12,"cart_auger":600,"trucks":2,"truck_capacity":950,"round_trip":22,"gate":"south"},"plan":{"visits":[{"id":1,"combine":0,"start":61,"end":87,"then_to_trucks":true}]},"is_stale":false}`

test "an older saved project keeps to the clock, give or take 20, as do the examples" {
  older = json.decode<Project>(older_save)
  expect older.farm.field_name == "Miller place" and older.plan.visits.size == 1
  expect older.farm.when_late == :by_clock and older.farm.give_or_take == 20
  expect example_farms.all(farm => farm.when_late == :by_clock and farm.give_or_take == 20)
}
