import ./planner

test "the example's visits are what the planner would suggest" {
  expect example().plan == planner.suggest(Farm {}, Plan())
}

test "a saved project isn't read if it visits a combine that it lacks, or uses an id twice" {
  saved = json.encode(example())
  expect json.try_decode<Project>(saved) == example()
  expect json.try_decode<Project>(saved.replace(`"combine":1`, `"combine":2`)) is none
  expect json.try_decode<Project>(saved.replace(`"id":2,`, `"id":1,`)) is none
}
