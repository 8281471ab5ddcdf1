import ./farm { CombineSetup }

const small_farm = Farm {
  rows: 72,
  row_feet: 1000,
  yield: 200,
  combines: [CombineSetup { pattern: :back_and_forth }],
}

test "a pass is cut from the end that its combine starts at" {
  var ground = Ground(small_farm)
  expect ground.cut(0, 100) == 100 * 12 * 200
  expect ground.cut(1, 300) == 300 * 12 * 200
  expect ground.is_cut(0, 99) and not ground.is_cut(0, 100)
  expect ground.is_cut(1, 700) and not ground.is_cut(1, 699)
  claim ground.harvested() == 400 * 12 * 200
}

test "the headlands and the outside round are cut from the start" {
  ground = Ground(small_farm)
  expect ground.is_cut(3, -1) and ground.is_cut(3, 1000) and not ground.is_cut(3, 999)
  expect ground.is_cut_between(-1, 0, 1000) and ground.is_cut_between(6, 1000, 0)
}

test "one standing foot closes a pass" {
  var ground = Ground(small_farm)
  _ = ground.cut(0, 999)
  expect not ground.is_cut_between(0, -headland, 1000 + headland)
  _ = ground.cut(0, 1)
  expect ground.is_cut_between(0, -headland, 1000 + headland)
}
