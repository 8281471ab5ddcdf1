test "forty acres at 200 bushels is 8,000 bushels" {
  farm = Farm { rows: 528, row_feet: 1320, yield: 200 }
  expect farm.acres() == 40.0
  expect farm.crop() == units.grain(8000)
}

test "each combine gets a block of passes, in the order of its pattern" {
  farm = Farm { rows: 124 }
  expect farm.passes_of(0) == [2, 1, 3, 0, 4]
  expect farm.passes_of(1) == [5, 6, 7, 8, 9, 10]
  expect farm.rows_in(9) == 12 and farm.rows_in(10) == 4
}

test "every row is given to exactly one combine" (farm: Farm) {
  var passes = List<Int>()
  for combine in 0..farm.combines.size {
    expect not farm.passes_of(combine).is_empty()
    passes.append(farm.passes_of(combine))
  }

  expect passes.sorted() == List.filled_by(farm.pass_count(), n => n)
  expect passes.sum(pass => farm.rows_in(pass)) == farm.rows
}
