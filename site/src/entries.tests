import ./farm { CombineSpeed, Rows }

test "a whole number may have a comma or spaces, and no fraction" {
  for text in ["1056", "1,056", " 1056 ", "01056", "1056.0", "1.056e3"] {
    expect read<Rows>(text) == 1056
  }

  for text in ["1057", "72.5", "72,5", "1,0,56", "1e9", "-72", "lots", "", "99999999999999999999"] {
    expect read<Rows>(text) is none
  }
}

test "a speed may have tenths, after a point or a comma" {
  expect ["4", "4.5", "4,5"].map(text => read<CombineSpeed>(text)?.units)
    == [some(40), some(45), some(45)]
  for text in ["4.55", "4,500", "7.1"] { expect read<CombineSpeed>(text) is none }
}

test "whatever is typed, only a number within the limits is read" (text: Text) {
  expect 64 <= (read<Rows>(text) else 64) <= 1056
}
