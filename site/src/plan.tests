import ./samples { times }

// Visits 1, 2 and 3 are to combines 0, 1 and 0.
fn three_visits() -> Plan {
  var plan = Plan()
  for (id, start, end) in [(3, 100, 120), (1, 10, 30), (2, 40, 60)] {
    expect plan.book(Visit { id, combine: (id + 1) % 2, start, end })
  }

  plan
}

test "a visit can touch another, but not overlap it" {
  var plan = three_visits()
  expect not plan.book(Visit { id: 4, combine: 0, start: 29, end: 40 })
  expect plan.book(Visit { id: 4, combine: 0, start: 30, end: 40 })
}

test "a visit that's booked from a time on takes the first free time, however short" {
  var plan = three_visits()
  expect plan.book_from(Visit { id: 4, combine: 0, start: 15, end: 30 })
  expect plan.book_from(Visit { id: 5, combine: 0, start: 15, end: 30 })
  expect plan.book_from(Visit { id: 6, combine: 0, start: last_tick - 5, end: last_tick + 5 })
  expect not plan.book_from(Visit { id: 7, combine: 0, start: last_tick - 5, end: last_tick })
  expect times(plan) == [
    (1, 10, 30),
    (4, 30, 40),
    (2, 40, 60),
    (5, 60, 75),
    (3, 100, 120),
    (6, last_tick - 5, last_tick),
  ]
}

test "a sliding visit stops at its neighbor, and then hops over it" {
  var plan = three_visits()
  plan.slide(1, 0, 35)
  expect times(plan) == [(1, 20, 40), (2, 40, 60), (3, 100, 120)]
  plan.slide(1, 1, 45)
  expect times(plan) == [(2, 40, 60), (1, 60, 80), (3, 100, 120)]
  expect plan.find(1)?.combine == 1
}

test "a visit stays within the day" {
  var plan = three_visits()
  plan.slide(1, 0, -50)
  plan.slide(3, 0, last_tick + 50)
  expect times(plan) == [(1, 0, 20), (2, 40, 60), (3, last_tick - 20, last_tick)]
}

test "trimming stops at the neighbors, and always leaves a tick" {
  var plan = three_visits()
  plan.trim_start(2, 0)
  plan.trim_end(2, 500)
  plan.trim_end(1, 0)
  plan.trim_start(3, 500)
  expect times(plan) == [(1, 10, 11), (2, 30, 100), (3, 119, 120)]
}

test "sliding onward takes the later visits along" {
  var plan = three_visits()
  plan.slide_onward(2, 5)
  expect times(plan) == [(1, 10, 30), (2, 45, 65), (3, 105, 125)]
  plan.slide_onward(2, -100)
  expect times(plan) == [(1, 10, 30), (2, 30, 50), (3, 90, 110)]
}

test "a combine that's taken away takes its visits with it" {
  var plan = three_visits()
  plan.keep_combines(1)
  expect times(plan) == [(1, 10, 30), (3, 100, 120)]
}

test "sliding never loses a visit or changes its length" (moves: List<(u8, i16)>) {
  var plan = three_visits()
  for (id, start) in moves { plan.slide(id % 4, 0, start) }
  expect plan.visits.map(visit => (Int(visit.id), visit.ticks())).sorted()
    == [(1, 20), (2, 20), (3, 20)]
}

test "saved visits that overlap aren't read" {
  saved = json.encode(three_visits())
  expect json.try_decode<Plan>(saved) == three_visits()
  expect json.try_decode<Plan>(saved.replace(`"end":30`, `"end":41`)) is none
}

test "a visit's errand to the trucks can be set and cleared, and stays through every edit" {
  var plan = three_visits()
  plan.set_then_to_trucks(2, true)
  plan.slide(2, 0, 200)
  plan.trim_start(2, 190)
  plan.trim_end(2, 230)
  plan.slide_onward(3, 5)
  expect plan.visits.map(visit => visit.then_to_trucks) == [false, false, true]
  plan.set_then_to_trucks(2, false)
  expect not plan.visits.any(visit => visit.then_to_trucks)
}
