// A farm whose numbers are easy to work out by hand, for the tests to share.
import ./farm { CombineSetup, Farm }
import ./plan { Plan, Visit }
import ./preview { Preview }

// Each of the six passes takes 30 ticks and gives 165 bushels, which is 5.5 a tick. A turn takes 4.
// The cart drives 88 feet in a tick, takes 20 bushels from a combine, and gives 50 to a truck.
pub const plain_farm = Farm {
  field_name: "Test plot",
  rows: 72,
  row_feet: 990,
  yield: 242,
  combines: [CombineSetup { tank: 275, pattern: :back_and_forth }],
  cart_capacity: 600,
  trucks: 1,
  truck_capacity: 500,
  round_trip: 10,
  gate: :northwest,
}

pub const orderly_farm = Farm { ..plain_farm, when_late: :in_order }

// Four unlike combines have two of those passes each. They cut 5.5, 5.5, 3.67 and 7.33 bushels in a
// tick, and each tank holds more than one pass and less than two.
pub const mixed_farm = Farm {
  ..plain_farm,
  rows: 96,
  combines: [
    CombineSetup { tank: 220, pattern: :back_and_forth },
    CombineSetup { tank: 308, pattern: :middle_out },
    CombineSetup { tank: 176, speed: 3.0, pattern: :back_and_forth },
    CombineSetup { tank: 264, speed: 6.0, pattern: :middle_out },
  ],
}

// Here the first combine's tank has room for both of its passes. So it's done by tick 100, with 330
// bushels that take 17 ticks to unload.
pub const uneven_farm = Farm {
  ..mixed_farm,
  combines: [CombineSetup { ..mixed_farm.combines[0], tank: 400 }] + mixed_farm.combines[1..],
}

// No tank here fills before its combine is done, and the planner's visits only stop the combines.
pub const roomy_farm = Farm {
  rows: 96,
  row_feet: 800,
  yield: 333,
  header: :eight_row,
  combines: List.filled(3, CombineSetup { tank: 600, speed: 2.0, pattern: :back_and_forth }),
  combine_auger: 120,
  cart_capacity: 1900,
  cart_speed: 20,
  cart_auger: 180,
  trucks: 1,
  truck_capacity: 1600,
  round_trip: 23,
  gate: :southwest,
}

// A visit's combine, start and length, and whether the cart then goes to the trucks.
pub type RandomVisit = (u8, u8, u8, Bool)

// Any machines, on a field that's small enough for the slowest of them to finish within the day.
pub fn small_project(any_farm: Farm, visits: [RandomVisit]) -> (Farm, Plan) {
  farm = Farm { ..any_farm, rows: 64 + any_farm.rows % 16, row_feet: 400 + any_farm.row_feet % 200 }
  var plan = Plan()
  for (number, start, ticks, then_to_trucks) in visits {
    _ = plan.book_near(Visit {
      id: plan.unused_id(),
      combine: Int(number) % farm.combines.size,
      start,
      end: Int(start) + 1 + ticks % 40,
      then_to_trucks,
    })
  }

  (farm, plan)
}

// A visit's combine, start and end, and whether the cart then goes to the trucks.
pub type Booking = (Int, Int, Int, Bool)

// The visits' ids count from 1.
pub fn plan_from(bookings: [Booking]) -> Plan {
  var plan = Plan()
  for (combine, start, end, then_to_trucks) in bookings {
    expect plan.book(Visit { id: plan.unused_id(), combine, start, end, then_to_trucks })
  }

  plan
}

// Visits to the first combine, from their starts and ends.
pub fn plan_of(visits: [(Int, Int)]) -> Plan {
  plan_from(visits.map(((start, end)) => (0, start, end, false)))
}

// Each visit's id, start and end.
pub fn times(plan: Plan) -> List<(Int, Int, Int)> {
  plan.visits.map(visit => (Int(visit.id), visit.start, visit.end))
}

// The plan that gets the field cut soonest, then the last load delivered soonest, then comes first.
pub fn soonest_of(farm: Farm, plans: [Plan]) -> Plan {
  ranked = plans.sorted_by(plan => {
    preview = Preview(farm, plan)
    (preview.cut_at else Int.max_value(), preview.delivered_at else Int.max_value())
  })

  ranked[0]
}
