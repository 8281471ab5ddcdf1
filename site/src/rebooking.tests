import ./instructions { Line, lines_for }
import ./project { example }
import ./samples {
  Booking, RandomVisit, orderly_farm, plan_from, small_project, times, uneven_farm,
}

// These are the rules in the manager's terms, read from the errands and not from `Outcome`.
fn checked_rebooking(farm: Farm, plan: Plan) -> Plan {
  rebooked = rebook(farm, plan)
  (before, after) = (Preview(farm, plan), Preview(farm, rebooked))
  expect lines_for(farm, rebooked, after).map(line => Line { ..line, booked: "" })
    == lines_for(farm, plan, before).map(line => Line { ..line, booked: "" })
  expect (after.cut_at, after.delivered_at) == (before.cut_at, before.delivered_at)
  expect after.stopped_ticks() == before.stopped_ticks()
  expect after.truck_wait_ticks() == before.truck_wait_ticks()
  expect rebook(farm, rebooked) == rebooked

  expect rebooked.visits.size == plan.visits.count(visit => rebooked.find(visit.id) is not none)
  for was in plan.visits {
    errand = before.errands.first_where(it => it.job == :visit(was.id, was.combine))
    now = rebooked.find(was.id) else {
      expect errand is none and rebooked.end() == last_tick
      continue
    }

    is_hemmed_in = now.end == last_tick or rebooked.visits.any(next => next.start == now.end)
    expect now.ticks() == was.ticks() or (now.ticks() < was.ticks() and is_hemmed_in)
    expect now.combine == was.combine and now.start >= was.start
    if errand is some(first) {
      expect now.start == first.start and now.then_to_trucks == was.then_to_trucks
      if first.start == was.start { expect now == was }
    } else if now.start > was.start {
      expect rebooked.visits.any(other => other.end == now.start)
    }
  }

  rebooked
}

const uneven_in_order = Farm { ..uneven_farm, cart_capacity: 1000, when_late: :in_order }

test "a late visit keeps its length, and gives up only the unused time that runs into the next" {
  // The second visit empties the tank ten ticks after its first grain, and the third is on time.
  plan = plan_from([(0, 20, 21, true), (0, 21, 70, false), (0, 70, 75, false)])
  expect times(checked_rebooking(orderly_farm, plan)) == [(1, 20, 21), (2, 42, 70), (3, 70, 75)]
  expect times(checked_rebooking(orderly_farm, plan.up_to(2))) == [(1, 20, 21), (2, 42, 91)]
}

test "a late visit that's up during a turn keeps the time after its last grain" {
  plan = plan_from([(0, 10, 11, true), (0, 11, 14, false), (0, 14, 20, false)])
  expect times(checked_rebooking(orderly_farm, plan))[1] == (2, 29, 32)
}

test "with no visit late, nothing changes" {
  farm = Farm { when_late: :in_order }
  expect checked_rebooking(farm, example().plan) == example().plan
  expect checked_rebooking(farm, Plan()) == Plan()
}

test "visits that aren't needed are pushed along in their turn" {
  rebooked = checked_rebooking(Farm { rows: 192, trucks: 1, when_late: :in_order }, example().plan)
  expect times(rebooked)[9..]
    == [(10, 769, 783), (11, 783, 809), (12, 809, 820), (13, 820, 849), (14, 849, 870)]
}

// The first visit empties its combine, and the second then runs late, from tick 125 to 130.
fn after_a_late_visit(later: [Booking]) -> Plan {
  plan_from([(0, 100, 117, false), (3, 117, 122, false)] + later)
}

test "a skipped visit whose turn has no time goes to the next free time" {
  plan = after_a_late_visit([(0, 122, 126, false), (3, 126, 129, false)])
  expect times(checked_rebooking(uneven_in_order, plan))
    == [(1, 100, 117), (2, 125, 130), (4, 130, 133), (3, 133, 137)]
}

test "a skipped visit still sends him to the trucks in its turn" {
  plan = after_a_late_visit([(0, 122, 126, true), (3, 126, 129, false)])
  expect checked_rebooking(uneven_in_order, plan).visits[2]
    == Visit { id: 3, combine: 0, start: 130, end: 134, then_to_trucks: true }
}

test "that's so wherever it is among more skipped visits than there's time for" {
  (from, to) = each((0, 1), (20, 21), (39, 40), (0, 40))

  // Five hauls make him late. The sixth visit empties the combine that forty of the rest are to.
  var visits = List.filled_by(5, n => (3 - n % 3, 20 + n, 21 + n, true))
  visits.extend([(0, 25, 45, false), (3, 45, 46, false)])
  for n in 0..40 { visits.push((0, 46 + n, 47 + n, from <= n < to)) }
  visits.push((3, 86, 87, false))
  rebooked = checked_rebooking(uneven_in_order, plan_from(visits))
  expect rebooked.visits.size == 48 and rebooked.visits.last()?.id != 48
}

// Visits whose times are counted from `ticks_left` before the 24 hours run out.
fn at_the_days_end(ticks_left: Int, visits: [Booking]) -> Plan {
  var plan = plan_from(visits)
  plan.slide_onward(1, last_tick - ticks_left)
  plan
}

fn from_the_days_end(plan: Plan) -> List<(Int, Int, Int)> {
  times(plan).map(((id, start, end)) => (id, start - last_tick, end - last_tick))
}

test "missed visits are squeezed into what's left of the day" {
  plan =
    at_the_days_end(25, [(0, 0, 1, true), (0, 1, 11, true), (0, 11, 20, false), (0, 20, 25, false)])
  expect from_the_days_end(checked_rebooking(orderly_farm, plan))
    == [(1, -25, -24), (2, -13, -3), (3, -3, -1), (4, -1, 0)]
}

test "a late visit that runs to the day's end stops there, and leaves no time for the missed ones" {
  plan = at_the_days_end(20, [(0, 0, 1, true), (0, 1, 11, false), (0, 11, 20, false)])
  expect from_the_days_end(checked_rebooking(orderly_farm, plan)) == [(1, -20, -19), (2, -8, 0)]
}

test "the visit that he's heading for when the day ends isn't the one that's removed" {
  var visits: List<Booking> = [(3, 0, 1, false), (0, 1, 21, false), (3, 21, 22, false)]
  for start in 22..26 { visits.push((1, start, start + 1, false)) }
  expect from_the_days_end(checked_rebooking(uneven_in_order, at_the_days_end(30, visits)))
    == [(1, -30, -29), (2, -21, -4), (3, -4, -3), (5, -3, -2), (6, -2, -1), (7, -1, 0)]
}

test "the example's visits can be rebooked, however wrong the yield or few the trucks" {
  farm = Farm {
    yield: each(50, 190, 220, 350),
    trucks: each(1, 2),
    cart_capacity: each(300, 1000),
    when_late: :in_order,
  }

  expect checked_rebooking(farm, example().plan).visits.size == 14
}

test "any visits can be rebooked, and none is lost" (any_farm: Farm, visits: List<RandomVisit>) {
  set_time_limit(120s)

  (farm, plan) = small_project(Farm { ..any_farm, when_late: :in_order }, visits)
  expect checked_rebooking(farm, plan).visits.size == plan.visits.size
}

// Short visits that touch each other leave the least room to move.
fn packed(farm: Farm, visits: [RandomVisit]) -> Plan {
  var plan = Plan()
  for (number, chance, ticks, then_to_trucks) in visits {
    start = plan.end()
    expect plan.book(Visit {
      id: plan.unused_id(),
      combine: Int(number) % farm.combines.size,
      start,
      end: start + 1 + ticks % 12,
      then_to_trucks: then_to_trucks and chance % 2 == 0,
    })
  }

  plan
}

test "so can visits that are packed together, and that he's skipping" (
  any_farm: Farm,
  visits: List<RandomVisit>,
) {
  set_time_limit(120s)

  (farm, _) = small_project(Farm { ..any_farm, when_late: :in_order }, [])
  plan = packed(farm, visits + visits + visits)
  expect checked_rebooking(farm, plan).visits.size == plan.visits.size
}

test "the 24 hours can run out anywhere in such a plan" {
  set_time_limit(120s)

  farm = uneven_in_order
  var plan = packed(farm, List.filled_by(14, n => (u8(n * n / 3), u8(n % 3), u8(n * 5), n > 3)))
  plan.slide_onward(1, last_tick - plan.end() - 4 * each(0..20))
  _ = checked_rebooking(farm, plan)
}
