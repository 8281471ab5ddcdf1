// Books each late visit for when it really starts, and leaves the harvest just as it was.
import ./farm { Farm }
import ./outcome { Outcome, Stretch }
import ./plan { Plan, Visit }
import ./preview { Preview }
import ./track { what_at }
import ./units { last_tick }

pub fn is_late(preview: Preview, visit: Visit) -> Bool {
  Outcome(preview, visit).late_run is not none
}

pub fn rebook(farm: Farm, plan: Plan) -> Plan {
  spec was = Preview(farm, plan)

  // These two hold because they're checked below, on every call.
  claim has_same_figures(Preview(farm, result), was)
  claim if was.rule == :in_order {
    every visit in result.visits {
      (first_grain(Preview(farm, result), visit) else visit.start) <= visit.start
    }
  }

  claim every visit in plan.visits { is_rebooked(visit, was, result) }

  before = Preview(farm, plan)
  rebooked = retime(plan, before)
  after = Preview(farm, rebooked)
  if not after.is_same_harvest(before) { panic("rebooking leaves the harvest as it was") }
  if rebooked.visits.any(visit => is_late(after, visit)) { panic("rebooking leaves none late") }
  rebooked
}

// The summary is made of these, and the driver's order of the errands.
spec fn has_same_figures(a: Preview, b: Preview) -> Bool {
  (a.cut_at, a.delivered_at) == (b.cut_at, b.delivered_at)
    and a.combines == b.combines
    and a.cart == b.cart
    and a.errands == b.errands
}

spec fn first_grain(preview: Preview, visit: Visit) -> Int? {
  preview.errands.filter(errand => errand.job == :visit(visit.id, visit.combine)).first()?.start
}

// A late visit moves to its first grain, with nothing else changed but its end. One that's on time
// doesn't change at all.
spec fn is_rebooked(visit: Visit, preview: Preview, plan: Plan) -> Bool {
  start = first_grain(preview, visit) else return true
  if start <= visit.start or preview.rule == :by_clock { return plan.visits.has(visit) }
  any moved in plan.visits { moved == Visit { ..visit, start, end: moved.end } }
}

// The time that a visit has to be booked for. It's none if it takes no grain.
fn time_needed(preview: Preview, visit: Visit) -> Stretch? {
  claim (result is none) == (first_grain(preview, visit) is none)
  claim if result is some(Stretch { start, end }) and first_grain(preview, visit) is some(first) {
    if first > visit.start and preview.rule == :in_order {
      start == first
    } else {
      (start, end) == (visit.start, visit.end)
    }
  }

  outcome = Outcome(preview, visit)
  if not outcome.takes_grain() { return none }
  outcome.late_run else Stretch { start: visit.start, end: visit.end }
}

// The latest that each visit can end, and leave a tick for each later one that takes no grain.
fn latest_ends(needs: [Stretch?]) -> List<Int> {
  var ends = List.filled(needs.size, last_tick)
  for n in reverse 1..needs.size {
    ends[n - 1] = if needs[n] is some(need) { need.start } else { ends[n] - 1 }
  }

  ends
}

fn retime(plan: Plan, preview: Preview) -> Plan {
  claim every visit in plan.visits { is_rebooked(visit, preview, result) }

  needs = plan.visits.map(visit => time_needed(preview, visit))
  limits = latest_ends(needs)
  var retimed = Plan(), crowded_out = List<Visit>()
  for n, visit in plan.visits {
    invariant every done in plan.visits[..n] { is_rebooked(done, preview, retimed) }

    least = needs[n] else turn_of(preview, visit, retimed.end())
    start = least.start
    end = max(least.end, min(start + visit.ticks(), limits[n]))
    if needs[n] is none and end == start {
      // Out of its turn, a trip to the trucks would change the harvest.
      crowded_out.push(Visit { ..visit, start, end: start + visit.ticks(), then_to_trucks: false })
    } else if not retimed.book(Visit { ..visit, start, end }) {
      panic("the driver does one thing at a time")
    }
  }

  // He skips these wherever they go. One that finds no time left in the day is dropped.
  for visit in crowded_out { _ = retimed.book_from(visit) }

  retimed
}

// The least time for a visit that takes no grain. It needs a tick only if it still steers
// the driver, by sending him to the trucks or by being where he's heading when the day ends.
fn turn_of(preview: Preview, visit: Visit, free_from: Int) -> Stretch {
  start = max(visit.start, free_from)
  steers_him = (visit.then_to_trucks and what_at(preview.jobs, start) == :haul)
    or preview.jobs.last()?.what == :visit(visit.id, visit.combine)
  Stretch { start, end: if steers_him { start + 1 } else { start } }
}
