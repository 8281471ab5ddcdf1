// Books each late visit for when it really starts, and leaves the harvest just as it was.
import ./farm { Farm }
import ./outcome { Outcome, at }
import ./plan { Plan, Visit }
import ./preview { Preview }
import ./units { last_tick }

pub fn is_late(preview: Preview, visit: Visit) -> Bool {
  Outcome(preview, visit).late_run is not none
}

pub fn rebook(farm: Farm, plan: Plan) -> Plan {
  before = Preview(farm, plan)
  rebooked = retime(plan, before)
  after = Preview(farm, rebooked)
  if not after.is_same_harvest(before) { panic("rebooking leaves the harvest as it was") }
  if rebooked.visits.any(visit => is_late(after, visit)) { panic("rebooking leaves none late") }
  rebooked
}

// The time that a visit has to be booked for, from start to end. It's none if it takes no grain.
fn time_needed(preview: Preview, visit: Visit) -> (Int, Int)? {
  outcome = Outcome(preview, visit)
  if outcome.grain == 0 { none } else { outcome.late_run else (visit.start, visit.end) }
}

// The latest that each visit can end, and leave a tick for each later one that takes no grain.
fn latest_ends(needs: [(Int, Int)?]) -> List<Int> {
  var ends = List.filled(needs.size, last_tick)
  for n in reverse 1..needs.size {
    ends[n - 1] = if needs[n] is some((start, _)) { start } else { ends[n] - 1 }
  }

  ends
}

fn retime(plan: Plan, preview: Preview) -> Plan {
  needs = plan.visits.map(visit => time_needed(preview, visit))
  limits = latest_ends(needs)
  var retimed = Plan(), crowded_out = List<Visit>()
  for n, visit in plan.visits {
    (start, least_end) = needs[n] else turn_of(preview, visit, retimed.end())
    end = max(least_end, min(start + visit.ticks(), limits[n]))
    if end == start {
      // Out of its turn, a trip to the trucks would change the harvest.
      crowded_out.push(Visit { ..visit, start, end: start + visit.ticks(), then_to_trucks: false })
    } else if not retimed.book(Visit { ..visit, start, end }) {
      panic("the driver does one thing at a time")
    }
  }

  // He skips these wherever they go. One that finds no time left in the day is dropped.
  for visit in crowded_out { _ = retimed.book_from(visit) }
  retimed
}

// The start and least end of a visit that takes no grain. It needs a tick only if it still steers
// the driver, by sending him to the trucks or by being where he's heading when the day ends.
fn turn_of(preview: Preview, visit: Visit, free_from: Int) -> (Int, Int) {
  start = max(visit.start, free_from)
  steers_him = (visit.then_to_trucks and at(preview.jobs, start) == :haul)
    or preview.jobs.last()?.what == :visit(visit.id, visit.combine)
  (start, if steers_him { start + 1 } else { start })
}
