import ./samples { RandomVisit, small_project }
import ./units { last_tick }
import ./yield_verdict { Check }

// For 206 to 214, with the field cut at tick 100 except as listed.
fn yields_shown(exceptions: [(Int, Way, Int?)]) -> List<Int> {
  farm = Farm { give_or_take: 4 }
  rows = yields_for(farm).map(yield => {
    var row = Row { yield, by_clock: 100, missed: 0, in_order: 100, most_late: 0, no_visits: 100 }
    for (at, way, finish) in exceptions {
      if at != yield { continue }
      match way {
        :by_clock => row.by_clock = finish
        :in_order => row.in_order = finish
        :no_visits => row.no_visits = finish
      }
    }

    row
  })

  rows_to_show(farm, rows).map(row => Int(row.yield))
}

test "the lowest yield with a latest finish is added once, unless a usual yield has that finish" {
  way = each(Way.by_clock, Way.in_order, Way.no_visits)
  expect yields_shown([]) == [206, 208, 210, 212, 214]
  expect yields_shown([(207, way, 101), (214, way, 101)]) == [206, 208, 210, 212, 214]
  expect yields_shown([(209, way, 102), (211, way, 102), (214, way, 101)])
    == [206, 208, 209, 210, 212, 214]
  expect yields_shown([(207, way, last_tick), (213, way, none)]) == [206, 208, 210, 212, 213, 214]
  expect yields_shown([(211, :by_clock, 101), (211, :in_order, 105), (207, :no_visits, 101)])
    == [206, 207, 208, 210, 211, 212, 214]
}

test "each figure in a row is what the timeline has at that yield, under that rule" (
  any_farm: Farm,
  visits: List<RandomVisit>,
) {
  set_time_limit(120s)

  (farm, plan) = small_project(any_farm, visits)
  for row in Check(farm, plan).rows {
    var changed = copy farm
    changed.yield = row.yield
    changed.when_late = :by_clock
    by_clock = Preview(changed, plan)
    expect row.by_clock == by_clock.cut_at and row.no_visits == Preview(changed, Plan()).cut_at
    expect row.missed == plan.visits.count(visit => {
      not by_clock.errands.any(errand => errand.job == :visit(visit.id, visit.combine))
        and not by_clock.at(min(visit.start, by_clock.end())).is_emptied(visit.combine)
    })

    changed.when_late = :in_order
    in_order = Preview(changed, plan)
    var most_late = 0
    for errand in in_order.errands {
      if errand.job is :visit(id, _) and plan.find(id) is some(visit) {
        most_late = max(most_late, errand.start - visit.start)
      }
    }

    expect row.in_order == in_order.cut_at and row.most_late == most_late
    expect row.no_visits == Preview(changed, Plan()).cut_at
  }
}
