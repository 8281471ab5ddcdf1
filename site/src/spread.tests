import ./samples { RandomVisit, small_project }
import ./yield_table { rows_for }

test "the order's range is that of the yield check's column for the rule in use" (
  any_farm: Farm,
  visits: List<RandomVisit>,
) {
  set_time_limit(120s)

  (farm, plan) = small_project(any_farm, visits)
  rows = rows_for(farm, plan)
  ticks =
    rows.filter_map(row => if farm.when_late == :by_clock { row.by_clock } else { row.in_order })
  (lowest, highest) = (rows[0].yield, rows[rows.size - 1].yield)
  expect spread_of(farm, plan)
    == if farm.give_or_take == 0 {
      none
    } else {
      some(Spread { lowest, highest, earliest: ticks.min(), latest: ticks.max() })
    }
}
