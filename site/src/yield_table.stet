// The yield check's rows: how a plan fares at each yield, and which of those the table shows.
import fields
import ./farm { Farm, LateRule, Yield }
import ./outcome { Outcome }
import ./plan { Plan }
import ./preview { Preview }
import ./ranking { is_sooner, latest }
import ./yields { cut_at, is_always_listed, is_in_range, is_usual, yields_for }

// How the harvest goes at one yield. A finish is the tick at which the field is cut, or none if
// that isn't within the day.
pub data Row {
  yield: Yield,
  by_clock: Int?,
  missed: Int,
  in_order: Int?,
  most_late: Int,
  no_visits: Int?,
}

pub Row is fields.Fields

pub fn Row.new(farm: Farm, plan: Plan, yield: Yield) -> Row {
  by_clock = Preview(Farm { ..farm, yield, when_late: :by_clock }, plan)
  in_order = Preview(Farm { ..farm, yield, when_late: :in_order }, plan)
  Row {
    yield,
    by_clock: by_clock.cut_at,
    missed: plan.visits.count(visit => Outcome(by_clock, visit).manner == :missed),
    in_order: in_order.cut_at,
    most_late: plan.visits.map(visit => Outcome(in_order, visit).late_ticks).max() else 0,
    no_visits: Preview(Farm { ..farm, yield }, Plan()).cut_at,
  }
}

pub table Way | label: Str {
  by_clock    | "By the clock"
  in_order    | "In order"
  no_visits   | "No visits"
}

pub fn Row.finish_of(self, way: Way) -> Int? {
  match way {
    :by_clock => @by_clock
    :in_order => @in_order
    :no_visits => @no_visits
  }
}

pub spec fn Row.finish(self, rule: LateRule) -> Int? {
  if rule == :by_clock { @by_clock } else { @in_order }
}

pub fn rows_for(farm: Farm, plan: Plan) -> List<Row> {
  claim result.map(row => row.yield) == yields_for(farm)
  claim every row in result {
    is_in_range(farm, row.yield) and row.is_previewed(farm, plan)
  }

  claim every yield: Yield {
    not is_in_range(farm, yield) or any row in result { row.yield == yield }
  }

  claim is_lowest_first(result)

  yields_for(farm).map(yield => Row(farm, plan, yield))
}

pub spec fn is_lowest_first(rows: [Row]) -> Bool {
  every later in 0..rows.size {
    every earlier in 0..later { rows[earlier].yield < rows[later].yield }
  }
}

pub spec fn Row.is_previewed(self, farm: Farm, plan: Plan) -> Bool {
  @by_clock == cut_at(farm, plan, @yield, :by_clock)
    and @in_order == cut_at(farm, plan, @yield, :in_order)
    and @no_visits == cut_at(farm, Plan(), @yield, farm.when_late)
}

// The rows of the usual yields, and any that it takes to show each way's latest finish.
pub fn rows_to_show(farm: Farm, rows: [Row]) -> List<Row> {
  claim every row in result { rows.has(row) }
  claim every row in rows { not is_always_listed(farm, row.yield) or result.has(row) }
  claim if is_lowest_first(rows) { is_lowest_first(result) }
  claim every way: Way {
    any shown in result {
      every row in rows { not is_sooner(shown.finish_of(way), row.finish_of(way)) }
    }
  }

  added = Way.all.map(way => yield_to_add(farm, rows, way))
  rows.filter(row => is_usual(farm, row.yield) or added.has(row.yield))
}

// The lowest yield with a way's latest finish, unless one of the usual yields has it.
fn yield_to_add(farm: Farm, rows: [Row], way: Way) -> Yield? {
  claim any shown in rows {
    (is_always_listed(farm, shown.yield) or result == shown.yield)
      and every row in rows { not is_sooner(shown.finish_of(way), row.finish_of(way)) }
  }

  worst = latest(rows.map(row => row.finish_of(way)))
  if rows.any(row => is_usual(farm, row.yield) and row.finish_of(way) == worst) { return none }
  rows.first_where(row => row.finish_of(way) == worst)?.yield
}
