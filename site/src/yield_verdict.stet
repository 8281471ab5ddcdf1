// Which rule for a late driver stands up better to a wrong yield.
import ./farm { Farm, LateRule, Yield }
import ./plan { Plan }
import ./ranking { is_sooner, latest, rank }
import ./yield_table { Row, Way, is_lowest_first, rows_for, rows_to_show }
import ./yields { cut_at, is_always_listed, is_in_range }

// The finishes are each the latest over all the rows.
pub data Verdict { winner: LateRule, won_with: Int?, lost_with: Int?, no_visits: Int? }

pub fn Verdict.new(rows: [Row], in_use: LateRule) -> Verdict {
  // The other rule wins just when it's sooner in every row than the rule in use is at its worst.
  spec other = if in_use == :by_clock { LateRule.in_order } else { LateRule.by_clock }
  claim (result.winner == other) == any worst in rows {
    every row in rows { is_sooner(row.finish(other), worst.finish(in_use)) }
  }

  // No row has the field cut later than any of the verdict's times, and some row has each of them.
  claim every rule: LateRule {
    every row in rows { not is_sooner(result.worst(rule), row.finish(rule)) }
      and any row in rows { row.finish(rule) == result.worst(rule) }
  }

  claim every row in rows { not is_sooner(result.no_visits, row.no_visits) }
  claim any row in rows { row.no_visits == result.no_visits }

  claim result.is_beaten_by_no_visits()
    == every row in rows { is_sooner(row.no_visits, result.won_with) }

  (by_clock, in_order) =
    (latest(rows.map(row => row.by_clock)), latest(rows.map(row => row.in_order)))
  no_visits = latest(rows.map(row => row.no_visits))
  if rank(by_clock) < rank(in_order) or (by_clock == in_order and in_use == :by_clock) {
    Verdict { winner: :by_clock, won_with: by_clock, lost_with: in_order, no_visits }
  } else {
    Verdict { winner: :in_order, won_with: in_order, lost_with: by_clock, no_visits }
  }
}

spec fn Verdict.worst(self, rule: LateRule) -> Int? {
  if rule == @winner { @won_with } else { @lost_with }
}

pub fn Verdict.is_beaten_by_no_visits(self) -> Bool { rank(@no_visits) < rank(@won_with) }

// What the yield check shows.
pub data Check { verdict: Verdict, rows: List<Row> }

pub fn Check.new(farm: Farm, plan: Plan) -> Check {
  // No whole yield in the range has the field cut later than any of the verdict's times.
  claim every yield: Yield {
    verdict = result.verdict
    if is_in_range(farm, yield) {
      not is_sooner(verdict.worst(:by_clock), cut_at(farm, plan, yield, :by_clock))
        and not is_sooner(verdict.worst(:in_order), cut_at(farm, plan, yield, :in_order))
        and not is_sooner(verdict.no_visits, cut_at(farm, Plan(), yield, farm.when_late))
    }
  }

  // The table has the usual yields, lowest first and each once, and the verdict's times are in it.
  claim is_lowest_first(result.rows)
  claim every yield: Yield {
    not is_always_listed(farm, yield) or any row in result.rows { row.yield == yield }
  }

  claim any row in result.rows { row.by_clock == result.verdict.worst(:by_clock) }
  claim any row in result.rows { row.in_order == result.verdict.worst(:in_order) }
  claim any row in result.rows { row.no_visits == result.verdict.no_visits }
  claim every row in result.rows {
    is_in_range(farm, row.yield) and row.is_previewed(farm, plan)
  }

  rows = rows_for(farm, plan)
  (verdict, shown) = (Verdict(rows, farm.when_late), rows_to_show(farm, rows))
  proof latest_is_shown(rows, shown, :by_clock, verdict.worst(:by_clock))
  proof latest_is_shown(rows, shown, :in_order, verdict.worst(:in_order))
  proof latest_is_shown(rows, shown, :no_visits, verdict.no_visits)
  Check { verdict, rows: shown }
}

// The verdict and the table each find a way's latest finish, so it's the same one.
proof fn latest_is_shown(rows: [Row], shown: [Row], way: Way, worst: Int?) {
  require every row in rows { not is_sooner(worst, row.finish_of(way)) }
  require any row in rows { row.finish_of(way) == worst }
  require every row in shown { rows.has(row) }
  require any last in shown {
    every row in rows { not is_sooner(last.finish_of(way), row.finish_of(way)) }
  }

  claim any row in shown { row.finish_of(way) == worst }
}
