// What becomes of a plan if the yield is off, under each rule for a late driver.
import fields
import ./farm { Farm, LateRule, Yield, least_yield, most_yield }
import ./outcome { Outcome }
import ./plan { Plan }
import ./preview { Preview }
import ./ranking { earliest, is_sooner, latest, rank }
import ./words

// This keeps a time on the same line as its am or pm.
const no_break_space = "\u{a0}"

// The yields to try, lowest first. A finish doesn't rise steadily with the yield, so it takes all.
pub fn yields_for(farm: Farm) -> List<Yield> {
  claim every n in 1..result.size { result[n - 1] < result[n] }
  claim every yield: Yield { result.has(yield) == is_in_range(farm, yield) }

  lowest = max(least_yield, farm.yield - farm.give_or_take)
  highest = min(most_yield, farm.yield + farm.give_or_take)
  List.filled_by(highest - lowest + 1, n => lowest + n)
}

spec fn is_in_range(farm: Farm, yield: Int) -> Bool {
  50 <= yield <= 350 and (yield - farm.yield).abs() <= farm.give_or_take
}

// Whether a yield has a row in the table, whatever its finishes are.
fn is_usual(farm: Farm, yield: Yield) -> Bool {
  claim result == is_always_listed(farm, yield)

  (whole, half) = (Int(farm.give_or_take), farm.give_or_take / 2)
  [-whole, -half, 0, half, whole].any(
    off => (farm.yield + off).clamp(least_yield, most_yield) == yield
  )
}

spec fn is_always_listed(farm: Farm, yield: Int) -> Bool {
  (set, whole) = (Int(farm.yield), Int(farm.give_or_take))
  yield == set
    or yield == max(50, set - whole)
    or yield == max(50, set - whole / 2)
    or yield == min(350, set + whole / 2)
    or yield == min(350, set + whole)
}

// How the harvest goes at one yield. A finish is the tick at which the field is cut, or none if
// that isn't within the day.
pub data Row {
  yield: Yield,
  by_clock: Int?,
  missed: Int,
  in_order: Int?,
  most_late: Int,
  no_visits: Int?,
}

pub Row is fields.Fields

pub fn Row.new(farm: Farm, plan: Plan, yield: Yield) -> Row {
  by_clock = Preview(Farm { ..farm, yield, when_late: :by_clock }, plan)
  in_order = Preview(Farm { ..farm, yield, when_late: :in_order }, plan)
  delays = plan.visits.filter_map(
    visit => Outcome(in_order, visit).late_run.map(run => run.0 - visit.start)
  )
  Row {
    yield,
    by_clock: by_clock.cut_at,
    missed: plan.visits.count(visit => Outcome(by_clock, visit).manner == :missed),
    in_order: in_order.cut_at,
    most_late: delays.max() else 0,
    no_visits: Preview(Farm { ..farm, yield }, Plan()).cut_at,
  }
}

pub table Way | label: Str {
  by_clock    | "By the clock"
  in_order    | "In order"
  no_visits   | "No visits"
}

pub fn Row.finish_of(self, way: Way) -> Int? {
  match way {
    :by_clock => @by_clock
    :in_order => @in_order
    :no_visits => @no_visits
  }
}

fn rows_for(farm: Farm, plan: Plan) -> List<Row> {
  claim result.map(row => row.yield) == yields_for(farm)
  claim every row in result {
    is_in_range(farm, row.yield) and row.is_previewed(farm, plan)
  }

  claim every yield: Yield {
    not is_in_range(farm, yield) or any row in result { row.yield == yield }
  }

  claim is_lowest_first(result)

  yields_for(farm).map(yield => Row(farm, plan, yield))
}

spec fn is_lowest_first(rows: [Row]) -> Bool {
  every later in 0..rows.size {
    every earlier in 0..later { rows[earlier].yield < rows[later].yield }
  }
}

// Each finish is the preview's own, with just the yield and the rule changed.
spec fn Row.is_previewed(self, farm: Farm, plan: Plan) -> Bool {
  @by_clock == cut_at(farm, plan, @yield, :by_clock)
    and @in_order == cut_at(farm, plan, @yield, :in_order)
    and @no_visits == cut_at(farm, Plan(), @yield, farm.when_late)
}

spec fn cut_at(farm: Farm, plan: Plan, yield: Yield, when_late: LateRule) -> Int? {
  Preview(Farm { ..farm, yield, when_late }, plan).cut_at
}

// The rows of the usual yields, and any that it takes to show each way's latest finish.
fn rows_to_show(farm: Farm, rows: [Row]) -> List<Row> {
  claim every row in result { rows.has(row) }
  claim every row in rows { not is_always_listed(farm, row.yield) or result.has(row) }
  claim if is_lowest_first(rows) { is_lowest_first(result) }
  claim every way: Way {
    any shown in result {
      every row in rows { not is_sooner(shown.finish_of(way), row.finish_of(way)) }
    }
  }

  added = Way.all.map(way => yield_to_add(farm, rows, way))
  rows.filter(row => is_usual(farm, row.yield) or added.has(row.yield))
}

// The lowest yield with a way's latest finish, unless one of the usual yields has it.
fn yield_to_add(farm: Farm, rows: [Row], way: Way) -> Yield? {
  claim any shown in rows {
    (is_always_listed(farm, shown.yield) or result == shown.yield)
      and every row in rows { not is_sooner(shown.finish_of(way), row.finish_of(way)) }
  }

  worst = latest(rows.map(row => row.finish_of(way)))
  if rows.any(row => is_usual(farm, row.yield) and row.finish_of(way) == worst) { return none }
  rows.first_where(row => row.finish_of(way) == worst)?.yield
}

// The finishes are each the latest over all the rows.
pub data Verdict { winner: LateRule, won_with: Int?, lost_with: Int?, no_visits: Int? }

pub fn Verdict.new(rows: [Row], in_use: LateRule) -> Verdict {
  // The other rule wins just when it's sooner in every row than the rule in use is at its worst.
  spec other = if in_use == :by_clock { LateRule.in_order } else { LateRule.by_clock }
  claim (result.winner == other) == any worst in rows {
    every row in rows { is_sooner(row.finish(other), worst.finish(in_use)) }
  }

  // No row has the field cut later than any of the verdict's times, and some row has each of them.
  claim every rule: LateRule {
    every row in rows { not is_sooner(result.worst(rule), row.finish(rule)) }
      and any row in rows { row.finish(rule) == result.worst(rule) }
  }

  claim every row in rows { not is_sooner(result.no_visits, row.no_visits) }
  claim any row in rows { row.no_visits == result.no_visits }

  claim result.is_beaten_by_no_visits()
    == every row in rows { is_sooner(row.no_visits, result.won_with) }

  (by_clock, in_order) =
    (latest(rows.map(row => row.by_clock)), latest(rows.map(row => row.in_order)))
  no_visits = latest(rows.map(row => row.no_visits))
  if rank(by_clock) < rank(in_order) or (by_clock == in_order and in_use == :by_clock) {
    Verdict { winner: :by_clock, won_with: by_clock, lost_with: in_order, no_visits }
  } else {
    Verdict { winner: :in_order, won_with: in_order, lost_with: by_clock, no_visits }
  }
}

spec fn Row.finish(self, rule: LateRule) -> Int? {
  if rule == :by_clock { @by_clock } else { @in_order }
}

spec fn Verdict.worst(self, rule: LateRule) -> Int? {
  if rule == @winner { @won_with } else { @lost_with }
}

pub fn Verdict.is_beaten_by_no_visits(self) -> Bool { rank(@no_visits) < rank(@won_with) }

pub fn Verdict.sentences(self, farm: Farm) -> Text {
  other = if @winner == :by_clock { "keeping the order" } else { "keeping to the clock" }
  reason = match (@won_with, @lost_with) {
    (none, _) => "It's a tie: at worst, neither rule gets the field cut within 24 hours."
    (some(won), none) =>
      "At worst the field is cut at {@time(farm, won)}, against more than 24 hours {other}."
    (some(won), some(lost)) if won == lost =>
      "It's a tie: at worst, the field is cut at {@time(farm, won)} under either rule."
    (some(won), some(lost)) =>
      "At worst the field is cut at {@time(farm, won)}, against {@time(farm, lost)} {other}."
  }

  var text = "{@winner.label}. {reason}"
  if @is_beaten_by_no_visits() and @no_visits is some(tick) {
    text += " Having no visits would do better still: {@time(farm, tick)} at worst."
  }

  text
}

// A time has its seconds if it would otherwise read the same as one that it's set against.
fn Verdict.time(self, farm: Farm, tick: Int) -> Text {
  named = [@won_with, @lost_with, if @is_beaten_by_no_visits() { @no_visits } else { none }]
  needs_seconds =
    named.any(other => other != tick and words.finish(farm, other) == words.time(farm, tick))
  clock = if needs_seconds { words.exact_time(farm, tick) } else { words.short_time(farm, tick) }
  "{clock}{no_break_space}{words.half_of_day(farm, tick)}"
}

// What the yield check shows.
pub data Check { verdict: Verdict, rows: List<Row> }

pub fn Check.new(farm: Farm, plan: Plan) -> Check {
  // No whole yield in the range has the field cut later than any of the verdict's times.
  claim every yield: Yield {
    verdict = result.verdict
    if is_in_range(farm, yield) {
      not is_sooner(verdict.worst(:by_clock), cut_at(farm, plan, yield, :by_clock))
        and not is_sooner(verdict.worst(:in_order), cut_at(farm, plan, yield, :in_order))
        and not is_sooner(verdict.no_visits, cut_at(farm, Plan(), yield, farm.when_late))
    }
  }

  // The table has the usual yields, lowest first and each once, and the verdict's times are in it.
  claim is_lowest_first(result.rows)
  claim every yield: Yield {
    not is_always_listed(farm, yield) or any row in result.rows { row.yield == yield }
  }

  claim any row in result.rows { row.by_clock == result.verdict.worst(:by_clock) }
  claim any row in result.rows { row.in_order == result.verdict.worst(:in_order) }
  claim any row in result.rows { row.no_visits == result.verdict.no_visits }
  claim every row in result.rows {
    is_in_range(farm, row.yield) and row.is_previewed(farm, plan)
  }

  rows = rows_for(farm, plan)
  Check { verdict: Verdict(rows, farm.when_late), rows: rows_to_show(farm, rows) }
}

// The lowest and highest yields to try, and the earliest and latest finish over all of them.
pub data Spread { lowest: Yield, highest: Yield, earliest: Int?, latest: Int? }

// It's under the rule in use, and is none if there's just one yield.
pub fn spread_of(farm: Farm, plan: Plan) -> Spread? {
  claim (result is none) == (farm.give_or_take == 0)

  // It names the whole range, and no whole yield in that finishes outside its times.
  claim if result is some(spread) {
    every yield: Yield {
      finish = cut_at(farm, plan, yield, farm.when_late)
      is_named = spread.lowest <= yield <= spread.highest
      is_named == is_in_range(farm, yield)
        and not (is_named
          and (is_sooner(finish, spread.earliest) or is_sooner(spread.latest, finish)))
    }
  }

  yields = yields_for(farm)
  [lowest, .., highest] = yields else return none
  finishes = yields.map(yield => Preview(Farm { ..farm, yield }, plan).cut_at)
  Spread { lowest, highest, earliest: earliest(finishes), latest: latest(finishes) }
}

pub fn Spread.sentence(self, farm: Farm) -> Text {
  yields = "For {@lowest} to {@highest} bushels an acre"
  first = @earliest else return "{yields}, the field isn't cut within 24 hours."
  from = words.time(farm, first)
  to = @latest.map(tick => words.time(farm, tick)) else "more than 24 hours after the start"
  "{yields}, the finish is {if from == to { "at {from}" } else { "from {from} to {to}" }}."
}
