import ./project { example }
import ./samples { RandomVisit, small_project }
import ./units { last_tick }

fn yields_around(yield: Yield, give_or_take: farm.GiveOrTake) -> List<Yield> {
  farm = Farm { yield, give_or_take }
  yields_for(farm).filter(it => is_usual(farm, it))
}

test yields_around {
  210, 20 => [190, 200, 210, 220, 230]
  345, 15 => [330, 338, 345, 350]
  52, 50  => [50, 52, 77, 102]
  350, 4  => [346, 348, 350]
  210, 1  => [209, 210, 211]
  210, 0  => [210]
}

expect yields_for(Farm { yield: 348, give_or_take: 3 }) == [345, 346, 347, 348, 349, 350]
expect yields_for(Farm { yield: 51, give_or_take: 2 }) == [50, 51, 52, 53]

// For 206 to 214, with the field cut at tick 100 except as listed.
fn yields_shown(exceptions: [(Int, Way, Int?)]) -> List<Int> {
  farm = Farm { give_or_take: 4 }
  rows = yields_for(farm).map(yield => {
    var row = Row { yield, by_clock: 100, missed: 0, in_order: 100, most_late: 0, no_visits: 100 }
    for (at, way, finish) in exceptions {
      if at != yield { continue }
      match way {
        :by_clock => row.by_clock = finish
        :in_order => row.in_order = finish
        :no_visits => row.no_visits = finish
      }
    }

    row
  })

  rows_to_show(farm, rows).map(row => Int(row.yield))
}

test "the lowest yield with a latest finish is added once, unless a usual yield has that finish" {
  way = each(Way.by_clock, Way.in_order, Way.no_visits)
  expect yields_shown([]) == [206, 208, 210, 212, 214]
  expect yields_shown([(207, way, 101), (214, way, 101)]) == [206, 208, 210, 212, 214]
  expect yields_shown([(209, way, 102), (211, way, 102), (214, way, 101)])
    == [206, 208, 209, 210, 212, 214]
  expect yields_shown([(207, way, last_tick), (213, way, none)]) == [206, 208, 210, 212, 213, 214]
  expect yields_shown([(211, :by_clock, 101), (211, :in_order, 105), (207, :no_visits, 101)])
    == [206, 207, 208, 210, 211, 212, 214]
}

test "each figure in a row is what the timeline has at that yield, under that rule" (
  any_farm: Farm,
  visits: List<RandomVisit>,
) {
  set_time_limit(120s)

  (farm, plan) = small_project(any_farm, visits)
  for row in Check(farm, plan).rows {
    var changed = copy farm
    changed.yield = row.yield
    changed.when_late = :by_clock
    by_clock = Preview(changed, plan)
    expect row.by_clock == by_clock.cut_at and row.no_visits == Preview(changed, Plan()).cut_at
    expect row.missed == plan.visits.count(visit => {
      not by_clock.errands.any(errand => errand.job == :visit(visit.id, visit.combine))
        and not by_clock.at(min(visit.start, by_clock.end())).is_emptied(visit.combine)
    })

    changed.when_late = :in_order
    in_order = Preview(changed, plan)
    var most_late = 0
    for errand in in_order.errands {
      if errand.job is :visit(id, _) and plan.find(id) is some(visit) {
        most_late = max(most_late, errand.start - visit.start)
      }
    }

    expect row.in_order == in_order.cut_at and row.most_late == most_late
    expect row.no_visits == Preview(changed, Plan()).cut_at
  }
}

// Each row has its finishes by the clock, in order and with no visits.
fn verdict_on(finishes: [(Int?, Int?, Int?)], in_use: LateRule = :by_clock) -> Text {
  rows = finishes.map(((by_clock, in_order, no_visits)) => {
    Row { yield: 200, by_clock, missed: 0, in_order, most_late: 0, no_visits }
  })

  with_plain_spaces(Verdict(rows, in_use).sentences(Farm {}))
}

// No line may end just before an am or a pm.
fn with_plain_spaces(verdict: Str) -> Text {
  expect not verdict.contains(" am") and not verdict.contains(" pm")
  verdict.replace("\u{a0}am", " am").replace("\u{a0}pm", " pm")
}

test "the verdict goes by each rule's latest finish, whichever row has it" {
  expect verdict_on([(120, 360, 900), (480, 240, 900), (132, 144, 900)])
    == "Keep the order. At worst the field is cut at 9:30 am, against 9:40 am keeping to the clock."
  expect verdict_on([(360, 120, 900), (240, 480, 900)], in_use: :in_order)
    == "Keep to the clock. At worst the field is cut at 9:30 am, against 9:40 am keeping the order."
}

test "a tie goes to the rule in use" {
  rule = each(LateRule.by_clock, LateRule.in_order)
  expect verdict_on([(120, 360, 360), (360, 240, 120)], in_use: rule)
    == "{rule.label}. It's a tie: at worst, the field is cut at 9:30 am under either rule."
  expect verdict_on([(120, none, none), (none, 240, 120)], in_use: rule)
    == "{rule.label}. It's a tie: at worst, neither rule gets the field cut within 24 hours."
}

test "not being cut within the day is later than its very last tick" {
  expect verdict_on([(none, last_tick, none), (120, 240, 120)])
    == "Keep the order. At worst the field is cut at 9:00 am next day, against more than 24 hours keeping to the clock."
  expect verdict_on([(none, none, last_tick)])
    .ends_with(" Having no visits would do better still: 9:00 am next day at worst.")
}

test "having no visits is named only if it's sooner than both rules" {
  for no_visits in [360, 400, 480] {
    expect not verdict_on([(480, 360, no_visits), (120, 120, 120)]).contains("no visits")
  }

  expect verdict_on([(480, 360, 348), (120, 120, 120)])
    .ends_with("clock. Having no visits would do better still: 9:29 am at worst.")
}

test "finishes in the same minute are told apart by their seconds" {
  expect verdict_on([(365, 361, 900)])
    == "Keep the order. At worst the field is cut at 9:30:05 am, against 9:30:25 am keeping to the clock."
  expect verdict_on([(480, 361, 360)])
    == "Keep the order. At worst the field is cut at 9:30:05 am, against 9:40 am keeping to the clock. Having no visits would do better still: 9:30:00 am at worst."
}

test "at 200, give or take 10, the example does better by the clock" {
  farm = Farm { yield: 200, give_or_take: 10 }
  expect with_plain_spaces(Verdict(rows_for(farm, example().plan), :by_clock).sentences(farm))
    == "Keep to the clock. At worst the field is cut at 10:00 am, against 10:02 am keeping the order."
}

test "the order's range is that of the yield check's column for the rule in use" (
  any_farm: Farm,
  visits: List<RandomVisit>,
) {
  set_time_limit(120s)

  (farm, plan) = small_project(any_farm, visits)
  rows = rows_for(farm, plan)
  ticks =
    rows.filter_map(row => if farm.when_late == :by_clock { row.by_clock } else { row.in_order })
  (lowest, highest) = (rows[0].yield, rows[rows.size - 1].yield)
  expect spread_of(farm, plan)
    == if farm.give_or_take == 0 {
      none
    } else {
      some(Spread { lowest, highest, earliest: ticks.min(), latest: ticks.max() })
    }
}

fn range_words(first: Int?, last: Int?) -> Text {
  spread = Spread { lowest: 190, highest: 230, earliest: first, latest: last }
  spread.sentence(Farm {}).replace("For 190 to 230 bushels an acre, ", "")
}

test range_words {
  120, 240   => "the finish is from 9:10 am to 9:20 am."
  120, 125   => "the finish is at 9:10 am."
  120, none  => "the finish is from 9:10 am to more than 24 hours after the start."
  none, none => "the field isn't cut within 24 hours."
}
