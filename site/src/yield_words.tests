import ./farm { LateRule }
import ./project { example }
import ./units { last_tick }
import ./yield_table { Row, rows_for }

// Each row has its finishes by the clock, in order and with no visits.
fn verdict_on(finishes: [(Int?, Int?, Int?)], in_use: LateRule = :by_clock) -> Text {
  rows = finishes.map(((by_clock, in_order, no_visits)) => {
    Row { yield: 200, by_clock, missed: 0, in_order, most_late: 0, no_visits }
  })

  with_plain_spaces(verdict_words(Farm {}, Verdict(rows, in_use)))
}

// No line may end just before an am or a pm.
fn with_plain_spaces(verdict: Str) -> Text {
  expect not verdict.contains(" am") and not verdict.contains(" pm")
  verdict.replace("\u{a0}am", " am").replace("\u{a0}pm", " pm")
}

test "the verdict goes by each rule's latest finish, whichever row has it" {
  expect verdict_on([(120, 360, 900), (480, 240, 900), (132, 144, 900)])
    == "Keep the order. At worst the field is cut at 9:30 am, against 9:40 am keeping to the clock."
  expect verdict_on([(360, 120, 900), (240, 480, 900)], in_use: :in_order)
    == "Keep to the clock. At worst the field is cut at 9:30 am, against 9:40 am keeping the order."
}

test "a tie goes to the rule in use" {
  rule = each(LateRule.by_clock, LateRule.in_order)
  expect verdict_on([(120, 360, 360), (360, 240, 120)], in_use: rule)
    == "{rule.label}. It's a tie: at worst, the field is cut at 9:30 am under either rule."
  expect verdict_on([(120, none, none), (none, 240, 120)], in_use: rule)
    == "{rule.label}. It's a tie: at worst, neither rule gets the field cut within 24 hours."
}

test "not being cut within the day is later than its very last tick" {
  expect verdict_on([(none, last_tick, none), (120, 240, 120)])
    == "Keep the order. At worst the field is cut at 9:00 am next day, against more than 24 hours keeping to the clock."
  expect verdict_on([(none, none, last_tick)])
    .ends_with(" Having no visits would do better still: 9:00 am next day at worst.")
}

test "having no visits is named only if it's sooner than both rules" {
  for no_visits in [360, 400, 480] {
    expect not verdict_on([(480, 360, no_visits), (120, 120, 120)]).contains("no visits")
  }

  expect verdict_on([(480, 360, 348), (120, 120, 120)])
    .ends_with("clock. Having no visits would do better still: 9:29 am at worst.")
}

test "finishes in the same minute are told apart by their seconds" {
  expect verdict_on([(365, 361, 900)])
    == "Keep the order. At worst the field is cut at 9:30:05 am, against 9:30:25 am keeping to the clock."
  expect verdict_on([(480, 361, 360)])
    == "Keep the order. At worst the field is cut at 9:30:05 am, against 9:40 am keeping to the clock. Having no visits would do better still: 9:30:00 am at worst."
}

test "at 200, give or take 10, the example does better by the clock" {
  farm = Farm { yield: 200, give_or_take: 10 }
  expect with_plain_spaces(verdict_words(farm, Verdict(rows_for(farm, example().plan), :by_clock)))
    == "Keep to the clock. At worst the field is cut at 10:00 am, against 10:02 am keeping the order."
}

fn range_words(first: Int?, last: Int?) -> Text {
  spread = Spread { lowest: 190, highest: 230, earliest: first, latest: last }
  spread_words(Farm {}, spread).replace("For 190 to 230 bushels an acre, ", "")
}

test range_words {
  120, 240   => "the finish is from 9:10 am to 9:20 am."
  120, 125   => "the finish is at 9:10 am."
  120, none  => "the finish is from 9:10 am to more than 24 hours after the start."
  none, none => "the field isn't cut within 24 hours."
}
