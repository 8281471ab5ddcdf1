import test_tabs { BrowserTab, css, open_tab, wait }
import ./farm { Farm }
import ./pages {
  choose_rule, click_and_wait, enter, open_example, open_with, order_text, saved_project, summary,
}
import ./project { Project, example }
import ./samples { plain_farm, plan_of }
import ./yield_verdict { Check }

with test_tabs

fn rows_shown(tab: BrowserTab) -> List<Text> {
  tab.texts(css(".yield-check tbody td")).chunks(6).map(cells => cells.join(" | "))
}

fn verdict(tab: BrowserTab) -> Text { tab.texts(css(".verdict")).join("") }

fn switch_buttons(tab: BrowserTab) -> List<Text> { tab.texts(css(".advice button")) }

test "the example does better in order, and looking changes nothing" {
  tab = open_tab("/")
  click_and_wait(tab, "Yield check")
  expect tab.texts(css(".yield-check th"))
    == ["Yield", "By the clock", "Missed", "In order", "Most late", "No visits"]
  expect rows_shown(tab) == [
    "190 | 9:59 am | 3 | 10:01 am | 8 min 30 s | 10:01 am",
    "200 | 10:00 am | 3 | 10:02 am | 9 min | 10:13 am",
    "209 | 9:54 am | 0 | 9:54 am | 20 s | 10:15 am",
    "As set: 210 | 9:54 am | 0 | 9:54 am | none | 10:15 am",
    "220 | 10:03 am | 1 | 9:57 am | 2 min 10 s | 10:13 am",
    "230 | 10:14 am | 3 | 10:00 am | 2 min 30 s | 10:14 am",
  ]
  expect verdict(tab).starts_with(
    "Keep the order. At worst the field is cut at 10:02 am, against 10:14 am keeping to the clock."
  )
  expect not verdict(tab).contains("no visits")
  tab.click("Close")
  expect tab.is_disabled("Undo") and tab.stored(:local, "project") is none
}

test "its button switches the rule, as one step to undo" {
  tab = open_tab("/")
  click_and_wait(tab, "Yield check")
  tab.click("Switch to Keep the order")
  expect saved_project(tab)
    == Project { ..example(), farm: Farm { when_late: :in_order }, is_stale: true }
  click_and_wait(tab, "Yield check")
  expect verdict(tab).starts_with("Keep the order.") and switch_buttons(tab).is_empty()
  tab.click("Close")
  tab.click("Undo")
  expect saved_project(tab) == example() and tab.is_disabled("Undo")
}

test "there's a button just when the other rule wins" {
  when_late = each(LateRule.by_clock, LateRule.in_order)
  tab = open_with(Farm { yield: 200, give_or_take: 10, when_late }, example().plan)
  click_and_wait(tab, "Yield check")
  expect verdict(tab)
    .starts_with("Keep to the clock. At worst the field is cut at 10:00 am, against 10:02 am")
  expect switch_buttons(tab)
    == if when_late == :by_clock { [] } else { ["Switch to Keep to the clock"] }
}

test "with nothing to give or take there's one row, and the rule in use wins the tie" {
  when_late = each(LateRule.by_clock, LateRule.in_order)
  tab = open_with(Farm { give_or_take: 0, when_late }, example().plan)
  click_and_wait(tab, "Yield check")
  expect rows_shown(tab) == ["As set: 210 | 9:54 am | 0 | 9:54 am | none | 10:15 am"]
  expect verdict(tab).starts_with("{when_late.label}. It's a tie")
    and switch_buttons(tab).is_empty()
}

test "near the highest yield, each row is what the timeline shows when it's set by hand" {
  set_time_limit(120s)

  tab = open_with(Farm { yield: 345, give_or_take: 15 }, example().plan)
  click_and_wait(tab, "Yield check")
  cells = tab.texts(css(".yield-check tbody td")).chunks(6).map(row => row.map(cell => "{cell}"))
  expect cells.map(row => row[0]) == ["330", "337", "338", "As set: 345", "349", "350"]
  tab.click("Close")
  for row in cells {
    tab.click("Field")
    enter(tab, "Yield", row[0].replace("As set: ", ""))
    choose_rule(tab, "Keep to the clock")
    expect summary(tab)[0] == row[1] and "{tab.count(css(".visit[data-manner=missed]"))}" == row[2]
    choose_rule(tab, "Keep the order")
    expect summary(tab)[0] == row[3]
  }
}

test "Home quarter is latest between the usual yields, and would do better still with no visits" {
  set_time_limit(240s)

  tab = open_example("Home quarter")
  click_and_wait(tab, "Yield check")
  expect verdict(tab)
    == "Keep the order. At worst the field is cut at 3:03 pm, against 3:58 pm keeping to the clock. Having no visits would do better still: 2:25 pm at worst."
  yields: List<Text> = ["200", "210", "220", "226", "230", "231", "238", "240"]
  cells = tab.texts(css(".yield-check tbody td")).chunks(6).map(row => row.map(cell => "{cell}"))
  expect cells.map(row => row[0].replace("As set: ", "")) == yields
  expect [cells[3][1], cells[5][3], cells[6][5]] == ["3:58 pm", "3:03 pm", "2:25 pm"]
  expect tab.texts(css(".finishes .yield")) == yields
  tab.click("Close")

  opening = "The times below are for 220 bushels an acre. For 200 to 240 bushels an acre"
  expect order_text(tab, ".spread") == ["{opening}, the finish is from 1:36 pm to 3:58 pm."]
  choose_rule(tab, "Keep the order")
  expect order_text(tab, ".spread") == ["{opening}, the finish is from 1:36 pm to 3:03 pm."]
}

test "a field that takes more than a day has no finishes" {
  set_time_limit(120s)

  farm = Farm { ..plain_farm, rows: 1056, row_feet: 2640, round_trip: 180, give_or_take: 0 }
  tab = open_with(farm, plan_of([(20, 25)]))
  click_and_wait(tab, "Yield check")
  expect rows_shown(tab) == ["As set: 242 | Not in 24 h | 0 | Not in 24 h | none | Not in 24 h"]
}

test "it follows a change that another tab makes" {
  (tab, other) = (open_tab("/"), open_tab("/"))
  click_and_wait(tab, "Yield check")
  enter(other, "Give or take", "1")
  expect tab.texts(css(".working")) == ["Harvesting the field at each yield…"]
  wait(1s)
  expect tab.texts(css(".yield-check td:first-child")) == ["209", "As set: 210", "211"]
}

fn middle_of(tab: BrowserTab, target: Str) -> F64 {
  box = tab.bounding_box(target)
  box.x + box.width / 2.0
}

test "every finish is drawn at its time, on the one scale" {
  tab = open_tab("/")
  click_and_wait(tab, "Yield check")
  expect tab.texts(css(".times span")) == ["9:50", "10:00", "10:10", "10:20"]
  (left, right) =
    (middle_of(tab, css(".times span:first-child")), middle_of(tab, css(".times span:last-child")))
  for n, row in Check(Farm {}, example().plan).rows {
    for (way, finish) in [
      ("by_clock", row.by_clock),
      ("in_order", row.in_order),
      ("no_visits", row.no_visits),
    ] {
      x = middle_of(tab, css(".line:nth-of-type({n + 1}) [data-way={way}]"))
      expect (600.0 + (x - left) / (right - left) * 360.0).round().to_int() == finish
    }
  }
}

test "a finish that isn't within the day is drawn past the scale's end, even on a phone" {
  set_time_limit(120s)

  // With its one truck, this field takes more than a day at the higher yields.
  farm = Farm { ..plain_farm, rows: 360, round_trip: 180, give_or_take: 50 }
  tab = open_with(farm, plan_of([(20, 25)]))
  tab.resize(360, 740)
  click_and_wait(tab, "Yield check")
  uncut = tab.bounding_boxes(css(".finishes i.uncut"))
  expect 0 < uncut.size < 15
  expect uncut.size == tab.texts(css(".yield-check td")).count(cell => cell == "Not in 24 h")
  for rule in tab.bounding_boxes(css(".rule")) { expect uncut.all(mark => mark.x > rule.x + 20.0) }
  expect not tab.overflows_horizontally(css(".yield-check"))
}

test "a finish on the next day isn't cut short" {
  tab = open_with(Farm { starts_at: 23 * 60 + 30 }, example().plan)
  click_and_wait(tab, "Yield check")
  expect rows_shown(tab)[3].starts_with("As set: 210 | 12:24 am next day | 0 | 12:24 am next day")
  for width in [1440, 720, 360] {
    tab.resize(width, 900)
    expect not tab.overflows_horizontally(css(".yield-check td"))
  }
}

test "North eighty is latest at the usual yields, and does no better with no visits" {
  set_time_limit(240s)

  tab = open_example("North eighty")
  click_and_wait(tab, "Yield check")
  expect tab.texts(css(".yield-check td:first-child"))
    == ["175", "185", "As set: 195", "205", "215"]
  expect verdict(tab)
    == "Keep the order. At worst the field is cut at 2:13 pm, against 3:26 pm keeping to the clock."
  tab.click("Close")
  expect order_text(tab, ".spread") == [
    "The times below are for 195 bushels an acre. For 175 to 215 bushels an acre, the finish is from 1:29 pm to 3:26 pm.",
  ]
}

test "near the lowest yield the range stops at 50, and every finish in it is the same" {
  tab = open_tab("/")
  enter(tab, "Yield", "52")
  enter(tab, "Give or take", "5")
  click_and_wait(tab, "Yield check")
  expect tab.texts(css(".yield-check td:first-child")) == ["50", "51", "As set: 52", "54", "57"]
  expect verdict(tab)
    == "Keep to the clock. It's a tie: at worst, the field is cut at 9:47 am under either rule."
  tab.click("Close")
  expect order_text(tab, ".spread, .order .alert") == [
    "The times below are for 52 bushels an acre. For 50 to 57 bushels an acre, the finish is at 9:47 am.",
    "Left out, since no grain would move: 2 visits.",
  ]
}
