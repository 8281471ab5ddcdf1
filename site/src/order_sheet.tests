import test_tabs { BrowserTab, css, open_tab, wait }
import ./farm { CombineSetup, Farm }
import ./pages {
  choose_rule, click_and_wait, enter, open_example, open_smooth_day, open_with, order_text,
  pick_example, saved_project, summary,
}
import ./preview { Preview }
import ./project { Project, example }
import ./samples { plain_farm, plan_of }

with test_tabs

const headings: List<Text> = [
  "Step", "Time", "Booked", "Go to", "Where", "What to do", "Bushels", "In the cart",
]

// A selector for the cells under a heading.
fn under(heading: Str) -> Text {
  "td:nth-child({(headings.find(heading) else panic("the order has that heading")) + 1})"
}

fn column_of(tab: BrowserTab, heading: Str) -> List<Text> {
  expect tab.texts(css(".order th")) == headings
  tab.texts(css(".order {under(heading)}"))
}

fn cell_of(tab: BrowserTab, step: Int, heading: Str) -> Text { column_of(tab, heading)[step - 1] }

fn cells_of(tab: BrowserTab, step: Int, chosen: [Str]) -> List<Text> {
  chosen.map(heading => cell_of(tab, step, heading))
}

// A step's whole line, under each of the headings.
fn line_of(tab: BrowserTab, step: Int) -> List<Text> {
  tab.texts(css(".order tbody td")).chunks(headings.size).list()[step - 1].map(cell => "{cell}")
}

test "the order says when, where and how much, and leaves out a missed visit" {
  var plan = plan_of([(20, 25), (70, 90), (91, 93)])
  plan.set_then_to_trucks(2, true)
  tab = open_with(plain_farm, plan)
  click_and_wait(tab, "Driver's order")
  expect line_of(tab, 1) == [
    "1",
    "9:01:40–9:02:05",
    "from 9:01:40 to 9:02:05",
    "Combine 1",
    "Pass 1, eastbound",
    "On the move, north side",
    "+100",
    "100",
  ]

  // The second visit empties the tank in its 17th tick. By then 78 ticks have cut 429 bushels.
  expect cells_of(tab, 2, ["Time", "Go to", "Where", "What to do"])
    == ["9:05:50–9:07:15", "Combine 1", "Pass 3, eastbound", "On the move, north side"]
  expect cells_of(tab, 2, ["Bushels", "In the cart"]) == ["+329", "429"]
  expect cells_of(tab, 3, ["Go to", "Where", "What to do", "Bushels", "In the cart"])
    == ["Truck 1", "Northwest gate", "Unload", "−429", "0"]
  expect cells_of(tab, 4, ["Where", "What to do"])
    == ["Pass 5, eastbound", "When it calls. On the move, north side"]
  expect tab.is_visible("Left out, since no grain would move: 1 visit.")
}

test "the briefing says where and when to start, and when the field should be cut" {
  tab = open_smooth_day()
  click_and_wait(tab, "Driver's order")
  expect tab.texts(css(".briefing"))[0].starts_with(
    "Test plot. Start at 9:00 am from the northwest gate. The field should be cut by 9:16 am. "
  )
}

test "beside standing corn, the order says that the combine will stop" {
  tab = open_with(plain_farm, plan_of([(70, 90)]))
  click_and_wait(tab, "Driver's order")
  expect cells_of(tab, 1, ["Where", "What to do", "Bushels", "In the cart"])
    == ["Pass 2, westbound", "It stops: pull in behind", "+275", "275"]
}

test "the example's order takes the whole crop to the trucks" {
  tab = open_tab("/")
  click_and_wait(tab, "Driver's order")
  expect not tab.overflows_horizontally(css(".order td", text: "9:03:05–9:03:50"))
  tab.set_printing(true)
  amounts = column_of(tab, "Bushels")
  expect amounts.count(it => it.starts_with("+")) == 14 and tab.count(css(".order .alert")) == 0
  expect column_of(tab, "In the cart").last() == "0"
  expect not tab.is_visible("Print") and not tab.is_visible("Play")
}

test "each truck has its own line, which says how long the driver first waits for it" {
  tab = open_tab("/")
  click_and_wait(tab, "Driver's order")
  expect tab.count(css(".order tbody tr")) == 22
  for (step, time, truck, task, bushels, in_cart) in [
    (6, "9:15:15–9:16:00", "Truck 1", "Unload", "−420", "188"),
    (7, "9:16:00–9:16:20", "Truck 2", "Unload", "−188", "0"),
    (14, "9:38:00–9:39:35", "Truck 1", "Wait 4 min 15 s for it first, then unload", "−950", "50"),
    (21, "9:57:05–9:57:15", "Truck 2", "Unload", "−95", "782"),
    (22, "10:01:35–10:02:55", "Truck 1", "Wait 4 min 20 s for it first, then unload", "−782", "0"),
  ] {
    expect line_of(tab, step) == ["{step}", time, "", truck, "South gate", task, bushels, in_cart]
  }

  expect tab.count(css(".order tbody tr"), showing: "Wait") == 2
}

// Prints the order, and expects every one of its steps on the paper, from the first to the last.
fn expect_whole_print(tab: BrowserTab, project: Project) {
  lines = lines_for(project.farm, project.plan, Preview(project.farm, project.plan))

  // They're all drawn beforehand, so the print doesn't depend on which were in view.
  expect tab.count(css(".order tbody tr")) == lines.size
  tab.set_printing(true)
  expect column_of(tab, "Step") == List.filled_by(lines.size, n => "{n + 1}")
  expect column_of(tab, "Time") == lines.map(line => line.time)
  expect column_of(tab, "Booked") == lines.map(line => line.booked)

  // A box that scrolled would cut the print off at its own height.
  last = tab.bounding_boxes(css(".order {under("Step")}"))[lines.size - 1]
  for frame in tab.bounding_boxes(css(".order, .order :has(tbody)")) {
    expect last.y + last.height <= frame.y + frame.height + 1.0
  }
}

test "Home quarter's order prints whole, even after it's been scrolled" {
  set_time_limit(120s)

  tab = open_tab("/")
  pick_example(tab, "Home quarter")
  click_and_wait(tab, "Replace")
  click_and_wait(tab, "Driver's order")
  tab.scroll_by(css(".order tbody"), 0.0, each(0.0, 1500.0))
  expect_whole_print(tab, saved_project(tab))
  expect column_of(tab, "In the cart").last() == "0"
  expect tab.count(css(".order tbody tr")) > 100
}

test "an order that fills the day with the smallest loads prints whole" {
  set_time_limit(120s)

  farm = Farm {
    rows: 1056,
    row_feet: 2640,
    yield: 350,
    combines: List.filled(4, CombineSetup { tank: 100, speed: 7.0 }),
    combine_auger: 1200,
    cart_capacity: 300,
    cart_speed: 20,
    cart_auger: 1200,
    trucks: 6,
    round_trip: 4,
  }

  tab = open_with(farm, plan_of([]))
  click_and_wait(tab, "Driver's order")
  expect_whole_print(tab, Project { farm, plan: plan_of([]) })
  expect tab.count(css(".order tbody tr")) > 600
}

test "a load for six trucks has a line for each, and leaves every column on the paper" {
  tab = open_with(Farm { cart_capacity: 2500, truck_capacity: 300, trucks: 6 }, plan_of([]))
  click_and_wait(tab, "Driver's order")
  expect tab.texts(css(".order .haul"))[..6] == List.filled_by(6, n => "Truck {n + 1}")
  expect not tab.overflows_horizontally(css(".order td"))

  // A sheet of letter paper has seven and a half inches between its margins.
  tab.resize(720, 900)
  tab.set_printing(true)
  expect not tab.overflows_horizontally(css(".order td"))
  expect tab.bounding_boxes(css(".order td")).all(cell => cell.x + cell.width <= 720.0)
}

test "the longest booking and the longest task fit across a letter sheet, and on the screen" {
  when_late = each(LateRule.by_clock, LateRule.in_order)
  combines: farm.CombineSetups = [CombineSetup { tank: 600, pattern: :middle_out }]
  farm = Farm { ..plain_farm, starts_at: 10 * 60, combines, cart_capacity: 2500, when_late }
  tab = open_with(farm, plan_of([(60, 90), (200, 9001)]))
  click_and_wait(tab, "Driver's order")
  for width in [1440, 900, 720, 360] {
    tab.resize(width, 900)
    expect not tab.overflows_horizontally(css(".order td"))
  }

  tab.resize(720, 900)
  tab.set_printing(true)
  expect cell_of(tab, 2, "Booked")
    == if when_late == :by_clock {
      "from 10:16:40 to 10:30:05"
    } else {
      "from 10:16:40 for 12 h 13 min 25 s"
    }

  expect not tab.overflows_horizontally(css(".order td"))
  expect tab.bounding_boxes(css(".order td")).all(cell => cell.x + cell.width <= 720.0)
}

test "a truck that gets next to nothing still has a truck's line" {
  tab = open_with(Farm { truck_capacity: 358 }, plan_of([]))
  click_and_wait(tab, "Driver's order")
  expect tab.texts(css(".order tr:has(.haul) {under("Bushels")}")).has("−0")
}

test "an order for more than a day says that it's cut short" {
  tab = open_with(Farm { ..plain_farm, rows: 1056, round_trip: 180 }, plan_of([]))
  click_and_wait(tab, "Driver's order")
  expect tab.is_visible("This covers only the first 24 hours, and the harvest takes longer.")
}

test "where every visit is on time, keeping the order changes only how the bookings are put" {
  tab = open_tab("/")
  unbooked_cells = ".order td:not({under("Booked")})"
  by_clock = order_text(tab, unbooked_cells)
  choose_rule(tab, "Keep the order")
  expect order_text(tab, unbooked_cells) == by_clock and by_clock.size == 22 * 7
}

test "a late visit's line has the times that really happen, beside its booking" {
  tab = open_with(Farm { yield: 220, when_late: :in_order }, example().plan)
  click_and_wait(tab, "Driver's order")
  expect tab.count(css(".order tbody tr")) == 24 and tab.count(css(".order .alert")) == 0
  expect cells_of(tab, 13, ["Step", "Time", "Go to", "Bushels"])
    == ["13", "9:34:05–9:35:15", "Combine 2", "+265"]
  expect cell_of(tab, 14, "Go to") == "Truck 1"
  expect [13, 14].map(step => cell_of(tab, step, "Booked")) == ["from 9:31:55 for 1 min 30 s", ""]
}

test "the printed heading says what to do when he's late" {
  (when_late, text) = each(
    (LateRule.by_clock, "If you're late, keep to the clock. Leave a combine when"),
    (LateRule.in_order, "If you're late, keep the order. Make every visit in turn"),
  )
  tab = open_with(Farm { when_late }, example().plan)
  click_and_wait(tab, "Driver's order")
  tab.set_printing(true)
  expect tab.texts(css(".if-late"))[0].starts_with(text) and tab.is_visible(css(".spread"))
}

test "the heading gives the range of finishes under the rule in use, if there's a range of yields" {
  opening = "The times below are for 210 bushels an acre. For 190 to 230 bushels an acre"
  tab = open_tab("/")
  click_and_wait(tab, "Yield check")
  tab.click("Switch to Keep the order")
  expect order_text(tab, ".spread") == ["{opening}, the finish is from 9:52 am to 10:02 am."]
  tab.click("Undo")
  expect order_text(tab, ".spread") == ["{opening}, the finish is from 9:53 am to 10:14 am."]
  enter(tab, "Give or take", "0")
  expect order_text(tab, ".spread").is_empty()
}

test "back from the trucks, he answers the combine that's full, and not the one he left" {
  tab = open_tab("/")
  enter(tab, "Rows", "576")
  click_and_wait(tab, "Driver's order")
  expect cell_of(tab, 28, "Time").ends_with("–10:23:00")
  expect cells_of(tab, 29, ["Time", "Go to"]) == ["10:24:15–10:26:10", "Combine 2"]
  expect cells_of(tab, 30, ["Time", "Go to"]) == ["10:28:15–10:31:40", "Combine 1"]
  expect [29, 30].all(step => cell_of(tab, step, "What to do").starts_with("When it calls"))
  expect [29, 30].all(step => cell_of(tab, step, "Booked").is_empty())
  expect tab.has_text(css(".order"), "The field should be cut by 11:30 am.")
}

test "of four combines, he answers the full one that has gone longest without cutting" {
  tab = open_tab("/")
  enter(tab, "Rows", "1056")
  tab.click(css("[role=tab]", text: "Combines"))
  for _ in 0..2 { tab.click("Add one") }
  click_and_wait(tab, "Driver's order")
  var calls = List<Int>()
  for n, task in column_of(tab, "What to do") {
    if task.starts_with("When it calls") { calls.push(n + 1) }
  }

  expect calls[..3].map(step => cells_of(tab, step, ["Step", "Time", "Go to"]).join(" ")) == [
    "18 10:01:50–10:04:10 Combine 3",
    "19 10:05:35–10:07:55 Combine 4",
    "22 10:16:30–10:18:25 Combine 1",
  ]
  expect tab.has_text(css(".order"), "The field should be cut by 1:57 pm.")
}

test "a visit's line gives its booked start and end, or keeping the order its start and length" {
  set_time_limit(120s)

  tab = open_example("Home quarter")
  for (rule, booking) in [
    ("Keep to the clock", "8:08:35 to 8:10:50"),
    ("Keep the order", "8:08:35 for 2 min 15 s"),
  ] {
    choose_rule(tab, rule)
    click_and_wait(tab, "Driver's order")
    expect cells_of(tab, 2, ["Time", "Bushels"]) == ["8:08:35–8:10:10", "+506"]
    expect cell_of(tab, 2, "Booked") == "from {booking}"
    tab.click("Close")
  }
}

test "at 220 by the clock, the missed visit has no line, and calls take its place" {
  tab = open_tab("/")
  enter(tab, "Yield", "220")
  click_and_wait(tab, "Driver's order")
  bookings = column_of(tab, "Booked")
  expect bookings.size == 27 and bookings.count(it => not it.is_empty()) == 13
  expect tab.is_visible("Left out, since no grain would move: 1 visit.")
}

test "a short visit to a combine that's done leaves grain, and a call sends him back for it" {
  var plan = example().plan
  plan.trim_end(14, 670)
  tab = open_with(Farm {}, plan)
  expect summary(tab)[0] == "9:54 am"
  click_and_wait(tab, "Driver's order")
  chosen: List<Str> = ["Booked", "Go to", "What to do", "Bushels"]
  expect cells_of(tab, 20, chosen)
    == ["from 9:55:20 to 9:55:50", "Combine 2", "It's done cutting: empty it", "+120"]
  expect cells_of(tab, 23, chosen)
    == ["", "Combine 2", "When it calls. It's done cutting: empty it", "+123"]
  expect cell_of(tab, 23, "Time") == "10:03:25–10:04:00"
}

// Either it's working, and has nothing to print, or its steps are headed by their own range.
fn is_whole_or_working(tab: BrowserTab) -> Bool {
  if tab.count(css(".order")) == 0 { return true }
  steps = tab.count(css(".order tbody tr"))
  if tab.is_visible(css(".order .working progress")) {
    return steps == 0 and tab.is_disabled("Print")
  }

  steps > 0 and tab.texts(css(".spread")).any(text => {
    text.contains("for 210 bushels an acre. For 190 to 230")
      or text.contains("for 220 bushels an acre. For 200 to 240")
  })
}

test "the order never has steps without their range, even when another tab changes the yield" {
  (tab, other) = (open_tab("/"), open_tab("/"))
  always(
    () => is_whole_or_working(tab),
    () => {
      click_and_wait(tab, "Driver's order")
      enter(other, "Yield", "220")
      wait(1s)
    },
  )

  expect tab.has_text(css(".spread"), "For 200 to 240")
    and tab.is_enabled("Print")
    and tab.is_focused("Print")
}
