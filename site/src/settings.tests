import test_tabs { BrowserTab, css, open_tab, wait }
import ./farm { Farm, Gate, Header, LateRule, Pattern }
import ./pages {
  choose_rule, click_and_wait, clock, enter, open_smooth_day, open_with, saved_project,
  saved_visits, summary,
}
import ./project { Project, example }
import ./samples { plain_farm, plan_of }

with test_tabs

test "each field sets its own part of the farm" {
  tab = open_tab("/")
  for (field, text) in [
    ("Name", " Home 40 "), ("Rows", "528"), ("Row length", "660"), ("Yield", "200"),
  ] {
    enter(tab, field, text)
  }

  expect tab.texts(css(".note b")) == ["20.0 acres, 4,000 bu, 44 passes."]
  tab.click("Combines")
  tab.type("Header", "16 rows")
  tab.type("Combine 2 pattern", "Middle out")
  for (field, text) in [
    ("Unloads at", "300"), ("Combine 2 tank", "410"), ("Combine 1 speed", "5.5"),
  ] {
    enter(tab, field, text)
  }

  tab.click(css("[role=tab]", text: "Cart"))
  for (field, text) in [("Holds", "1300"), ("Speed", "15"), ("Unloads at", "700")] {
    enter(tab, field, text)
  }

  tab.click("Trucks")
  for (field, text) in [("How many", "3"), ("Each holds", "900"), ("Round trip", "25")] {
    enter(tab, field, text)
  }

  tab.type("Parked at", "West gate")
  expect saved_project(tab).farm == Farm {
    field_name: "Home 40",
    rows: 528,
    row_feet: 660,
    yield: 200,
    header: :sixteen_row,
    combines: [CombineSetup { speed: 5.5 }, CombineSetup { tank: 410 }],
    combine_auger: 300,
    cart_capacity: 1300,
    cart_speed: 15,
    cart_auger: 700,
    trucks: 3,
    truck_capacity: 900,
    round_trip: 25,
    gate: :west,
  }
}

test "each header cuts as many rows as its name says" {
  tab = open_tab("/")
  for (choice, name, passes) in [
    ("8 rows", "eight_row", 36), ("12 rows", "twelve_row", 24), ("16 rows", "sixteen_row", 18),
  ] {
    tab.click("Combines")
    tab.type("Header", choice)
    expect saved_project(tab).farm.header.name == name
    tab.click("Field")
    expect tab.texts(css(".note b")) == ["21.8 acres, 4,582 bu, {passes} passes."]
    expect tab.count(css(".map .standing")) == passes
  }

  expect Header.all.size == 3
}

test "an entry that's out of range, or isn't a number, changes nothing" {
  tab = open_smooth_day()
  for text in ["0", "9999", "lots", ""] {
    tab.type("Rows", text)
    tab.press("tab")
    expect saved_project(tab).farm.rows == 72 and tab.value("Rows") == "72"
    expect tab.is_visible("Rows: Enter 64 to 1,056 rows.")
    wait(10s)
    expect not tab.is_visible("Rows: Enter 64 to 1,056 rows.")
  }
}

test "an entry that's too fine is refused, and the page gives just the limits" {
  (part, field, entry, was, sentence) = each(
    ("Field", "Yield", "212.5", "210", "Enter 50 to 350 bushels an acre."),
    ("Combines", "Combine 1 speed", "4.25", "4.5", "Enter 2.0 to 7.0 mph."),
  )
  tab = open_tab("/")
  tab.click(css("[role=tab]", text: part))
  enter(tab, field, entry)
  expect tab.value(field) == was and tab.is_visible("{field}: {sentence}")
}

test "after many refused entries, the newest refusal isn't among stale ones" {
  tab = open_smooth_day()
  for _ in 0..20 { enter(tab, "Rows", "0") }
  enter(tab, "Yield", "0")
  expect tab.is_visible("Yield: Enter 50 to 350 bushels an acre.")
  expect not tab.is_visible("Rows: Enter 64 to 1,056 rows.")
}

// Each has a tab, a field, an entry that's just too low, its limits, one that's just too high, and
// what the manager is told.
const limits = [
  ("Field", "Rows", "63", "64", "1056", "1057", "Enter 64 to 1,056 rows."),
  ("Field", "Row length", "399", "400", "2640", "2641", "Enter 400 to 2,640 feet."),
  ("Field", "Yield", "49", "50", "350", "351", "Enter 50 to 350 bushels an acre."),
  ("Field", "Give or take", "-1", "0", "50", "51", "Enter 0 to 50 bushels an acre."),
  ("Combines", "Unloads at", "119", "120", "1200", "1201", "Enter 120 to 1,200 bushels a minute."),
  ("Combines", "Combine 1 tank", "99", "100", "600", "601", "Enter 100 to 600 bushels."),
  ("Combines", "Combine 1 speed", "1.9", "2.0", "7.0", "7.1", "Enter 2.0 to 7.0 mph."),
  ("Cart", "Holds", "299", "300", "2500", "2501", "Enter 300 to 2,500 bushels."),
  ("Cart", "Speed", "7", "8", "20", "21", "Enter 8 to 20 mph."),
  ("Cart", "Unloads at", "119", "120", "1200", "1201", "Enter 120 to 1,200 bushels a minute."),
  ("Trucks", "How many", "0", "1", "6", "7", "Enter 1 to 6 trucks."),
  ("Trucks", "Each holds", "299", "300", "2500", "2501", "Enter 300 to 2,500 bushels."),
  ("Trucks", "Round trip", "3", "4", "180", "181", "Enter 4 to 180 minutes."),
]

test "each field takes its limits, and says what they are when it refuses an entry" {
  set_time_limit(120s)

  (part, field, too_low, lowest, highest, too_high, sentence) = limits[each(0..limits.size)]
  tab = open_smooth_day()
  tab.click(css("[role=tab]", text: part))
  for (accepted, refused) in [(lowest, too_low), (highest, too_high)] {
    enter(tab, field, accepted)
    expect not tab.is_visible("{field}: {sentence}")
    before = saved_project(tab)
    enter(tab, field, refused)
    expect tab.is_visible("{field}: {sentence}")
    expect tab.value(field) == accepted and saved_project(tab) == before
    wait(10s)
  }
}

test "the start moves every time, and doesn't call for new visits" {
  tab = open_smooth_day()
  enter(tab, "Start", "13:30")
  expect summary(tab)[0] == "1:46 pm" and clock(tab) == "1:48:00 pm"
  expect not saved_project(tab).is_stale
}

const time_needed = "Start: A time is needed."

// Tab goes through the parts of a time before it leaves the field.
fn tab_out_of_start(tab: BrowserTab) {
  while tab.is_focused("Start") { tab.press("tab") }
}

test "a Start that's left without its hour shows the time in use again" {
  tab = open_tab("/")
  tab.press_in("Start", "backspace")
  tab_out_of_start(tab)
  expect tab.value("Start") == "09:00" and tab.is_visible(time_needed) and tab.is_disabled("Undo")
}

test "whichever parts of Start are cleared, and however it's left, it shows the time in use" {
  set_time_limit(120s)

  tab = open_with(Farm { ..plain_farm, starts_at: 13 * 60 + 30 }, plan_of([]))
  is_by_click = each(false, true)

  // The bits are for the hour, the minutes and the half of the day.
  for cleared in 1..8 {
    tab.focus("Give or take")
    for part in 0..3 {
      tab.press("tab")
      if (cleared >> part) & 1 == 1 { tab.press("backspace") }
    }

    expect tab.value("Start") == "" and not tab.is_visible(time_needed)
    if is_by_click { tab.click("Rows") } else { tab_out_of_start(tab) }
    expect tab.value("Start") == "13:30" and tab.is_disabled("Undo")

    // The browser's own words for it would stay until they were dismissed.
    expect tab.is_visible(time_needed) and not tab.screen().contains("Please enter a valid value")
    wait(10s)
  }
}

test "a part of Start can be cleared and typed again" {
  tab = open_smooth_day()
  tab.press_in("Start", "backspace")
  for key in ["0", "7", "4", "5"] { tab.press(key) }
  tab_out_of_start(tab)
  expect saved_project(tab).farm.starts_at == 7 * 60 + 45 and not tab.is_visible(time_needed)
}

test "a smaller tank adds stops to the same visits, until new ones are suggested" {
  tab = open_smooth_day()
  notice = "The settings have changed since visits were last suggested."
  tab.click("Combines")
  enter(tab, "Combine 1 tank", "200")
  expect summary(tab)[1] != "0 min" and saved_visits(tab).size == 4 and tab.is_visible(notice)
  click_and_wait(tab, "Suggest visits")
  expect not tab.is_visible(notice)
}

test "the notice of new settings stays true when the visits change by hand, or go with a combine" {
  tab = open_tab("/")
  tab.click("Combines")
  enter(tab, "Combine 1 tank", "200")
  before = saved_visits(tab)
  key = each("left", "shift+left", "up", "delete", "")
  if key.is_empty() { tab.click("Remove last") } else { tab.press_in("Visit 1", key) }
  tab.press("escape")
  expect saved_visits(tab) != before
  expect tab.texts(css(".story b"))
    == ["The settings have changed since visits were last suggested."]
}

test "removing a combine removes its visits, and Undo brings both back" {
  tab = open_tab("/")
  tab.click("Combines")
  tab.click("Remove last")
  expect tab.count(css(".visit")) == 6 and tab.is_disabled("Remove last")
  tab.click("Undo")
  for _ in 0..2 { tab.click("Add one") }
  expect tab.count(css(".visit")) == 14 and tab.count(css(".combine-track")) == 4
  expect tab.is_disabled("Add one")
}

test "a sign on the road moves the trucks" {
  tab = open_tab("/")
  tab.click("Park at the west gate")
  expect saved_project(tab).farm.gate == :west and tab.is_visible("Park at the south gate")
}

// A select cuts its text short without overflowing. So this allows 7 pixels for each letter, which
// is a little over the average, and 44 for the padding and the arrow.
fn has_room_for(tab: BrowserTab, select: Str, choice: Str) -> Bool {
  tab.bounding_box(select).width >= F64(7 * choice.size + 44)
}

test "a combine's pattern has room for Back and forth at 1440 by 900" {
  tab = open_tab("/")
  tab.resize(1440, 900)
  tab.click("Combines")
  expect has_room_for(tab, "Combine 2 pattern", "Back and forth")
}

test "every select in the settings has room for each of its choices, at any size of window" {
  set_time_limit(120s)

  tab = open_tab("/")
  (width, height) = each((1920, 1080), (1100, 700), (700, 900), (360, 740))
  tab.resize(width, height)
  for (part, select, choices) in [
    ("Combines", "Header", Header.all.map(it => "{it.rows} rows")),
    ("Combines", "Combine 1 pattern", Pattern.all.map(it => "{it.label}")),
    ("Cart", "When he's late", LateRule.all.map(it => "{it.label}")),
    ("Trucks", "Parked at", Gate.all.map(it => "{it.label}")),
  ] {
    tab.click(css("[role=tab]", text: part))
    for choice in choices {
      tab.type(select, choice)
      box = tab.bounding_box(select)
      expect has_room_for(tab, select, choice)
      expect not tab.bounding_boxes(css(".settings :is(b, .note)")).any(text => text.overlaps(box))
    }
  }
}

test "whichever fields refuse in a row, just the newest refusal shows, at once and for its full time" {
  set_time_limit(120s)

  tab = open_smooth_day()
  for (part, field, too_low, _, _, _, sentence) in limits {
    tab.click(css("[role=tab]", text: part))
    enter(tab, field, too_low)
    expect tab.is_visible("{field}: {sentence}") and tab.count(css(".toast")) == 1
    wait(3s)
    expect tab.is_visible("{field}: {sentence}")
  }

  tab.click(css("[role=tab]", text: "Field"))
  tab.press_in("Start", "backspace")
  tab_out_of_start(tab)
  expect tab.is_visible(time_needed) and tab.count(css(".toast")) == 1
  enter(tab, "Rows", "0")
  expect not tab.is_visible(time_needed) and tab.count(css(".toast")) == 1
}

test "the driver's rule is saved and undone, and calls for new visits" {
  tab = open_tab("/")
  choose_rule(tab, "Keep the order")
  expect summary(tab)[..2] == ["9:54 am", "16 min 30 s"]
  expect tab.is_visible("The settings have changed since visits were last suggested.")
  tab.click("Undo")
  expect tab.value("When he's late") == "by_clock" and saved_project(tab) == example()
  tab.click("Redo")
  tab.reload()
  tab.click(css("[role=tab]", text: "Cart"))
  expect tab.value("When he's late") == "in_order"
}

test "at a higher yield, the clock misses a visit and the order doesn't" {
  tab = open_tab("/")
  enter(tab, "Yield", "220")
  expect summary(tab)[0] == "10:03 am" and tab.count(css(".visit[data-manner=missed]")) == 1
  expect tab.attribute("Visit 14", "data-manner") == "missed"
  choose_rule(tab, "Keep the order")
  expect summary(tab)[..2] == ["9:57 am", "20 min 35 s"] and summary(tab)[3] == "10:31 am"
  expect tab.count(css(".visit[data-manner=missed]")) == 0
}

test "on a smaller field with one truck, keeping the order leaves three visits not needed" {
  tab = open_with(Farm { rows: 192, trucks: 1, when_late: :in_order }, example().plan)
  expect summary(tab)[0] == "9:46 am" and summary(tab)[3] == "10:36 am"
  for n in 12..=14 {
    expect tab.attribute("Visit {n}", "data-manner") == "unneeded"
  }

  expect tab.count(css(".visit:is([data-manner=unneeded], [data-manner=missed])")) == 3
}

test "the give or take is beside the yield, is saved and undone, and doesn't call for new visits" {
  tab = open_tab("/")
  expect tab.value("Give or take") == "20"
  expect tab.bounding_box("Give or take").y == tab.bounding_box("Yield").y
  enter(tab, "Give or take", "7.5")
  expect tab.value("Give or take") == "20" and tab.is_disabled("Undo")
  enter(tab, "Give or take", "35")
  expect saved_project(tab) == Project { ..example(), farm: Farm { give_or_take: 35 } }
  tab.click("Undo")
  expect tab.value("Give or take") == "20"
  tab.click("Redo")
  tab.reload()
  expect tab.value("Give or take") == "35"
}
