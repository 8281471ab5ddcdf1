// Rebook late visits, as the manager meets it. rebooking.tests has its rules.
import test_tabs { BrowserTab, css, open_tab, wait }
import ./farm { Farm }
import ./pages {
  choose_rule, click_and_wait, enter, open_example, open_with, order_text, saved_project,
  saved_visits, summary,
}
import ./project { example }
import ./samples { orderly_farm, plan_of }

with test_tabs

const rebook = "Rebook late visits"

fn open_in_order() -> BrowserTab {
  tab = open_tab("/")
  choose_rule(tab, "Keep the order")
  tab
}

fn open_at_220() -> BrowserTab {
  tab = open_in_order()
  tab.click("Field")
  enter(tab, "Yield", "220")
  tab
}

fn edges_of(tab: BrowserTab, visit: Str) -> List<Text> {
  tab.focus(visit)
  tab.texts(css(".edge time"))
}

fn has_notice(tab: BrowserTab) -> Bool { tab.has_text(css(".story"), "The settings have changed") }

test "rebooking needs a late visit, and isn't offered by the clock" {
  tab = open_in_order()
  expect tab.is_disabled(rebook)
  choose_rule(tab, "Keep to the clock")
  expect not tab.is_visible(rebook)
}

test "rebooking brings the boxes to their marks, and leaves the harvest as it was" {
  (tab, unbooked_cells) = (open_at_220(), ".order td:not(:has(.booking))")
  (figures, lines) = (summary(tab), order_text(tab, unbooked_cells))
  (before, farm) = (saved_visits(tab), saved_project(tab).farm)
  expect edges_of(tab, "Visit 9") == ["9:31:55", "9:33:25"] and tab.count(css(".late-run")) == 12
  tab.click(rebook)
  expect tab.is_visible("12 visits were rebooked.") and not tab.has_text(css("body"), "removed")
  expect tab.attribute("Visit 9", "aria-pressed") == "true"
  expect tab.texts(css(".edge time")) == ["9:34:05", "9:35:35"]
  expect tab.has_text(css(".story"), "Takes 265 bu") and tab.is_checked("Then to the trucks")
  expect edges_of(tab, "Visit 14") == ["9:56:30", "9:58:15"]
  expect saved_visits(tab)[0] == before[0] and saved_visits(tab)[5] == before[5]
  expect tab.count(css(".late-run")) == 0 and tab.is_disabled(rebook)
  expect summary(tab) == figures and figures[..2] == ["9:57 am", "20 min 35 s"]
  tab.press("escape")
  expect has_notice(tab) and saved_project(tab).farm == farm
  expect order_text(tab, unbooked_cells) == lines and lines.size == 24 * 7
  expect order_text(tab, ".booking")[12] == "from 9:34:05 for 1 min 30 s"
}

test "the order's range follows the rebooked visits, and one Undo puts them all back" {
  opening = "The times below are for 220 bushels an acre. For 200 to 240 bushels an acre"
  tab = open_at_220()
  before = saved_project(tab)
  tab.click(rebook)
  expect order_text(tab, ".spread") == ["{opening}, the finish is from 9:56 am to 10:07 am."]
  tab.click("Undo")
  expect saved_project(tab) == before and before.plan == example().plan
  expect tab.value("Yield") == "220" and tab.is_enabled(rebook)
  expect order_text(tab, ".spread") == ["{opening}, the finish is from 9:53 am to 10:06 am."]
}

test "the rebooked visits are saved, and work by the clock too" {
  (is_rebooked, missed, cut_at) = each((true, 0, "9:57 am"), (false, 1, "10:03 am"))
  tab = open_at_220()
  if is_rebooked { tab.click(rebook) }
  tab.reload()
  choose_rule(tab, "Keep to the clock")
  expect tab.count(css(".visit[data-manner=missed]")) == missed and summary(tab)[0] == cut_at
}

test "a longer round trip rebooks just the visits after the wait" {
  tab = open_in_order()
  tab.click("Trucks")
  enter(tab, "Round trip", "25")
  before = saved_visits(tab)
  tab.click(rebook)
  expect tab.is_visible("5 visits were rebooked.")
  expect saved_visits(tab)
    == before[..9] + before[9..].map(((combine, start, end)) => (combine, start + 36, end + 36))
  expect edges_of(tab, "Visit 10") == ["9:44:20", "9:46:55"]
  expect edges_of(tab, "Visit 14") == ["9:58:20", "10:00:05"]
  expect summary(tab)[0] == "9:57 am" and summary(tab)[3] == "10:21 am"
}

test "a lone visit is rebooked, without raising the notice" {
  tab = open_with(Farm { when_late: :in_order }, plan_of([(0, 6)]))
  tab.click(rebook)
  expect tab.is_visible("1 visit was rebooked.") and not has_notice(tab)
  expect edges_of(tab, "Visit 1") == ["9:01:55", "9:02:25"]
  expect tab.has_text(css(".story"), "Takes 110 bu") and summary(tab)[0] == "10:09 am"
}

test "the page says when rebooking leaves no time for a missed visit" {
  set_time_limit(120s)

  // The second visit starts late, and runs until the 24 hours are up.
  var plan = plan_of([(17_260, 17_261), (17_261, 17_271), (17_271, 17_280)])
  plan.set_then_to_trucks(1, true)
  tab = open_with(orderly_farm, plan)
  tab.click(rebook)
  expect tab.is_visible("1 visit was rebooked.") and tab.count(css(".visit")) == 2
  expect tab.is_visible(
    "1 visit that takes no grain was removed, for lack of time in the 24 hours."
  )
}

test "the page doesn't say when rebooking shortens visits" {
  set_time_limit(120s)

  tab = open_example("Home quarter")
  tab.click("Trucks")
  enter(tab, "How many", "1")
  enter(tab, "Round trip", "60")
  choose_rule(tab, "Keep the order")
  tab.click(rebook)
  expect tab.is_visible("56 visits were rebooked.") and tab.count(css(".toast")) == 1
  visits = saved_project(tab).plan.visits
  expect visits.size == 87 and visits.count(visit => visit.ticks() == 1) == 19
}

test "the keys still undo, once the button that had the focus can't be pressed" {
  tab = open_at_220()
  before = saved_project(tab)

  // Asking where it is also moves this test to Chromium, whose handling of the focus is what
  // counts.
  expect tab.bounding_box(rebook).y == tab.bounding_box("Suggest visits").y
  tab.press_in(rebook, each("enter", "space"))
  expect tab.is_disabled(rebook)
  tab.press("control+z")
  expect saved_project(tab) == before
}

test "a suggestion that's under way doesn't overwrite the rebooked visits" {
  tab = open_at_220()
  tab.click("Suggest visits")
  click_and_wait(tab, rebook)
  expect saved_visits(tab)[8] == (1, 409, 427)
}

test "the button fits a phone, and the help explains it" {
  tab = open_at_220()
  tab.resize(360, 740)
  expect not tab.overflows_horizontally(css("html"))
  tab.click("How it works")
  expect tab.has_text(css(".help"), "{rebook} slides each late visit")
}
