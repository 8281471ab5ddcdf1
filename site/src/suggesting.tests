import test_tabs { BrowserTab, css, open_tab, wait }
import ./farm
import ./pages { enter, open_with, saved_project, saved_visits, summary }
import ./project { example }
import ./samples { plan_of, roomy_farm }

with test_tabs

const stale_notice = "The settings have changed since visits were last suggested."

fn ask(tab: BrowserTab, button: Str) {
  tab.click(button)
  wait(1s)
}

fn open_with_bigger_cart() -> BrowserTab {
  tab = open_tab("/")
  tab.click(css("[role=tab]", text: "Cart"))
  enter(tab, "Holds", "1100")
  expect tab.is_visible(stale_notice)
  tab
}

test "visits that beat the suggestion stay, and the page says why" {
  tab = open_with_bigger_cart()
  ask(tab, "Suggest visits")
  expect saved_project(tab).plan == example().plan and summary(tab)[..2] == ["9:54 am", "16 min"]
  expect tab.has_text(css(".toast"), "Found nothing better than your visits, so they stay.")
  expect not tab.is_visible(stale_notice)
}

test "a suggestion that's better is taken, as one step to undo" {
  tab = open_tab("/")
  tab.click("Trucks")
  enter(tab, "How many", "3")
  expect summary(tab)[0] == "9:54 am"
  ask(tab, "Suggest visits")
  expect summary(tab)[0] == "9:48 am" and tab.count(css(".toast")) == 0
  expect not tab.is_visible(stale_notice)
  tab.click("Undo")
  expect saved_project(tab).plan == example().plan and tab.value("How many") == "3"
}

test "where having no visits is best, none are suggested" {
  // The visit would stop the first combine beside standing corn.
  tab = open_with(roomy_farm, if each(false, true) { plan_of([(80, 100)]) } else { plan_of([]) })
  ask(tab, "Suggest visits")
  expect saved_visits(tab).is_empty() and summary(tab)[..2] == ["9:20 am", "0 min"]
  expect tab.has_text(css(".toast"), "Found nothing better than having no visits")
}

test "Replan after this keeps later visits that beat its suggestion" {
  tab = open_with_bigger_cart()
  tab.focus("Visit 1")
  ask(tab, "Replan after this")
  expect saved_project(tab).plan == example().plan and not saved_project(tab).is_stale
  expect tab.has_text(css(".toast"), "Found nothing better than your visits, so they stay.")
}

test "Replan after this leaves just the kept visits, where that's best" {
  tab = open_with(roomy_farm, plan_of([(20, 25), (80, 100)]))
  tab.focus("Visit 1")
  ask(tab, "Replan after this")
  expect saved_visits(tab) == [(0, 20, 25)] and summary(tab)[..2] == ["9:20 am", "0 min"]
  expect tab.has_text(css(".toast"), "Found nothing better than ending with the visits you kept")
}
