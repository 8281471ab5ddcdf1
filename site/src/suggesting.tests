import test_tabs { BrowserTab, css, open_tab, wait }
import ./pages {
  choose_rule, click_and_wait, enter, open_smooth_day, open_with, saved_project, saved_visits,
  summary,
}
import ./plan { Plan }
import ./planner
import ./project { example }
import ./samples { mixed_farm, plain_farm, plan_of, roomy_farm, soonest_of }

with test_tabs

const stale_notice = "The settings have changed since visits were last suggested."

fn open_with_bigger_cart() -> BrowserTab {
  tab = open_tab("/")
  tab.click(css("[role=tab]", text: "Cart"))
  enter(tab, "Holds", "1100")
  expect tab.is_visible(stale_notice)
  tab
}

test "suggesting replaces the visits, and can be undone" {
  tab = open_with(plain_farm, plan_of([(20, 25)]))
  click_and_wait(tab, "Suggest visits")
  expect saved_project(tab).plan == planner.suggest(plain_farm, Plan())
  click_and_wait(tab, "Suggest visits")
  expect tab.is_visible("These are already the suggested visits.")
  tab.click("Undo")
  expect saved_visits(tab) == [(0, 20, 25)]
}

test "replanning keeps the visits up to the selected one" {
  tab = open_with(plain_farm, plan_of([(5, 15), (20, 25), (900, 910)]))
  tab.focus("Visit 2")
  click_and_wait(tab, "Replan after this")
  visits = saved_visits(tab)
  expect visits[..2] == [(0, 5, 15), (0, 20, 25)]
    and visits.size > 3
    and not visits.has((0, 900, 910))
}

test "a suggestion doesn't overwrite a change that was made while it was worked out" {
  tab = open_smooth_day()
  tab.click("Suggest visits")
  tab.press_in("Visit 1", "left")
  wait(1s)
  expect saved_visits(tab)[0] == (0, 17, 29)
  expect tab.is_visible("The plan changed meanwhile, so the suggestion was dropped.")
}

test "visits that beat the suggestion stay, and the page says why" {
  tab = open_with_bigger_cart()
  click_and_wait(tab, "Suggest visits")
  expect saved_project(tab).plan == example().plan and summary(tab)[..2] == ["9:54 am", "16 min"]
  expect tab.has_text(css(".toast"), "Found nothing better than your visits, so they stay.")
  expect not tab.is_visible(stale_notice)
}

test "a suggestion that's better is taken, as one step to undo" {
  tab = open_tab("/")
  tab.click("Trucks")
  enter(tab, "How many", "3")
  expect summary(tab)[0] == "9:54 am"
  click_and_wait(tab, "Suggest visits")
  expect summary(tab)[0] == "9:48 am" and tab.count(css(".toast")) == 0
  expect not tab.is_visible(stale_notice)
  tab.click("Undo")
  expect saved_project(tab).plan == example().plan and tab.value("How many") == "3"
}

test "where having no visits is best, none are suggested" {
  // The visit would stop the first combine beside standing corn.
  tab = open_with(roomy_farm, if each(false, true) { plan_of([(80, 100)]) } else { plan_of([]) })
  click_and_wait(tab, "Suggest visits")
  expect saved_visits(tab).is_empty() and summary(tab)[..2] == ["9:20 am", "0 min"]
  expect tab.has_text(css(".toast"), "Found nothing better than having no visits")
}

test "Replan after this keeps later visits that beat its suggestion" {
  tab = open_with_bigger_cart()
  tab.focus("Visit 1")
  click_and_wait(tab, "Replan after this")
  expect saved_project(tab).plan == example().plan and not saved_project(tab).is_stale
  expect tab.has_text(css(".toast"), "Found nothing better than your visits, so they stay.")
}

test "the reason doesn't cover the visit's controls" {
  tab = open_with_bigger_cart()
  tab.resize(1440, 900)
  tab.focus("Visit 1")
  click_and_wait(tab, "Replan after this")
  expect not tab.bounding_box(css(".toast")).overlaps(tab.bounding_box(css(".inspector")))
}

test "Replan after this leaves just the kept visits, where that's best" {
  tab = open_with(roomy_farm, plan_of([(20, 25), (80, 100)]))
  tab.focus("Visit 1")
  click_and_wait(tab, "Replan after this")
  expect saved_visits(tab) == [(0, 20, 25)] and summary(tab)[..2] == ["9:20 am", "0 min"]
  expect tab.has_text(css(".toast"), "Found nothing better than ending with the visits you kept")
}

test "either button leaves the best of the three, and says why if that isn't its suggestion" {
  set_time_limit(120s)

  farm = each(plain_farm, mixed_farm, roomy_farm)
  plan = if each(false, true) {
    plan_of([(20, 25), (80, 100)])
  } else {
    planner.suggest(farm, plan_of([(20, 25)]))
  }

  count = each(0..3)
  kept = if count == 0 { Plan() } else { plan.up_to(plan.visits[count - 1].id) }
  suggested = planner.suggest(farm, kept)
  best = soonest_of(farm, [plan, suggested, kept])

  tab = open_with(farm, plan)
  if count > 0 { tab.focus("Visit {count}") }
  click_and_wait(tab, if count == 0 { "Suggest visits" } else { "Replan after this" })
  expect saved_project(tab).plan == best
  expect tab.count(css(".toast"), showing: "Found nothing better")
    == if best == suggested { 0 } else { 1 }
}

test "a suggestion is judged by the driver's rule" {
  tab = open_tab("/")
  tab.click(css("[role=tab]", text: "Cart"))
  enter(tab, "Unloads at", "500")
  expect summary(tab)[0] == "10:08 am"
  click_and_wait(tab, "Suggest visits")
  expect summary(tab)[0] == "9:56 am"
  tab.click("Undo")
  choose_rule(tab, "Keep the order")
  expect summary(tab)[0] == "9:55 am"
  if each(false, true) {
    tab.focus("Visit 1")
    click_and_wait(tab, "Replan after this")
  } else {
    click_and_wait(tab, "Suggest visits")
  }

  expect saved_project(tab).plan == example().plan and summary(tab)[0] == "9:55 am"
  expect saved_project(tab).farm.when_late == :in_order
  expect tab.has_text(css(".toast"), "Found nothing better than your visits, so they stay.")
}
