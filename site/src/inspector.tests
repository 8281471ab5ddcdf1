import test_tabs { css }
import ./farm
import ./outcome { Manner }
import ./pages { choose_rule, open_smooth_day, open_with, saved_project, saved_visits }
import ./samples { mixed_farm, plain_farm, plan_of }

with test_tabs

test "the selected visit is explained, and its buttons change it" {
  tab = open_with(plain_farm, plan_of([(20, 25)]))
  tab.focus("Visit 1")
  expect tab.texts(css(".story")) == ["Visit 1, Combine 1. Takes 100 bu on the move."]
  for button in ["Start later", "End earlier", "End earlier", "Then to the trucks"] {
    tab.click(button)
  }

  expect tab.texts(css(".edge time")) == ["9:01:45", "9:01:55"]
  expect tab.texts(css(".story")) == ["Visit 1, Combine 1. Takes 40 bu on the move."]
  expect saved_project(tab).plan.visits[0].then_to_trucks
  tab.click("Delete visit")
  expect saved_visits(tab).is_empty() and tab.is_visible("Spout faces corn")
}

test "a visit can be added at the playhead, twice over" {
  tab = open_with(farm.Farm {}, Plan())
  for _ in 0..2 {
    tab.click("Add a visit")
    tab.click("Combine 2, at the playhead")
  }

  expect saved_visits(tab) == [(1, 198, 216), (1, 216, 234)]
}

test "a new visit is long enough for its own combine's tank" {
  // The 308 bushels go at 20 a tick.
  tab = open_with(mixed_farm, plan_of([(400, 420)]))
  tab.click("Add a visit")
  tab.click("Combine 2, at the playhead")
  expect saved_visits(tab)[0] == (1, 216, 232)
}

test "with only the keys, a visit in the middle of the plan can send the cart to the trucks" {
  tab = open_with(plain_farm, plan_of([(5, 15), (20, 25), (70, 90)]))
  tab.press_in("Visit 2", "enter")
  for _ in 0..10 {
    if not tab.is_focused("Then to the trucks") { tab.press("tab") }
  }

  tab.press("space")
  expect saved_project(tab).plan.visits.map(it => it.then_to_trucks) == [false, true, false]
}

test "the keys lead from any visit to every control that a click on it brings up, and back" {
  visit = "Visit {each(1..=3)}"
  tab = open_with(plain_farm, plan_of([(5, 15), (20, 25), (70, 90)]))
  tab.click(visit)
  (story, controls) = (tab.texts(css(".story")), tab.count(css(".inspector :is(button, input)")))
  expect controls > 0

  tab.reload()
  tab.press_in(visit, "enter")
  for _ in 0..controls {
    tab.press("tab")
    expect tab.count(css(".inspector :is(button, input):focus")) == 1
    expect tab.texts(css(".story")) == story
  }

  // The last control shows a tooltip, which takes the first Escape.
  for _ in 0..2 { tab.press("escape") }
  expect tab.is_focused(visit) and tab.texts(css(".story")) == story
  tab.press("escape")
  expect tab.attribute(visit, "aria-pressed") == "false"
}

test "the legend explains the dashed calls, the gray visits and the missed ones" {
  labels = open_smooth_day().texts(css(".legend li"))
  for label in ["Unplanned call", "Combine is done", "Visit not needed", "Missed visit"] {
    expect labels.has(label)
  }
}

test "the legend has a key for every way that a visit can be drawn" {
  tab = open_smooth_day()
  for manner in Manner.all {
    expect tab.texts(css(".legend li:has([data-manner={manner.name}])")).size == 1
  }
}

test "the legend explains a late visit's mark, when there can be one" {
  tab = open_smooth_day()
  expect not tab.is_visible("When a late visit runs")
  choose_rule(tab, "Keep the order")
  expect tab.is_visible("When a late visit runs")
}

test "the tracks don't move under the pointer when a visit's controls replace the legend" {
  tab = open_smooth_day()
  tab.resize(each(1100, 1280, 1440), 900)
  choose_rule(tab, each("Keep to the clock", "Keep the order"))
  before = tab.bounding_box(css("#lanes"))
  tab.click("Visit 2")
  expect tab.bounding_box(css("#lanes")) == before
}
