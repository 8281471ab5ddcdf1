// Follows "Planning a field" in README.md. If a figure changes here, change it there too.
import test_tabs { css, open_tab }
import ./pages { click_and_wait, enter, open_example, summary }

with test_tabs

test "the README's example runs as shown, on a first visit or from the Examples" {
  set_time_limit(120s)

  tab = if each(true, false) { open_tab("/") } else { open_example("Creek field") }
  expect tab.has_text(css(".note b"), "21.8 acres")
  expect tab.count(css(".combine-track")) == 2 and tab.count(css(".truck-track")) == 2
  expect tab.count(css(".visit")) == 14 and summary(tab)[0] == "9:54 am"

  enter(tab, "Yield", "220")
  expect summary(tab)[0] == "10:03 am"

  click_and_wait(tab, "Suggest visits")
  expect tab.count(css(".visit")) == 18 and summary(tab)[0] == "9:55 am"

  click_and_wait(tab, "Compare")
  expect tab.is_visible("An extra truck beats parking at the southeast gate by 2 min 55 s.")
  tab.click("Add the truck")
  expect summary(tab)[0] == "9:49 am"

  tab.click("Visit 1")
  expect tab.has_text(css(".story"), "Combine 2. Takes 175 bu.")
  tab.press("right")
  expect tab.has_text(css(".story"), "Takes 180 bu.")
  tab.click("Undo")

  click_and_wait(tab, "Yield check")
  expect tab.texts(css(".verdict")) == [
    "Keep the order. At worst the field is cut at 9:59 am, against 10:12 am keeping to the clock.",
  ]
  tab.click("Switch to Keep the order")

  click_and_wait(tab, "Driver's order")
  expect tab.has_text(
    css(".spread"),
    "For 200 to 240 bushels an acre, the finish is from 9:49 am to 9:59 am.",
  )
  steps = tab.texts(css(".order tbody tr"))
  expect steps.size == 27 and tab.is_enabled("Print")
  expect steps[0]
    == "1 9:02:55–9:03:40 from 9:02:55 for 1 min 25 s Combine 2 Pass 13, eastbound It stops: pull in behind +175 175"
}
