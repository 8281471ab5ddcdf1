import test_tabs { css, open_tab, wait }
import ./farm { Farm }
import ./pages { click_and_wait, clock, enter, open_with, pick_example, saved_project, summary }
import ./samples { plain_farm, plan_of }

with test_tabs

test "the page opens on an example that's under way" {
  tab = open_tab("/")
  expect clock(tab) == "9:18:00 am"
  expect tab.count(css(".map .combine")) == 2 and tab.count(css(".map .standing")) == 24
}

test "the preview plays a minute in a second, and pauses" {
  tab = open_with(plain_farm, plan_of([]))
  tab.set_frame_rate(10)
  tab.click("Back to the start")
  tab.click("Play")
  wait(3050ms)
  tab.click("Pause")
  wait(1s)
  expect clock(tab) == "9:03:00 am"
}

test "it stops at the end, and plays again from the start" {
  tab = open_with(plain_farm, plan_of([]))
  tab.set_frame_rate(5)
  tab.click("240×")
  tab.click("Play")
  wait(8s)
  expect tab.texts(css(".tag")) == ["1"]
    and tab.attribute(css(".map .standing:last-of-type"), "width") == "0"
  tab.click("Play")
  expect clock(tab) == "9:00:00 am"
}

test "the picture marks a combine that's full, where it stopped" {
  tab = open_with(plain_farm, plan_of([(400, 420)]))
  expect tab.texts(css(".tag")) == ["1 · Full"]

  // The 990 feet of a row are 700.6 pixels, and a third of the second pass is left.
  widths = [3, 4, 5].map(n => tab.attribute(css(".map svg > rect:nth-of-type({n - 1})"), "width"))
  expect widths.map(width => width?.to_float()?.round()) == [some(0.0), some(234.0), some(701.0)]
}

test "an example replaces the project, and Undo brings that back" {
  set_time_limit(120s)

  tab = open_with(plain_farm, plan_of([(20, 25)]))
  pick_example(tab, "Home quarter: 160 acres, 3 combines")
  click_and_wait(tab, "Replace")
  expect tab.texts(css(".note b")) == ["160.0 acres, 35,200 bu, 88 passes."]
  expect tab.count(css(".visit")) > 50 and tab.count(css(".call")) == 0
  tab.click("Undo")
  expect tab.value("Name") == "Test plot" and tab.count(css(".visit")) == 1
}

test "a save that can't be read is reported" {
  tab = open_tab("/")
  tab.store(:local, "project", `{"farm":{"rows":-3}}`)
  tab.reload()
  expect tab.is_visible("Your saved plan couldn't be read, so this is the example.")
}

test "the keys play and zoom, but not from a dialog or a field" {
  tab = open_with(plain_farm, plan_of([(20, 25)]))
  tab.press_in("Visit 1", "space")
  expect tab.is_visible("Pause")
  tab.press("p")
  tab.press("=")
  expect tab.is_visible("Play") and not tab.is_disabled("Zoom out")
  tab.press_in("Name", "delete")
  tab.click("How it works")
  tab.press("delete")
  tab.press("escape")
  expect tab.count(css(".visit")) == 1
}

test "the page fits a phone" {
  tab = open_tab("/")
  tab.resize(360, 740)
  tab.focus("Visit 2")
  expect not tab.overflows_horizontally(css("html"))
}

test "random use doesn't break the page" {
  set_time_limit(180s)

  tab = open_with(plain_farm, plan_of([(20, 25), (70, 90)]))
  tab.set_frame_rate(2)
  tab.run_random_steps(80)
}

test "an example asks first, and names the field that it would replace" {
  set_time_limit(120s)

  tab = open_tab("/")
  enter(tab, "Name", "Miller place")
  pick_example(tab, "North eighty")
  expect tab.texts(css("dialog h2")) == ["Replace Miller place with the North eighty example?"]
  tab.click("Cancel")
  tab.reload()
  expect tab.value("Name") == "Miller place" and tab.count(css(".visit")) == 14

  pick_example(tab, "North eighty")
  click_and_wait(tab, "Replace")
  expect tab.value("Name") == "North eighty" and summary(tab)[0] == "1:29 pm"
  tab.click("Undo")
  expect tab.value("Name") == "Miller place" and tab.count(css(".visit")) == 14
  expect tab.is_disabled("Undo")
}

test "no example changes any project until the manager agrees" {
  set_time_limit(120s)

  (name, farm) = each(
    ("Creek field", Farm {}),
    ("North eighty", Farm { field_name: "" }),
    ("Home quarter", plain_farm),
  )
  tab = open_with(farm, plan_of([(20, 25)]))
  before = saved_project(tab)
  for answer in ["Cancel", "escape", "enter", "reload"] {
    pick_example(tab, name)
    expect saved_project(tab) == before
    expect tab.has_text(
      css("dialog h2"),
      "Replace {if farm.field_name.is_empty() { "your unnamed field" } else { farm.field_name }} with",
    )
    match answer {
      "Cancel" => tab.click(answer)
      "reload" => tab.reload()
      else => tab.press(answer)
    }

    wait(1s)
    expect saved_project(tab) == before
      and tab.is_disabled("Undo")
      and tab.count(css("dialog")) == 0
  }
}

test "a yes doesn't cover what another tab saved after the question was asked" {
  tab = open_with(plain_farm, plan_of([(20, 25)]))
  other = open_tab("/")
  pick_example(tab, "Creek field")
  enter(other, "Name", "Miller place")
  click_and_wait(tab, "Replace")
  expect saved_project(tab).farm == Farm { ..plain_farm, field_name: "Miller place" }
  expect tab.is_visible("The plan changed meanwhile, so the example wasn't opened.")
}
