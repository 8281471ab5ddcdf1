import test_tabs { BrowserTab, css, open_tab }
import ./farm
import ./pages { clock, open_smooth_day, open_with, saved_project, saved_visits, summary }
import ./project { Project, example }
import ./samples { mixed_farm, plain_farm, plan_of }

with test_tabs

const smooth_visits: List<(Int, Int, Int)> = [
  (0, 18, 30), (0, 80, 98), (0, 140, 166), (0, 210, 230),
]

// Points at a tick on a combine's track, going by the axis that the tracks are drawn on.
fn point(tab: BrowserTab, tick: F64, combine: F64 = 0.0) {
  view_box = tab.attribute(css(".cart-track svg"), "viewBox") else ""
  ticks = view_box.words().list()[2].to_float() else panic("the axis has a length")
  tab.point_at(
    css("#lanes"),
    tick / ticks * tab.bounding_box(css("#lanes")).width,
    60.0 + 70.0 * combine,
  )
}

fn hold(tab: BrowserTab, from: F64, to: F64, combine: F64 = 0.0) {
  point(tab, from)
  tab.pointer_down()
  point(tab, to, combine)
}

test "sliding a visit shows the stop at once, and saves at the drop" {
  tab = open_smooth_day()
  hold(tab, 90.0, 130.0)

  // The 400 bushel tank had 33 at tick 30, and with three turns it's full by tick 109.
  expect tab.count(css(`[data-tip="Stopped, tank full: 55 s from 9:09:05"]`)) == 1
  expect summary(tab)[1] != "0 min" and clock(tab) == "9:10:00 am"
  expect saved_visits(tab) == smooth_visits
  tab.pointer_up()
  expect saved_visits(tab)[1] == (0, 120, 138)
}

test "a drag is one step to undo and redo" {
  tab = open_smooth_day()
  hold(tab, 90.0, 100.0)
  point(tab, 110.0)
  tab.pointer_up()
  tab.click("Undo")
  expect saved_visits(tab) == smooth_visits and tab.is_disabled("Undo")
  tab.press("control+shift+z")
  expect saved_visits(tab)[1] == (0, 100, 118)
}

test "the handles trim each end, as far as the next visit" {
  tab = open_smooth_day()
  hold(tab, 79.0, 69.0)
  tab.pointer_up()
  hold(tab, 99.0, 200.0)
  tab.pointer_up()
  expect saved_visits(tab)[1] == (0, 70, 140)
}

test "Shift takes the later visits along" {
  tab = open_smooth_day()
  tab.key_down("shift")
  hold(tab, 150.0, 160.0)
  tab.pointer_up()
  expect saved_visits(tab)[1..] == [(0, 80, 98), (0, 150, 176), (0, 220, 240)]
}

test "a visit can be dragged to another combine, and no further" {
  tab = open_with(farm.Farm {}, plan_of([(100, 130)]))
  hold(tab, 115.0, 115.0, combine: 2.0)
  tab.pointer_up()
  expect saved_visits(tab) == [(1, 100, 130)]
  tracks = tab.bounding_boxes(css(".combine-track"))
  expect tracks.map(track => track.overlaps(tab.bounding_box("Visit 1"))) == [false, true]
}

test "a click selects a visit without moving it" {
  tab = open_smooth_day()
  tab.double_click("Visit 2")
  expect tab.attribute("Visit 2", "aria-pressed") == "true" and tab.is_disabled("Undo")
}

test "Escape, or a change from elsewhere, ends a drag with nothing moved" {
  tab = open_smooth_day()
  hold(tab, 90.0, 130.0)
  key = each("escape", "delete")
  tab.press(key)
  point(tab, 60.0)
  tab.pointer_up()
  expect saved_visits(tab) == smooth_visits.filter(visit => key == "escape" or visit.1 != 80)
}

test "another tab's change ends a drag, and can't be undone from here" {
  tab = open_smooth_day()
  other = open_tab("/")
  tab.press_in("Visit 1", "left")
  hold(tab, 90.0, 130.0)
  other.press_in("Visit 4", "delete")
  point(tab, 120.0)
  tab.pointer_up()
  expect saved_visits(tab) == [(0, 17, 29), (0, 80, 98), (0, 140, 166)] and tab.is_disabled("Undo")
}

test "a double click adds a visit that's long enough for a tank, or fits the gap" {
  tab = open_smooth_day()
  for tick in [40.0, 130.0] {
    point(tab, tick)
    tab.double_click(css("#lanes"))
  }

  expect saved_visits(tab)[1..4] == [(0, 40, 60), (0, 80, 98), (0, 130, 140)]
}

test "the keys slide, trim and move a visit, and it's still there after a reload" {
  tab = open_with(farm.Farm {}, plan_of([(100, 130)]))
  tab.press_in("Visit 1", "right")
  for key in ["shift+left", "shift+left", "up", "down", "down"] { tab.press(key) }
  tab.reload()
  expect saved_visits(tab) == [(1, 101, 129)] and tab.count(css(".visit")) == 1
}

test "a finger drags a visit, and a second finger doesn't disturb it" {
  tab = open_smooth_day()
  first = tab.bounding_box("Visit 2")
  lanes = tab.bounding_box(css("#lanes"))
  (x, eighteen_ticks) = (first.x - lanes.x + first.width / 2.0, first.width)
  tab.finger_down(css("#lanes"), x, 60.0)
  tab.finger_move(css("#lanes"), x + eighteen_ticks, 60.0)
  tab.finger_down(css(".ruler"), 5.0, 5.0, finger: 2)
  tab.finger_up(finger: 2)
  expect saved_visits(tab) == smooth_visits
  tab.finger_up()
  expect saved_visits(tab)[1] == (0, 98, 116)
}

test "Undo in the middle of a drag ends it" {
  tab = open_smooth_day()
  tab.press_in("Visit 1", "left")
  hold(tab, 90.0, 130.0)
  tab.press("control+z")
  point(tab, 120.0)
  tab.pointer_up()
  expect saved_visits(tab) == smooth_visits and not tab.is_disabled("Redo")
}

fn hold_key(tab: BrowserTab, key: Str, repeats: Int) {
  tab.key_down(key)
  for _ in 0..repeats { tab.key_repeat(key) }
  tab.key_up(key)
}

test "a long hold of an arrow key is one step to undo, and three presses are three" {
  set_time_limit(120s)

  tab = open_tab("/")
  tab.focus("Visit 14")
  hold_key(tab, "right", 250)
  expect saved_visits(tab)[13] == (1, 664 + 251, 685 + 251)
  tab.click("Undo")
  expect saved_project(tab) == example() and tab.is_disabled("Undo")

  for _ in 0..3 { tab.press_in("Visit 14", "right") }
  for start in [666, 665, 664] {
    tab.click("Undo")
    expect saved_visits(tab)[13].1 == start
  }
}

// Each has a control, and a key that changes the project again whenever it repeats there.
const holds = [
  ("Visit 1", "left"), ("Visit 1", "shift+right"), ("Visit 1", "down"), ("Visit 1", "up"),
  ("End later", "enter"), ("Start", "up"), ("Visit 1", "right"),
]

test "whatever a held key changes, each hold is one step to undo and to redo" {
  set_time_limit(120s)

  tab = open_with(mixed_farm, plan_of([(100, 130)]))
  tab.focus("Visit 1")
  var versions: List<Project> = [saved_project(tab)]
  for (control, keys) in holds {
    tab.focus(control)
    if keys.starts_with("shift+") { tab.key_down("shift") }
    hold_key(tab, keys.strip_prefix("shift+") else keys, 4)
    if keys.starts_with("shift+") { tab.key_up("shift") }
    expect versions.last() != saved_project(tab)
    versions.push(saved_project(tab))
  }

  for version in reverse versions[..holds.size] {
    tab.click("Undo")
    expect saved_project(tab) == version
  }

  expect tab.is_disabled("Undo")
  for version in versions[1..] {
    tab.click("Redo")
    expect saved_project(tab) == version
  }
}

test "a hold isn't merged with a change that's made in the middle of it" {
  tab = open_smooth_day()
  other = open_tab("/")
  tab.focus("Visit 1")
  tab.key_down("right")
  match each("click", "undo", "other tab") {
    "click" => tab.click("Park at the west gate")
    "undo" => tab.click("Undo")
    else => other.press_in("Visit 4", "delete")
  }

  between = saved_project(tab)
  tab.focus("Visit 1")
  for _ in 0..3 { tab.key_repeat("right") }
  tab.key_up("right")
  expect saved_project(tab) != between
  tab.click("Undo")
  expect saved_project(tab) == between
}
