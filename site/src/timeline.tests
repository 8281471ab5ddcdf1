import test_tabs { BrowserTab, css }
import ./farm { Farm }
import ./pages { choose_rule, clock, open_smooth_day, open_with, saved_visits, summary }
import ./project { example }
import ./samples { mixed_farm, plain_farm, plan_of }

with test_tabs

// The ticks at which something is drawn to start and end, going by the ruler's first two marks.
fn ticks_of(tab: BrowserTab, target: Str, ticks_a_mark: F64) -> (F64, F64) {
  zero = tab.bounding_box(css(".ruler span:nth-of-type(1)")).x
  pixels = (tab.bounding_box(css(".ruler span:nth-of-type(2)")).x - zero) / ticks_a_mark
  box = tab.bounding_box(target)
  (((box.x - zero) / pixels).round(), ((box.x + box.width - zero) / pixels).round())
}

test "a stop, a visit and a blocked pass are drawn at their times" {
  tab = open_with(plain_farm, plan_of([(70, 90)]))
  expect tab.texts(css(".ruler span"))[..2] == ["9:00", "9:05"]
  expect ticks_of(tab, css(`[data-tip="Stopped, tank full: 1 min 20 s from 9:04:30"]`), 60.0)
    == (54.0, 70.0)
  expect ticks_of(tab, css(".visit"), 60.0) == (70.0, 90.0)
  expect ticks_of(tab, css(".track .blocked:first-child"), 60.0) == (34.0, 94.0)
  expect tab.texts(css(".visit")) == ["275"]
  expect tab.attribute(css(".visit"), "data-manner") == "stopped"
}

test "the tank's line rises to full, holds through the stop, and falls" {
  tab = open_with(plain_farm, plan_of([(70, 90)]))
  points = tab.attribute(css(".combine-track polygon"), "points") else ""
  expect points.starts_with("0,100.0 30,40.0 34,40.0 54,0.0 70,0.0 83,94.5 84,100.0 ")
}

test "each combine's line reaches the top when its own tank is full" {
  // They cut for 40, 56, 48 and 37 ticks, with a turn of 4, 4, 6 and 3.
  tab = open_with(mixed_farm, plan_of([(400, 420)]))
  (number, tick) = each((1, 44), (2, 60), (3, 54), (4, 40))
  points =
    tab.attribute(css(".combine-track:nth-child({number} of .combine-track) polygon"), "points")
  expect points?.contains(" {tick},0.0 ") == true
}

test "calls are drawn only once the visits have run out" {
  expect open_smooth_day().count(css(".call")) == 0

  // The 990 bushels come in three full tanks and what's left.
  tab = open_with(plain_farm, plan_of([]))
  expect tab.count(css(".call")) > 2 and tab.texts(css(".call"))[0] == "275"
}

test "a combine's name says how long it stops" {
  expect open_smooth_day().texts(css(".combine-name small")) == ["Never stops"]
}

test "the ruler moves the playhead, by the pointer and by the keys" {
  tab = open_with(plain_farm, plan_of([(70, 90)]))
  tab.point_at(css(".ruler span:nth-of-type(3)"), 0.0, 5.0)
  tab.pointer_down()
  expect clock(tab) == "9:10:00 am"
  tab.point_at(css(".ruler span:nth-of-type(2)"), 0.0, 5.0)
  tab.pointer_up()
  tab.point_at(css(".ruler"), 0.0, 5.0)
  expect clock(tab) == "9:05:00 am"
  tab.press_in("Time", "shift+right")
  tab.press("left")
  expect clock(tab) == "9:05:55 am"
}

test "zooming in keeps the playhead in view" {
  tab = open_smooth_day()
  tab.press_in("Time", "end")
  tab.click("Zoom in")
  (frame, playhead) = (tab.bounding_box(css("#scroller")), tab.bounding_box(css(".playhead")))
  expect tab.bounding_box(css("#lanes")).width > frame.width * 1.9
  expect frame.x < playhead.x < frame.x + frame.width
}

test "the cart's wait, the truck's trip and the finish are drawn at their times" {
  tab = open_smooth_day()
  expect ticks_of(tab, css(".cart-track .stop"), 60.0) == (227.0, 347.0)
  expect ticks_of(tab, css(".trip.back"), 60.0) == (287.0, 347.0)
  expect ticks_of(tab, css("#lanes .finish"), 60.0).0 == 200.0
  expect tab.attribute(css(".truck-track polygon"), "points")?.contains(" 227,0.0 ") == true

  // After its second visit, the cart has 489.5 of its 600 bushels.
  expect tab.attribute(css(".cart-track polygon"), "points")?.contains(" 98,18.4 ") == true
}

test "a late visit's box stays where it's booked, and a second mark shows when it runs" {
  tab = open_with(Farm { yield: 220, when_late: :in_order }, example().plan)
  mark = "Visit 9 really runs 9:34:05–9:35:15"
  expect ticks_of(tab, "Visit 9", 120.0) == (383.0, 401.0)
  expect ticks_of(tab, css(`[data-tip="` + mark + `"]`), 120.0) == (409.0, 423.0)
  (box, run) = (tab.bounding_box("Visit 9"), tab.bounding_box(css(`[data-tip="` + mark + `"]`)))
  expect box.y < run.y and run.y + run.height < box.y + box.height

  expect tab.count(css(".late-run.selected")) == 0
  tab.click("Visit 9")
  expect tab.attribute(css(".late-run.selected"), "aria-label") == mark
  expect tab.attribute("Visit 9", "aria-pressed") == "true"
  expect tab.texts(css(".edge time")) == ["9:31:55", "9:33:25"]
  expect tab.has_text(css(".story"), "It starts 2 min 10 s late: he was still on an earlier visit.")

  // Its turn comes no sooner or later for being booked a little later.
  tab.press("right")
  expect saved_visits(tab)[8] == (1, 384, 402)
  expect tab.attribute(css(".late-run.selected"), "aria-label") == mark
}

test "a visit that's missed by the clock runs late in order" {
  tab = open_with(Farm {}, plan_of([(0, 6)]))
  expect tab.attribute("Visit 1", "data-manner") == "missed" and summary(tab)[0] == "10:14 am"
  choose_rule(tab, "Keep the order")
  expect tab.attribute(css(".late-run"), "data-tip") == "Visit 1 really runs 9:01:55–9:02:25"
  expect tab.attribute("Visit 1", "aria-description")?.contains("Takes 110 bu") == true
  expect summary(tab)[0] == "10:09 am"
}

test "there's no second mark for a visit that's on time, or for any by the clock" {
  expect open_with(Farm { when_late: :in_order }, example().plan).count(css(".late-run")) == 0
  tab = open_with(plain_farm, plan_of([(31, 40)]))
  expect tab.attribute("Visit 1", "aria-description")?.contains(" late: ") == true
  expect tab.count(css(".late-run")) == 0
  choose_rule(tab, "Keep the order")
  expect tab.count(css(".late-run")) == 1
}
