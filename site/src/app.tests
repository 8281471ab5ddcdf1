import test_tabs { css, open_tab, wait }
import ./pages { clock, open_with }
import ./samples { plain_farm, plan_of }

with test_tabs

test "the page opens on an example that's under way" {
  tab = open_tab("/")
  expect clock(tab) == "9:17:00 am"
  expect tab.count(css(".map .combine")) == 2 and tab.count(css(".map .standing")) == 24
}

test "the preview plays a minute in a second, and pauses" {
  tab = open_with(plain_farm, plan_of([]))
  tab.set_frame_rate(10)
  tab.click("Back to the start")
  tab.click("Play")
  wait(3050ms)
  tab.click("Pause")
  wait(1s)
  expect clock(tab) == "9:03:00 am"
}

test "it stops at the end, and plays again from the start" {
  tab = open_with(plain_farm, plan_of([]))
  tab.set_frame_rate(5)
  tab.click("240×")
  tab.click("Play")
  wait(8s)
  expect tab.texts(css(".tag")) == ["1"]
    and tab.attribute(css(".map .standing:last-of-type"), "width") == "0"
  tab.click("Play")
  expect clock(tab) == "9:00:00 am"
}

test "the picture marks a combine that's full, where it stopped" {
  tab = open_with(plain_farm, plan_of([(400, 420)]))
  expect tab.texts(css(".tag")) == ["1 · Full"]

  // The 990 feet of a row are 700.6 pixels, and a third of the second pass is left.
  widths = [3, 4, 5].map(n => tab.attribute(css(".map svg > rect:nth-of-type({n - 1})"), "width"))
  expect widths.map(width => width?.to_float()?.round()) == [some(0.0), some(234.0), some(701.0)]
}
