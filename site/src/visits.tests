import test_tabs { BoundingBox, BrowserTab, css }
import ./pages { open_example, saved_visits }

with test_tabs

const lanes = css("#lanes")

// Each visit's box as it's drawn, in pixels from the top left corner of the lanes.
fn boxes_in(tab: BrowserTab) -> List<BoundingBox> {
  frame = tab.bounding_box(lanes)
  tab.bounding_boxes(css(".visit"))
    .map(box => BoundingBox { ..box, x: box.x - frame.x, y: box.y - frame.y })
}

fn middle_of(box: BoundingBox) -> (F64, F64) { (box.x + box.width / 2.0, box.y + box.height / 2.0) }

fn drag_right(tab: BrowserTab, x: F64, y: F64, pixels: F64) {
  tab.point_at(lanes, x, y)
  tab.pointer_down()
  tab.point_at(lanes, x + pixels, y)
  tab.pointer_up()
}

// The selected visit's place in the plan, counting from 0.
fn selected(tab: BrowserTab) -> Int {
  label = tab.attribute(css(".visit[aria-pressed=true]"), "aria-label") else ""
  (label.replace("Visit ", "").to_int() else panic("a visit is selected")) - 1
}

test "dragging North eighty's thin visit 7 slides it, and leaves the next one alone" {
  set_time_limit(120s)

  tab = open_example("North eighty")
  before = saved_visits(tab)
  expect before[6..8] == [(1, 338, 344), (1, 347, 367)]
  (x, y) = middle_of(boxes_in(tab)[6])
  tab.point_at(lanes, x, y - 35.0)
  drag_right(tab, x, y, 20.0)

  var after = saved_visits(tab)
  (combine, start, end) = after.remove(selected(tab))
  expect after == before[..6] + before[7..]
  expect combine == 1 and start > 338 and end - start == 6
}

test "a click on the middle of an Example's visit selects it, even while the next is selected" {
  set_time_limit(240s)

  tab = open_example(each("North eighty", "Home quarter"))
  boxes = boxes_in(tab)
  forward = List.filled_by(boxes.size, n => n)
  for n in forward + forward.reversed() {
    (x, y) = middle_of(boxes[n])
    drag_right(tab, x, y, 0.0)
    expect selected(tab) == n
  }
}
