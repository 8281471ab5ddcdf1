import test_tabs { BoundingBox, BrowserTab, css }
import ./pages { open_example, open_with, saved_project, saved_visits }
import ./plan { Plan, Visit }
import ./samples { mixed_farm, plan_of }

with test_tabs

const lanes = css("#lanes")

// Each visit's box as it's drawn, in pixels from the top left corner of the lanes.
fn boxes_in(tab: BrowserTab) -> List<BoundingBox> {
  frame = tab.bounding_box(lanes)
  tab.bounding_boxes(css(".visit"))
    .map(box => BoundingBox { ..box, x: box.x - frame.x, y: box.y - frame.y })
}

fn middle_of(box: BoundingBox) -> (F64, F64) { (box.x + box.width / 2.0, box.y + box.height / 2.0) }

fn drag_right(tab: BrowserTab, x: F64, y: F64, pixels: F64) {
  tab.point_at(lanes, x, y)
  tab.pointer_down()
  tab.point_at(lanes, x + pixels, y)
  tab.pointer_up()
}

// The selected visit's place in the plan, counting from 0.
fn selected(tab: BrowserTab) -> Int {
  label = tab.attribute(css(".visit[aria-pressed=true]"), "aria-label") else ""
  (label.replace("Visit ", "").to_int() else panic("a visit is selected")) - 1
}

test "dragging North eighty's thin visit 7 slides it, and leaves the next one alone" {
  set_time_limit(120s)

  tab = open_example("North eighty")
  before = saved_visits(tab)
  expect before[6..8] == [(1, 338, 344), (1, 347, 367)]
  (x, y) = middle_of(boxes_in(tab)[6])
  tab.point_at(lanes, x, y - 35.0)
  drag_right(tab, x, y, 20.0)

  var after = saved_visits(tab)
  (combine, start, end) = after.remove(selected(tab))
  expect after == before[..6] + before[7..]
  expect combine == 1 and start > 338 and end - start == 6
}

test "a click on the middle of an Example's visit selects it, even while the next is selected" {
  set_time_limit(240s)

  tab = open_example(each("North eighty", "Home quarter"))
  boxes = boxes_in(tab)
  forward = List.filled_by(boxes.size, n => n)
  for n in forward + forward.reversed() {
    (x, y) = middle_of(boxes[n])
    drag_right(tab, x, y, 0.0)
    expect selected(tab) == n
  }
}

// A visit's length and the gap before it are each from a fraction of a pixel to about twenty.
type Ticks = Int where 0 <= it <= 60
data Crowded { is_needed: Bool, gap: Ticks, length: Ticks }

// The first visit empties the first combine for good, and the last makes the scale coarse.
fn open_crowd(crowd: [Crowded]) -> BrowserTab {
  var farm = mixed_farm, plan = plan_of([(100, 140)])
  farm.combines[0].tank = 400
  for Crowded { is_needed, gap, length } in crowd {
    (combine, start) = (if is_needed { 1 } else { 0 }, plan.end() + gap)
    expect plan.book(Visit { id: plan.unused_id(), combine, start, end: start + 1 + length })
  }

  expect plan.book(Visit { id: plan.unused_id(), combine: 2, start: 4000, end: 4010 })
  open_with(farm, plan)
}

// A browser may draw an edge up to a pixel from where it's measured.
fn is_in(box: BoundingBox, x: F64, y: F64) -> Bool {
  box.x - 1.0 <= x <= box.x + box.width + 1.0 and box.y <= y <= box.y + box.height
}

type Crowd = List<Crowded> where 3 <= it.size <= 6

test "a drag from anywhere in a visit's box slides a visit that's drawn there, and no other" (
  crowd: Crowd,
  first_selected: u8,
  is_finger: Bool,
) {
  set_time_limit(240s)

  tab = open_crowd(crowd)
  (boxes, before) = (boxes_in(tab), saved_project(tab).plan.visits)
  for n, box in boxes[..boxes.size - 1] {
    for (x, y) in [
      (box.x + 0.5, box.y + 1.0),
      middle_of(box),
      (box.x + box.width - 0.5, box.y + box.height - 1.0),
    ] {
      tab.focus("Visit {(first_selected + n) % boxes.size + 1}")
      (from_x, from_y) = middle_of(boxes[n + 1])
      tab.point_at(lanes, from_x, from_y)
      if is_finger {
        tab.finger_down(lanes, x, y)
        tab.finger_move(lanes, x + 400.0, y)
        tab.finger_up()
      } else {
        drag_right(tab, x, y, 400.0)
      }

      after = saved_project(tab).plan.visits
      moved = after[selected(tab)]
      held = before.find_where(visit => visit.id == moved.id) else panic("no visit is added")
      expect is_in(boxes[held], x, y)
      expect moved.start > before[held].start and moved.ticks() == before[held].ticks()
      expect after.filter(visit => visit != moved) == before.filter(visit => visit != before[held])
      tab.click("Undo")
    }
  }
}
