import test_tabs { BoundingBox, BrowserTab, css, wait }
import ./pages { open_example, open_with, saved_project, saved_visits }
import ./plan { Plan, Visit }
import ./samples { mixed_farm, plan_of, uneven_farm }

with test_tabs

const lanes = css("#lanes")

// Each visit's box as it's drawn, in pixels from the top left corner of the lanes.
fn boxes_in(tab: BrowserTab) -> List<BoundingBox> {
  frame = tab.bounding_box(lanes)
  tab.bounding_boxes(css(".visit"))
    .map(box => BoundingBox { ..box, x: box.x - frame.x, y: box.y - frame.y })
}

fn middle_of(box: BoundingBox) -> (F64, F64) { (box.x + box.width / 2.0, box.y + box.height / 2.0) }

fn click_at(tab: BrowserTab, x: F64, y: F64) {
  tab.point_at(lanes, x, y)
  tab.pointer_down()
  tab.pointer_up()
}

fn drag_right(tab: BrowserTab, x: F64, y: F64, pixels: F64) {
  tab.point_at(lanes, x, y)
  tab.pointer_down()
  tab.point_at(lanes, x + pixels, y)
  tab.pointer_up()
}

// The selected visit's place in the plan, counting from 0.
fn selected(tab: BrowserTab) -> Int {
  label = tab.attribute(css(".visit[aria-pressed=true]"), "aria-label") else ""
  (label.replace("Visit ", "").to_int() else panic("a visit is selected")) - 1
}

test "dragging North eighty's thin visit 7 slides it, and leaves the next one alone" {
  set_time_limit(120s)

  tab = open_example("North eighty")
  before = saved_visits(tab)
  expect before[6..8] == [(1, 338, 344), (1, 347, 367)]
  (x, y) = middle_of(boxes_in(tab)[6])
  tab.point_at(lanes, x, y - 35.0)
  drag_right(tab, x, y, 20.0)

  var after = saved_visits(tab)
  (combine, start, end) = after.remove(selected(tab))
  expect after == before[..6] + before[7..]
  expect combine == 1 and start > 338 and end - start == 6
}

test "a click on the middle of an Example's visit selects it, even while the next is selected" {
  set_time_limit(240s)

  tab = open_example(each("North eighty", "Home quarter"))
  boxes = boxes_in(tab)
  forward = List.filled_by(boxes.size, n => n)
  for n in forward + forward.reversed() {
    (x, y) = middle_of(boxes[n])
    click_at(tab, x, y)
    expect selected(tab) == n
  }
}

// A visit's length and the gap before it are each from a fraction of a pixel to about twenty.
type Ticks = Int where 0 <= it <= 60
data Crowded { is_needed: Bool, gap: Ticks, length: Ticks }

// The first visit empties the first combine for good, and the last makes the scale coarse.
fn open_crowd(crowd: [Crowded]) -> BrowserTab {
  var plan = plan_of([(100, 140)])
  for Crowded { is_needed, gap, length } in crowd {
    (combine, start) = (if is_needed { 1 } else { 0 }, plan.end() + gap)
    expect plan.book(Visit { id: plan.unused_id(), combine, start, end: start + 1 + length })
  }

  expect plan.book(Visit { id: plan.unused_id(), combine: 2, start: 4000, end: 4010 })
  open_with(uneven_farm, plan)
}

fn is_in(box: BoundingBox, x: F64, y: F64) -> Bool {
  box.x <= x <= box.x + box.width and box.y <= y <= box.y + box.height
}

type Crowd = List<Crowded> where 3 <= it.size <= 6

// It's from one edge of a box to the other.
type Tenths = Int where 0 <= it <= 10

// The first three say which visit is pressed, which is selected, and which was last pointed at.
data Drag { on: u8, selected: u8, pointed_at: u8, across: Tenths, down: Tenths, is_finger: Bool }

fn expect_only_a_slide(crowd: [Crowded], drag: Drag) {
  tab = open_crowd(crowd)
  (boxes, before, count) = (boxes_in(tab), saved_project(tab).plan.visits, crowd.size + 1)
  tab.focus("Visit {drag.selected % count + 1}")
  (from_x, from_y) = middle_of(boxes[drag.pointed_at % count])
  tab.point_at(lanes, from_x, from_y)

  box = boxes[drag.on % count]
  x = box.x + 0.5 + (box.width - 1.0) * F64(drag.across) / 10.0
  y = box.y + 0.5 + (box.height - 1.0) * F64(drag.down) / 10.0
  if drag.is_finger {
    tab.finger_down(lanes, x, y)
    tab.finger_move(lanes, x + 400.0, y)
    tab.finger_up()
  } else {
    drag_right(tab, x, y, 400.0)
  }

  after = saved_project(tab).plan.visits
  moved = after[selected(tab)]
  held = before.find_where(visit => visit.id == moved.id) else panic("no visit is added")
  expect is_in(boxes[held], x, y)
  expect moved.start > before[held].start and moved.ticks() == before[held].ticks()
  expect after.filter(visit => visit != moved) == before.filter(visit => visit != before[held])
}

test "a drag from anywhere in a visit's box slides a visit that's drawn there, and no other" (
  crowd: Crowd,
  drag: Drag,
) {
  set_time_limit(120s)

  expect_only_a_slide(crowd, drag)
}

test "that's so for a finger on a box's very corner, next to the selected visit's handle" {
  crowd = [(0, 0), (0, 0), (44, 60), (1, 4)].map(((gap, length)) => Crowded {
    is_needed: false,
    gap,
    length,
  })

  expect_only_a_slide(crowd, Drag {
    on: 3,
    selected: 1,
    pointed_at: 4,
    across: 0,
    down: 0,
    is_finger: true,
  })
}

test "a thin visit can be trimmed from beside its box, or from below if a neighbor is there" {
  (gap, depth) = each((60, 0.5), (2, 1.1))
  tab = open_with(mixed_farm, plan_of([
    (100, 200 - gap),
    (200, 212),
    (212 + gap, 300),
    (4000, 4010),
  ]))
  for side in [1.0, -1.0] {
    box = boxes_in(tab)[1]
    (x, y) = middle_of(box)
    click_at(tab, x, y)
    drag_right(tab, x + side * (box.width / 2.0 + 3.0), box.y + box.height * depth, side * 30.0)
  }

  expect saved_visits(tab)[..3]
    == [(0, 100, 200 - gap), (0, 200 - gap, 212 + gap), (0, 212 + gap, 300)]
}

test "where thin boxes overlap, the middle of each takes that visit, and gives it the keys" {
  tab = open_crowd([
    Crowded { is_needed: true, gap: 0, length: 0 },
    Crowded { is_needed: true, gap: 3, length: 0 },
  ])
  is_finger = each(false, true)
  for n in [2, 1] {
    (x, y) = middle_of(boxes_in(tab)[n])
    if is_finger {
      tab.finger_down(lanes, x, y)
      tab.finger_up()
    } else {
      click_at(tab, x, y)
    }

    expect selected(tab) == n and tab.is_focused("Visit {n + 1}")
  }
}

test "a thin box lights up under the pointer, though the next one lies across it" {
  tab = open_with(mixed_farm, plan_of([(200, 201), (201, 300), (4000, 4010)]))
  boxes = boxes_in(tab)
  (x, y) = middle_of(boxes[0])
  expect is_in(boxes[1], x, y)
  tab.point_at(lanes, x, y)
  expect tab.attribute(css(".visit:hover"), "aria-label") == "Visit 1"
}

test "a finger that just misses a box takes the visit that the browser sends it to" {
  tab = open_with(mixed_farm, plan_of([(100, 140)]))
  box = boxes_in(tab)[0]
  (x, y) = (middle_of(box).0, box.y + box.height + 1.0)
  tab.finger_down(lanes, x, y)
  tab.finger_move(lanes, x + box.width, y)
  tab.finger_up()
  expect saved_visits(tab) == [(0, 140, 180)]
}

test "a stop's tooltip doesn't keep a press from the visit under it" {
  var plan = Plan()
  expect plan.book(Visit { id: 1, combine: 1, start: 70, end: 80 })
  tab = open_with(mixed_farm, plan)

  // A scroll would hide the tooltip.
  tab.resize(1440, 1000)
  box = boxes_in(tab)[0]
  x = middle_of(box).0
  tab.point_at(lanes, x, box.y - 10.0)
  wait(1s)
  expect tab.bounding_box(css(".tip")).overlaps(tab.bounding_box("Visit 1"))
  click_at(tab, x, box.y + 10.0)
  expect selected(tab) == 0
}
