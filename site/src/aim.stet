// Which of the boxes on the screen a press is for.
import page { Rect }

// Where boxes overlap it's the one whose middle is nearest, so that none is out of reach.
pub fn box_at(boxes: [Rect], x: F64, y: F64) -> Size? {
  // A press inside a box always takes one, and never one that it's outside.
  claim (result is none) == every box in boxes { not is_inside(box, x, y) }
  claim if result is some(n) { n < boxes.size and is_inside(boxes[n], x, y) }

  var nearest: Size? = none
  for n, box in boxes {
    if not is_inside(box, x, y) { continue }
    if nearest is some(other) and from_middle(boxes[other], x) <= from_middle(box, x) { continue }
    nearest = n
  }

  nearest
}

fn is_inside(box: Rect, x: F64, y: F64) -> Bool {
  box.x <= x <= box.x + box.width and box.y <= y <= box.y + box.height
}

fn from_middle(box: Rect, x: F64) -> F64 { (box.x + box.width / 2.0 - x).abs() }
