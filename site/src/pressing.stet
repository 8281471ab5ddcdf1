// Settles which visit a press takes, and by which part. Nothing else has a say in that.
import page
import ./aim { box_at }
import ./desk
import ./editing { Grip }

pub type Part = box | start_handle | end_handle

data Target { id: Int, part: Part }

// What the browser sent the press to. It's kept only while the event bubbles up to the lanes.
var sent_to: Target? = none

pub fn note_target(id: Int, part: Part) { @sent_to = Target { id, part } }

// A press inside a box goes by its point alone, since boxes overlap, and the browser moves a
// finger's press to whatever nearby it thinks was meant. Outside them the browser's target counts,
// which is a handle, or a box that a finger has just missed.
pub fn visit_taken(press: PointerEvent) -> (Int, Grip)? {
  browser_target = @sent_to.take()
  Target { id, part } = try (box_under(press) else browser_target)
  (id, grip_of(part, press.shift))
}

fn box_under(press: PointerEvent) -> Target? {
  visits = desk.plan.visits
  boxes = visits.map(visit => page.rect("#visit-{visit.id}") else panic("every visit is drawn"))
  Target { id: visits[try box_at(boxes, press.client_x, press.client_y)].id, part: :box }
}

table grip_of(part: Part, has_shift: Bool) -> Grip {
  :box          | false => :middle
  :box          | true  => :onward
  :start_handle | _     => :start
  :end_handle   | _     => :end
}

// On a Mac, a press with Ctrl opens a menu, and is never heard to end.
pub fn can_drag(press: PointerEvent) -> Bool { press.button == 0 and not press.ctrl }

// Once a press is settled, the browser goes on to focus its own target, which would select that
// visit. So if the press took another, this gives the focus to that one.
pub fn focus_visit_taken(press: PointerEvent, target_id: Int) {
  taken = editing.selected else return
  if taken.id == target_id or not can_drag(press) { return }
  press.prevent_default()
  Window.focus("visit-{taken.id}")
}
