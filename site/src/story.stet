// Tells the manager what came of a visit, and why.
import ./outcome { Outcome }
import ./plan { Visit }
import ./preview { Preview }
import ./track { what_at }
import ./words

pub fn story_of(outcome: Outcome, preview: Preview, visit: Visit) -> Text {
  takes = "Takes {words.bushels(outcome.grain)}"
  story: Text = match (outcome.manner, preview.rule) {
    (:on_the_move, _) => "{takes} on the move."
    (:stopped, _) => {
      stop = words.duration(outcome.stopped_ticks)
      "{takes}. The spout faces standing corn, so the combine stops for {stop}."
    }
    (:after_cutting, _) => "{takes} from a combine that's done cutting."
    (:missed, :by_clock) => "No grain moves: {holdup(preview, visit)}."
    (:missed, :in_order) => "No grain moves: the 24 hours run out first."
    (:unneeded, :by_clock) => "The combine is done and empty by then."
    (:unneeded, :in_order) => "The combine is done and empty when its turn comes."
  }

  if outcome.late_ticks <= 0 { return story }
  "{story} It starts {words.duration(outcome.late_ticks)} late: {holdup(preview, visit)}."
}

// Why no grain moves in the first tick that a visit is booked for.
fn holdup(preview: Preview, visit: Visit) -> Str {
  if preview.rule == :in_order
      and what_at(preview.jobs, visit.start) is some(:visit(id, _))
      and id != visit.id {
    return "he was still on an earlier visit"
  }

  cart = what_at(preview.cart.spans, visit.start)
  if cart == :no_truck { return "the cart is waiting for a truck" }
  if cart == :to_trucks or cart == :filling_truck { return "the cart has gone to the trucks" }
  combine = preview.combines[visit.combine]
  if what_at(combine.spans, visit.start) == :turning { return "the combine is turning" }
  if visit.start == 0 { return "nothing has been cut yet" }
  if combine.is_empty_at(visit.start) {
    "the tank is empty"
  } else {
    "the cart can't get there in time"
  }
}
