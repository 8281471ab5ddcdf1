// What came of a visit in the preview, and why.
import ./plan { Visit }
import ./preview { Errand, Preview }
import ./track { Span }
import ./words

pub table Manner | label: Str {
  on_the_move    | "Unloads on the move"
  stopped        | "Stops to unload"
  after_cutting  | "Combine is done"
  missed         | "Missed visit"
  unneeded       | "Visit not needed"
}

pub fn manner_of(errands: [Errand]) -> Manner {
  if errands.is_empty() { return :missed }
  if errands.any(errand => errand.stopped_ticks > 0) { return :stopped }
  if errands.any(errand => errand.moving_ticks > 0) { :on_the_move } else { :after_cutting }
}

pub data Outcome {
  manner: Manner,
  grain: Int,
  story: Text,
  // When a late visit's first grain moves, and when the driver pulls away, if he keeps the order.
  late_run: (Int, Int)? = none,
}

pub fn Outcome.new(preview: Preview, visit: Visit) -> Outcome {
  errands = preview.errands.filter(errand => errand.job == :visit(visit.id, visit.combine))
  grain = errands.sum(errand => errand.grain)
  first = errands.first() else return without_grain(preview, visit)
  manner = manner_of(errands)
  var story = "Takes {words.bushels(grain)}" + match manner {
    :on_the_move => " on the move."
    :stopped => {
      stop = words.duration(errands.sum(errand => errand.stopped_ticks))
      ". The spout faces standing corn, so the combine stops for {stop}."
    }
    else => " from a combine that's done cutting."
  }

  if first.start <= visit.start { return Outcome { manner, grain, story } }
  story += " It starts {words.duration(first.start - visit.start)} late: {holdup(preview, visit)}."
  if preview.rule == :by_clock { return Outcome { manner, grain, story } }
  job = preview.jobs.last_where(span => span.what == first.job) else panic("an errand has its job")
  Outcome { manner, grain, story, late_run: (first.start, job.end) }
}

fn without_grain(preview: Preview, visit: Visit) -> Outcome {
  emptied_at = preview.emptied_at[visit.combine]
  (manner, story): (Manner, Text) = match preview.rule {
    :by_clock if emptied_at is some(tick) and tick <= visit.start =>
      (:unneeded, "The combine is done and empty by then.")
    :by_clock => (:missed, "No grain moves: {holdup(preview, visit)}.")
    :in_order if emptied_at is not none =>
      (:unneeded, "The combine is done and empty when its turn comes.")
    :in_order => (:missed, "No grain moves: the 24 hours run out first.")
  }

  Outcome { manner, grain: 0, story }
}

// Why no grain moves in the first tick that a visit is booked for.
fn holdup(preview: Preview, visit: Visit) -> Str {
  if preview.rule == :in_order
      and at(preview.jobs, visit.start) is some(:visit(id, _))
      and id != visit.id {
    return "he was still on an earlier visit"
  }

  cart = at(preview.cart.spans, visit.start)
  if cart == :no_truck { return "the cart is waiting for a truck" }
  if cart == :to_trucks or cart == :filling_truck { return "the cart has gone to the trucks" }
  combine = preview.combines[visit.combine]
  if at(combine.spans, visit.start) == :turning { return "the combine is turning" }
  if visit.start == 0 { return "nothing has been cut yet" }
  if combine.is_empty_at(visit.start) {
    "the tank is empty"
  } else {
    "the cart can't get there in time"
  }
}

pub fn at<T: Copy + Owned>(spans: [Span<T>], tick: Int) -> T? {
  spans.first_where(span => tick < span.end)?.what
}
