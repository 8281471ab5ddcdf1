// What came of a visit in the preview. story.stet puts it into words.
import ./plan { Plan, Visit }
import ./preview { Errand, Preview }

pub table Manner | label: Str {
  on_the_move    | "Unloads on the move"
  stopped        | "Stops to unload"
  after_cutting  | "Combine is done"
  missed         | "Missed visit"
  unneeded       | "Visit not needed"
}

pub fn manner_of(errands: [Errand]) -> Manner {
  if errands.is_empty() { return :missed }
  if errands.any(errand => errand.stopped_ticks > 0) { return :stopped }
  if errands.any(errand => errand.moving_ticks > 0) { :on_the_move } else { :after_cutting }
}

// The time from tick `start` until just before `end`.
pub data Stretch { start: Int, end: Int }

pub data Outcome {
  manner: Manner,
  grain: Int = 0,
  // How long the combine stops to unload.
  stopped_ticks: Int = 0,
  // How long after its booked start the first grain moves, under either rule.
  late_ticks: Int = 0,
  // From a late visit's first grain until the driver pulls away, if he keeps the order.
  late_run: Stretch? = none,
}

pub fn Outcome.new(preview: Preview, visit: Visit) -> Outcome {
  errands = preview.errands.filter(errand => errand.job == :visit(visit.id, visit.combine))
  first = errands.first() else return Outcome { manner: manner_without_grain(preview, visit) }
  runs_late = first.start > visit.start and preview.rule == :in_order
  Outcome {
    manner: manner_of(errands),
    grain: errands.sum(errand => errand.grain),
    stopped_ticks: errands.sum(errand => errand.stopped_ticks),
    late_ticks: first.start - visit.start,
    late_run: if runs_late { run_of(preview, first) } else { none },
  }
}

// By the clock, the combine has to be done and empty at the booked start. Keeping the order, he
// gives up no visit to one that isn't, unless the 24 hours run out.
fn manner_without_grain(preview: Preview, visit: Visit) -> Manner {
  emptied_at = preview.emptied_at[visit.combine] else return :missed
  if preview.rule == :in_order or emptied_at <= visit.start { :unneeded } else { :missed }
}

fn run_of(preview: Preview, first: Errand) -> Stretch {
  job = preview.jobs.last_where(span => span.what == first.job) else panic("an errand has its job")
  Stretch { start: first.start, end: job.end }
}

pub fn Outcome.takes_grain(self) -> Bool { @manner is not :missed | :unneeded }

pub fn count_without_grain(preview: Preview, plan: Plan) -> Int {
  plan.visits.count(visit => not Outcome(preview, visit).takes_grain())
}
