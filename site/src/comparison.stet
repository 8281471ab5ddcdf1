// What an extra truck or another parking spot would do for a project.
import ./choice { Choice }
import ./farm { Farm, Gate, most_trucks }
import ./plan { Plan }
import ./preview { Preview }
import ./project { Project }
import ./ranking { HarvestRank, harvest_rank, rank }
import ./track { Span }
import ./words

pub type Change = nothing | extra_truck | park(Gate)

pub fn changes_for(farm: Farm) -> List<Change> {
  var changes: List<Change> = [:nothing]
  if farm.trucks < most_trucks { changes.push(:extra_truck) }
  changes + Gate.all.filter(gate => gate != farm.gate).map(gate => Change.park(gate))
}

fn Change.applied_to(self, farm: Farm) -> Farm {
  match self {
    :nothing => farm
    :extra_truck => Farm { ..farm, trucks: farm.trucks + 1 }
    :park(gate) => Farm { ..farm, gate }
  }
}

// The project with a change made, and how its harvest goes.
pub data Trial {
  change: Change,
  project: Project,
  cut_at: Int?,
  delivered_at: Int?,
  stopped_ticks: Int,
  truck_wait_ticks: Int,
  // For each combine until it's done, whether it was stopped.
  stops: List<List<Span<Bool>>>,
}

// With `replans`, it has the visits that Suggest visits would leave.
pub fn Trial.new(project: Project, change: Change, replans: Bool) -> Trial {
  farm = change.applied_to(project.farm)
  own = project.with_farm(farm)
  if not replans { return trial_of(change, own, Preview(farm, own.plan)) }
  best = Choice(farm, own.plan, Plan()).best
  trial_of(change, Project { farm, plan: best.plan }, best.preview)
}

fn trial_of(change: Change, project: Project, preview: Preview) -> Trial {
  Trial {
    change,
    project,
    cut_at: preview.cut_at,
    delivered_at: preview.delivered_at,
    stopped_ticks: preview.stopped_ticks(),
    truck_wait_ticks: preview.truck_wait_ticks(),
    stops: preview.combines.map(
      track => track.spans
        .filter(span => span.what != :done)
        .map(span => Span { what: span.what.is_stop, start: span.start, end: span.end })
    ),
  }
}

pub fn Trial.rank(self) -> HarvestRank { harvest_rank(@cut_at, @delivered_at) }

pub fn Trial.is_cut_sooner_than(self, other: Trial) -> Bool { rank(@cut_at) < rank(other.cut_at) }

// How a trial's finish differs from another's, such as "2 min sooner".
pub fn difference(cut_at: Int?, before: Int?) -> Text {
  (some(now), some(then)) = (cut_at, before) else return ""
  if now == then { return "No sooner" }
  "{words.duration((now - then).abs())} {if now < then { "sooner" } else { "later" }}"
}

// Says which cuts the field soonest, from the ticks at which each does.
pub fn verdict(as_it_is: Int?, with_truck: Int?, at_gate: Int?, gate: Gate) -> Text {
  (before, truck, parked) = (rank(as_it_is), rank(with_truck), rank(at_gate))
  place = "the {gate.label.lower_ascii()}"
  if as_it_is is none and with_truck is none and at_gate is none {
    return "Neither change gets the field cut within 24 hours."
  }

  if min(truck, parked) >= before { return "Neither change gets the field cut any sooner." }
  if truck == parked { return "Parking at {place} does as much as an extra truck." }
  margin = if (with_truck, at_gate) is (some(one), some(other)) {
    " by {words.duration((one - other).abs())}"
  } else {
    ""
  }

  if truck < parked {
    "An extra truck beats parking at {place}{margin}."
  } else {
    "Parking at {place} beats an extra truck{margin}."
  }
}
