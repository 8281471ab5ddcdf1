// Weighs a suggestion against the visits that it would replace, since the search may not beat them.
import ./farm { Farm }
import ./plan { Plan }
import ./planner
import ./preview { Preview }
import ./ranking { HarvestRank, harvest_rank, is_sooner }
import ./words

pub data Candidate { plan: Plan, preview: Preview }

fn Candidate.new(farm: Farm, plan: Plan) -> Candidate {
  Candidate { plan, preview: Preview(farm, plan) }
}

fn Candidate.rank(self) -> HarvestRank { harvest_rank(@preview.cut_at, @preview.delivered_at) }

pub data Choice { best: Candidate, suggested: Candidate }

// Chooses among the manager's own visits, `kept` with suggested visits after it, and `kept` alone.
pub fn Choice.new(farm: Farm, own: Plan, kept: Plan) -> Choice {
  // It's the best of the three, and a tie goes to the one that's named first.
  spec suggestion = planner.suggest(farm, kept)
  claim result.best.plan
    == if not beats(farm, suggestion, own) and not beats(farm, kept, own) {
      own
    } else if not beats(farm, kept, suggestion) {
      suggestion
    } else {
      kept
    }

  // Asking never gets the field cut later than it was, or than with no suggested visits.
  claim not is_sooner(Preview(farm, own).cut_at, Preview(farm, result.best.plan).cut_at)
  claim not is_sooner(Preview(farm, kept).cut_at, Preview(farm, result.best.plan).cut_at)

  suggested = Candidate(farm, planner.suggest(farm, kept))
  var best = Candidate(farm, own)
  if suggested.rank() < best.rank() { best = suggested }
  alone = Candidate(farm, kept)
  if alone.rank() < best.rank() { best = alone }
  Choice { best, suggested }
}

spec fn beats(farm: Farm, plan: Plan, other: Plan) -> Bool {
  (a, b) = (Preview(farm, plan), Preview(farm, other))
  is_sooner(a.cut_at, b.cut_at)
    or (a.cut_at == b.cut_at and is_sooner(a.delivered_at, b.delivered_at))
}

// What the manager is told, unless his visits have just given way to the suggestion.
pub fn Choice.remark(self, own: Plan) -> Text? {
  if @suggested.plan == own and @best.plan == own {
    return "These are already the suggested visits."
  }

  if @suggested.plan == @best.plan { return none }
  winner = if @best.plan.visits.is_empty() {
    "having no visits, so there are none"
  } else if @best.plan == own {
    "your visits, so they stay"
  } else {
    "ending with the visits you kept, so the later ones are gone"
  }

  "Found nothing better than {winner}. The suggestion {@shortfall()}."
}

// How a suggestion that has lost falls short of the best.
fn Choice.shortfall(self) -> Text {
  cut_at = @suggested.preview.cut_at else return "wouldn't get the field cut within 24 hours"
  if @best.preview.cut_at is some(best) and best < cut_at {
    return "would get the field cut {words.duration(cut_at - best)} later"
  }

  delivered_at =
    @suggested.preview.delivered_at else return "wouldn't deliver the last load within 24 hours"
  if @best.preview.delivered_at is some(best) and best < delivered_at {
    return "would deliver the last load {words.duration(delivered_at - best)} later"
  }

  "would finish no sooner"
}
