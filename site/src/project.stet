// All that's saved: a farm, and a plan for it.
import json { Json }
import ./farm { Farm }
import ./plan { Plan }
import ./planner

// It's stale if the farm has changed since the visits were last suggested.
pub data Project { farm: Farm, plan: Plan, is_stale: Bool = false } where is_plan_for(farm, plan)

pub Project is Json

fn is_plan_for(farm: Farm, plan: Plan) -> Bool {
  plan.visits.all(visit => visit.combine < farm.combines.size)
    and Set.of(plan.visits.map(visit => visit.id)).size == plan.visits.size
}

pub const example = Project { farm: Farm {}, plan: planner.suggest(Farm {}, Plan()) }
