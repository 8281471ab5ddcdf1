// Asks the planner for visits, off the page's own thread.
import worker
import widgets/toasts
import ./desk
import ./farm { Farm }
import ./plan { Plan }
import ./planner
import ./project { Project }

pub fn suggestion(farm: Farm, kept: Plan) -> Plan {
  await worker.run(() => planner.suggest(farm, kept)) else planner.suggest(farm, kept)
}

// Replaces all the visits that come after those in `kept`.
pub action replan(kept: Plan) {
  skip if running

  before = desk.project
  plan = await suggestion(before.farm, kept)
  if desk.project != before {
    toasts.show("The plan changed meanwhile, so the suggestion was dropped.", kind: :warning)
    return
  }

  if plan == before.plan { toasts.show("These are already the suggested visits.") }
  desk.commit(Project { ..before, plan, is_stale: before.is_stale and not kept.visits.is_empty() })
}
