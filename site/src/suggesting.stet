// Asks the planner for visits, off the page's own thread.
import worker
import widgets/toasts
import ./desk
import ./farm { Farm }
import ./plan { Plan }
import ./planner
import ./project { Project }

// Replaces the project with a farm, the visits in `kept`, and suggested visits after those.
pub action replan(farm: Farm, kept: Plan) {
  restart if running

  before = desk.project
  found = await worker.run(() => planner.suggest(farm, kept))
  plan = found else planner.suggest(farm, kept)
  if desk.project != before {
    toasts.show("The plan changed meanwhile, so the suggestion was dropped.", kind: :warning)
    return
  }

  if (farm, plan) == (before.farm, before.plan) {
    toasts.show("These are already the suggested visits.")
  }

  desk.commit(Project { farm, plan })
}
