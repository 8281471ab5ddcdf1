// Asks the planner for visits, off the page's own thread.
import widgets/dialog
import widgets/toasts
import ./background
import ./choice { Choice }
import ./desk
import ./farm { Farm }
import ./plan { Plan }
import ./planner
import ./project { Project }

// Suggests visits to follow those in `kept`, and takes them only if nothing else is better.
pub action replan(kept: Plan) {
  restart if running

  before = desk.project
  (plan, remark) = await background.run(() => best_with_remark(before, kept))
  if desk.project != before {
    toasts.show("The plan changed meanwhile, so the suggestion was dropped.", kind: :warning)
    return
  }

  if remark is some(text) { toasts.show(text, duration: 10s) }
  desk.commit(Project { farm: before.farm, plan })
}

// A whole Choice has two previews, which needn't be copied back from the worker.
fn best_with_remark(project: Project, kept: Plan) -> (Plan, Text?) {
  choice = Choice(project.farm, project.plan, kept)
  (choice.best.plan, choice.remark(project.plan))
}

pub action offer_example(farm: Farm) {
  restart if running

  before = desk.project
  name = before.farm.field_name
  has_agreed = await dialog.confirm(
    "Replace {if name.is_empty() { "your unnamed field" } else { name }} with the {farm.field_name} example?",
    detail: "Only one project is saved. Undo can bring yours back, but not after a reload.",
    accept: "Replace",
    is_destructive: true,
  )
  if has_agreed { open_example(farm, before) }
}

// Puts an example's farm and suggested visits in place of the project that the manager gave up.
action open_example(farm: Farm, given_up: Project) {
  restart if running

  plan = await background.run(() => planner.suggest(farm, Plan()))
  if desk.project != given_up {
    toasts.show("The plan changed meanwhile, so the example wasn't opened.", kind: :warning)
    return
  }

  desk.replace_project(Project { farm, plan })
}

pub live is_busy = replan.running or open_example.running
