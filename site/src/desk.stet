// The project that's open, its preview, and the changes that can be undone.
import storage
import extra/undo
import ./farm { Farm }
import ./plan { Plan }
import ./preview { Preview }
import ./project { Project, example }

// All that one hold of a key changes is one step to undo, which its first change records.
type Hold = released | unrecorded | recorded

var history = undo.History<Project>.new(max_steps: 200)

var hold = Hold.released

// During a drag, this is the plan as it would be if the visit were dropped now.
var trial: Plan? = none

live saved = storage.slot("project", example(), on.outside_change: forget_changes())

pub live project = @saved.value
pub live farm = @project.farm
pub live plan = @trial else @project.plan
pub live preview = Preview(@farm, @plan)

pub live is_unreadable = @saved.is_unreadable
pub live can_undo = @history.can_undo()
pub live can_redo = @history.can_redo()

// Undoing past another tab's change would erase it.
fn forget_changes() {
  @history.clear()
  end_hold()
  @trial = none
}

pub fn show_trial(plan: Plan?) { @trial = plan }

// This has to hear of a key before the key changes anything.
pub fn note_key(is_repeat: Bool) {
  if not is_repeat or @hold == :released { @hold = :unrecorded }
}

pub fn end_hold() { @hold = :released }

// Saves a change, as a step to undo.
pub fn commit(changed: Project) {
  @trial = none
  if changed == @project { return }
  if @hold != :recorded { @history.record(@project) }
  if @hold == :unrecorded { @hold = :recorded }
  @saved.set(changed)
}

// Puts another project in place of this one, which is the only one that's saved.
pub fn replace_project(other: Project) { commit(other) }

pub fn change_plan(change: fn(edit Plan)) {
  var changed = copy @project.plan
  change(edit changed)
  commit(Project { ..@project, plan: changed })
}

pub fn change_farm(change: fn(edit Farm)) {
  var changed = copy @farm
  change(edit changed)
  commit(@project.with_farm(changed))
}

pub fn step_back() {
  var restored = copy @project
  if @history.undo(edit restored) { restore(restored) }
}

pub fn step_forward() {
  var restored = copy @project
  if @history.redo(edit restored) { restore(restored) }
}

fn restore(restored: Project) {
  end_hold()
  @trial = none
  @saved.set(restored)
}
