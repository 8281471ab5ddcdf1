import ./planner
import ./project { example }
import ./samples { RandomVisit, small_project, soonest_of }
import ./units { last_tick }

test "the verdict names the winner, and its margin" {
  expect verdict(600, 560, 584, :west) == "An extra truck beats parking at the west gate by 2 min."
  expect verdict(600, 610, 598, :west) == "Parking at the west gate beats an extra truck by 1 min."
  expect verdict(600, 590, 590, :west) == "Parking at the west gate does as much as an extra truck."
  expect verdict(600, 600, 610, :west) == "Neither change gets the field cut any sooner."
  expect verdict(none, 9000, none, :west) == "An extra truck beats parking at the west gate."
}

test "a verdict is true however long the harvests that ran past the day would have taken" {
  // The preview sees only the first two of these.
  finishes = [500, last_tick, last_tick + 100, last_tick + 200]
  (before, truck, parked) = (finishes[each(0..4)], finishes[each(0..4)], finishes[each(0..4)])
  seen = [before, truck, parked].map(tick => if tick <= last_tick { some(tick) } else { none })
  text = verdict(seen[0], seen[1], seen[2], :west)
  expect match text {
    "Neither change gets the field cut any sooner." => min(truck, parked) >= before
    "Neither change gets the field cut within 24 hours." => min(truck, parked) > last_tick
    "Parking at the west gate does as much as an extra truck." => truck == parked < before
    _ if text.starts_with("An extra truck beats") => truck < min(parked, before)
    else => text.starts_with("Parking at the west gate beats") and parked < min(truck, before)
  }
}

expect [difference(576, 600), difference(600, 600), difference(601, 600), difference(5, none)]
  == ["2 min sooner", "No sooner", "5 s later", ""]

test "a trial changes just one thing, and replanning never makes it worse" {
  project = example()
  change = each(Change.extra_truck, Change.park(:west))
  (own, replanned) = (Trial(project, change, false), Trial(project, change, true))
  expect own.project.plan == project.plan and replanned.rank() <= own.rank()
  expect replanned.project.farm
    == if change == :extra_truck { Farm { trucks: 3 } } else { Farm { gate: :west } }
}

test "no seventh truck is tried" {
  expect not changes_for(Farm { trucks: 6 }).has(:extra_truck) and changes_for(Farm {}).size == 6
}

test "the manager's own visits are kept where they beat the suggestion" {
  // At the southeast gate, the suggestion for the south gate does better than its own.
  farm = Farm { gate: :south }
  project = Project { farm, plan: planner.suggest(farm, Plan()) }
  trial = Trial(project, :park(:southeast), true)
  suggested = planner.suggest(trial.project.farm, Plan())
  expect Preview(trial.project.farm, suggested).cut_at == 672 and trial.cut_at == 655
  expect trial.project.plan == project.plan and not trial.project.is_stale
}

test "a trial that isn't cut or delivered within the day ranks after one that is" {
  trial = Trial(example(), :nothing, false)
  delivered = Trial { ..trial, cut_at: last_tick, delivered_at: last_tick }
  only_cut = Trial { ..delivered, delivered_at: none }
  expect trial.rank() < delivered.rank() < only_cut.rank()
  uncut = Trial { ..only_cut, cut_at: none }
  expect only_cut.rank() < uncut.rank()
  expect only_cut.is_cut_sooner_than(uncut) and not delivered.is_cut_sooner_than(only_cut)
}

test "a replanned option has the best of the manager's visits, the suggestion and no visits" (
  any_farm: Farm,
  visits: List<RandomVisit>,
  pick: u8,
) {
  set_time_limit(120s)

  (farm, plan) = small_project(any_farm, visits)
  changes = changes_for(farm)
  change = changes[Int(pick) % changes.size]
  changed = change.applied_to(farm)
  best = soonest_of(changed, [plan, planner.suggest(changed, Plan()), Plan()])
  trial = Trial(Project { farm, plan, is_stale: true }, change, true)
  expect trial == trial_of(change, Project { farm: changed, plan: best }, Preview(changed, best))
}
