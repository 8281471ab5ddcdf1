import ./project { example }

test "the verdict names the winner, and its margin" {
  expect verdict(600, 560, 584, :west) == "An extra truck beats parking at the west gate by 2 min."
  expect verdict(600, 610, 598, :west) == "Parking at the west gate beats an extra truck by 1 min."
  expect verdict(600, 590, 590, :west) == "Parking at the west gate does as much as an extra truck."
  expect verdict(600, 600, 610, :west) == "Neither change gets the field cut any sooner."
  expect verdict(none, 9000, none, :west) == "An extra truck beats parking at the west gate."
}

expect [difference(576, 600), difference(600, 600), difference(601, 600), difference(5, none)]
  == ["2 min sooner", "No sooner", "5 s later", ""]

test "a trial changes just one thing, and replanning never makes it worse" {
  project = example()
  change = each(Change.extra_truck, Change.park(:west))
  (own, replanned) = (Trial(project, change, false), Trial(project, change, true))
  expect own.project.plan == project.plan and replanned.rank() <= own.rank()
  expect replanned.project.farm
    == if change == :extra_truck { Farm { trucks: 3 } } else { Farm { gate: :west } }
}

test "no seventh truck is tried" {
  expect not changes_for(Farm { trucks: 6 }).has(:extra_truck) and changes_for(Farm {}).size == 6
}
