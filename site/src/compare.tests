import test_tabs { BrowserTab, css, open_tab, wait }
import ./farm
import ./pages {
  click_and_wait, enter, open_example, open_smooth_day, open_with, saved_project, summary,
}
import ./plan { Plan }
import ./project { example }
import ./samples { plain_farm, plan_of, roomy_farm }

with test_tabs

fn compare_without_replanning(tab: BrowserTab) {
  tab.click("Compare")
  click_and_wait(tab, "Replan the visits for each, where that beats mine")
}

// A card's figures, in the order that the timeline's summary has them.
fn figures(tab: BrowserTab, card: Str) -> List<Text> {
  tab.texts(css(`[aria-label="` + card + `"] :is(.finish b, dd)`))[..4]
}

test "a card promises just what the timeline shows once it's chosen" {
  set_time_limit(120s)

  (card, button) = each(("An extra truck", "Add the truck"), ("Another parking spot", "Park there"))
  tab = open_with(plain_farm, Plan())
  before = summary(tab)
  click_and_wait(tab, "Compare")
  promised = figures(tab, card)
  tab.click(button)
  expect summary(tab) == promised and promised != before
  expect saved_project(tab).farm.trucks == if button == "Add the truck" { 2 } else { 1 }
  tab.click("Undo")
  expect summary(tab) == before
}

test "the example's best gate is offered first, and another can be picked" {
  set_time_limit(120s)

  // The field is cut at tick 658 as it is, 585 with a third truck, and 629 and 637 at these gates.
  tab = open_tab("/")
  click_and_wait(tab, "Compare")
  expect tab.texts(css(".verdict"))
    == ["An extra truck beats parking at the west gate by 3 min 40 s."]
  expect tab.texts(css(".option .badge")) == ["6 min 5 s sooner", "2 min 25 s sooner"]
  expect tab.count(css(".option .badge.success")) == 2
  tab.type("Parking spot", "Northwest gate, 9:53 am")
  expect tab.texts(css(".verdict"))
    == ["An extra truck beats parking at the northwest gate by 4 min 20 s."]
  tab.click("Park there")
  expect saved_project(tab).farm.gate == :northwest
}

test "without replanning, every card has the manager's own visits" {
  tab = open_smooth_day()
  own = summary(tab)
  compare_without_replanning(tab)
  expect figures(tab, "No change") == own
  expect tab.texts(css(".option dd:last-child")) == ["As they are", "As they are", "As they are"]
}

test "its bar counts the ways that it has tried, and starts again if another tab changes the farm" {
  (tab, other) = (open_with(plain_farm, Plan()), open_tab("/"))
  click_and_wait(tab, "Compare")
  expect tab.count(css(".working")) == 0
  enter(other, "Yield", "220")
  expect tab.texts(css(".working")) == ["Harvesting the field 6 ways…"]
  expect tab.attribute(css("progress"), "max") == "6" and tab.count(css(".option")) == 0
  wait(25ms)
  expect tab.attribute(css("progress"), "value") == "2"
}

test "with six trucks, only the parking is compared" {
  tab = open_with(farm.Farm { ..plain_farm, trucks: 6 }, Plan())
  click_and_wait(tab, "Compare")
  expect tab.texts(css(".option h3")) == ["No change", "Another parking spot"]
}

test "where nothing finishes within the day, the verdict doesn't say that a truck is no help" {
  set_time_limit(120s)

  // A second truck would all but halve this harvest, which would still take days.
  tab = open_with(farm.Farm { ..plain_farm, rows: 1056, row_feet: 2640, round_trip: 180 }, Plan())
  click_and_wait(tab, "Compare")
  expect tab.texts(css(".option .finish b")) == ["Not in 24 h", "Not in 24 h", "Not in 24 h"]
  expect tab.texts(css(".verdict")) == ["Neither change gets the field cut within 24 hours."]
}

test "a card's bar is red where its combine stops" {
  tab = open_with(plain_farm, plan_of([(70, 90)]))
  compare_without_replanning(tab)
  first_stop = css(`[aria-label="No change"] .cutting + .stop`)
  expect tab.attribute(first_stop, "x") == "54" and tab.attribute(first_stop, "width") == "16"
}

test "a card has no visits, where that beats both the manager's and the suggestion" {
  tab = open_with(roomy_farm, plan_of([(80, 100)]))
  click_and_wait(tab, "Compare")
  expect figures(tab, "No change")[..2] == ["9:20 am", "0 min"]
  expect tab.texts(css(".option dd:last-child"))[0] == "None"
  tab.click("Use these visits")
  expect saved_project(tab).plan == Plan()
}

test "the cards go by the driver's rule, and taking one keeps it" {
  // By the clock, this field isn't cut until 10:03.
  tab = open_with(farm.Farm { yield: 220, when_late: :in_order }, example().plan)
  compare_without_replanning(tab)
  expect figures(tab, "No change")[..2] == ["9:57 am", "20 min 35 s"]
  tab.click("Add the truck")
  expect saved_project(tab).farm == farm.Farm { yield: 220, when_late: :in_order, trucks: 3 }
}

test "where only the extra truck gets the field cut within the day, it wins by no margin" {
  set_time_limit(120s)

  tab = open_example("Home quarter")
  tab.click("Trucks")
  enter(tab, "How many", "1")
  enter(tab, "Round trip", "45")
  compare_without_replanning(tab)
  expect tab.texts(css(".option .finish b")) == ["Not in 24 h", "9:29 pm", "Not in 24 h"]
  expect tab.count(css(".option option"), showing: "Not in 24 h") == 4
  expect tab.texts(css(".option .finish"))[1] == "Field cut 9:29 pm"
  expect tab.texts(css(".verdict")) == ["An extra truck beats parking at the northwest gate."]
}
