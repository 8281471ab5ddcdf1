// Ways for the page tests to open the page on a project whose numbers are known.
import json
import test_tabs { BrowserTab, css, open_tab, wait }
import ./farm { CombineSetup, Farm }
import ./plan { Plan }
import ./project { Project }
import ./samples { plain_farm, plan_of }

pub fn open_with(farm: Farm, plan: Plan) -> BrowserTab {
  tab = open_tab("/")
  tab.store(:local, "project", json.encode(Project { farm, plan }))
  tab.reload()
  tab
}

// For a button that starts work in the background, which a second is enough for.
pub fn click_and_wait(tab: BrowserTab, target: Str) {
  tab.click(target)
  wait(1s)
}

pub fn enter(tab: BrowserTab, field: Str, text: Str) {
  tab.type(field, text)
  tab.press("enter")
}

pub fn choose_rule(tab: BrowserTab, label: Str) {
  tab.click(css("[role=tab]", text: "Cart"))
  tab.type("When he's late", label)
}

pub fn pick_example(tab: BrowserTab, name: Str) {
  tab.click("Examples")
  click_and_wait(tab, css("[role=menuitem]", showing: name))
}

// The named Example as it first opens, in a window 1,440 by 900.
pub fn open_example(name: Str) -> BrowserTab {
  tab = open_tab("/")
  tab.resize(1440, 900)
  pick_example(tab, name)
  click_and_wait(tab, "Replace")
  tab
}

pub fn clock(tab: BrowserTab) -> Text { tab.texts(css(".clock")).join("") }

// When the field is cut, how long the combines stop, how long the cart waits, and the last
// delivery.
pub fn summary(tab: BrowserTab) -> List<Text> { tab.texts(css(".summary dd")) }

pub fn order_text(tab: BrowserTab, part: Str) -> List<Text> {
  click_and_wait(tab, "Driver's order")
  texts = tab.texts(css(part))
  tab.click("Close")
  texts
}

// With these visits, the plain farm's combine never stops if its tank holds 400 bushels. The cart
// goes to the truck after the second.
pub fn open_smooth_day() -> BrowserTab {
  var plan = plan_of([(18, 30), (80, 98), (140, 166), (210, 230)])
  plan.set_then_to_trucks(2, true)
  open_with(
    Farm { ..plain_farm, combines: [CombineSetup { tank: 400, pattern: :back_and_forth }] },
    plan,
  )
}

// The combine, start and end of each visit that's been saved.
pub fn saved_visits(tab: BrowserTab) -> List<(Int, Int, Int)> {
  saved_project(tab).plan.visits.map(visit => (Int(visit.combine), visit.start, visit.end))
}

pub fn saved_project(tab: BrowserTab) -> Project {
  json.try_decode<Project>(tab.stored(:local, "project") else "") else panic("nothing is saved")
}
