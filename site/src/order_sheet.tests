import test_tabs { BrowserTab, css, open_tab }
import ./farm { Farm }
import ./pages { open_with }
import ./samples { plain_farm, plan_of }

with test_tabs

fn row(tab: BrowserTab, step: Int) -> List<Text> {
  tab.texts(css(".order tbody td"))[(step - 1) * 7..step * 7]
}

test "the order says when, where and how much, and leaves out a missed visit" {
  var plan = plan_of([(20, 25), (70, 90), (91, 93)])
  plan.set_then_to_trucks(2, true)
  tab = open_with(plain_farm, plan)
  tab.click("Driver's order")
  expect row(tab, 1) == [
    "1",
    "9:01:40–9:02:05",
    "Combine 1",
    "Pass 1, eastbound",
    "On the move, north side",
    "+100",
    "100",
  ]

  // The second visit empties the tank in its 17th tick. By then 78 ticks have cut 429 bushels.
  expect row(tab, 2)[1..5]
    == ["9:05:50–9:07:15", "Combine 1", "Pass 3, eastbound", "On the move, north side"]
  expect row(tab, 2)[5..] == ["+329", "429"]
  expect row(tab, 3)[2..] == ["Truck 1", "Northwest gate", "Unload", "−429", "0"]
  expect row(tab, 4)[3..5] == ["Pass 5, eastbound", "When it calls. On the move, north side"]
  expect tab.is_visible("Left out, since no grain would move: 1 visit.")
}

test "beside standing corn, the order says that the combine will stop" {
  tab = open_with(plain_farm, plan_of([(70, 90)]))
  tab.click("Driver's order")
  expect row(tab, 1)[3..] == ["Pass 2, westbound", "It stops: pull in behind", "+275", "275"]
}

test "the example's order takes the whole crop to the trucks" {
  tab = open_tab("/")
  tab.click("Driver's order")
  expect not tab.overflows_horizontally(css(".order td", text: "9:03:05–9:03:50"))
  tab.set_printing(true)
  amounts = tab.texts(css(".order td:nth-child(6)"))
  expect amounts.count(it => it.starts_with("+")) == 14 and tab.count(css(".order .alert")) == 0
  expect tab.texts(css(".order td:nth-child(7)")).last() == "0"
  expect not tab.is_visible("Print") and not tab.is_visible("Play")
}

test "an order for more than a day says that it's cut short" {
  tab = open_with(Farm { ..plain_farm, rows: 1056, round_trip: 180 }, plan_of([]))
  tab.click("Driver's order")
  expect tab.is_visible("This covers only the first 24 hours, and the harvest takes longer.")
}
