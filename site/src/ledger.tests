import test_tabs { css, open_tab }
import ./pages { open_smooth_day, open_with, summary }
import ./samples { mixed_farm, plain_farm, plan_of }

with test_tabs

test "the ledger accounts for every bushel" {
  // The visit empties the tank at tick 25, when the cart has what 24 ticks cut. Then the tank
  // fills.
  tab = open_with(plain_farm, plan_of([(18, 30), (400, 420)]))
  expect tab.texts(css(".ledger .name")) == ["Combine 1", "Cart", "Truck 1", "Delivered"]
  expect tab.texts(css(".ledger .held")) == ["275", "132", "0", "0"]
  expect tab.texts(css(".ledger .doing"))[..3]
    == ["Stopped, tank full", "Following a combine", "Parked"]
  expect tab.texts(css(".ledger dd")) == ["407", "583"]
  gauges = tab.bounding_boxes(css(".gauge span"))
  expect (gauges[1].width / gauges[0].width * 600.0).round() == 132.0
}

test "each combine's gauge is of its own tank" {
  // The cart is waiting for a late visit, so all four are full.
  tab = open_with(mixed_farm, plan_of([(400, 420)]))
  expect tab.texts(css(".ledger .held"))[..4] == ["220", "308", "176", "264"]
  for number in 1..=4 {
    style = tab.attribute(css(".ledger li:nth-of-type({number}) .gauge span"), "style")
    expect style?.contains(" 100%") == true
  }
}

test "each truck says what it's doing itself" {
  expect open_tab("/").texts(css(".ledger .doing"))[3..5] == ["To the elevator", "Parked"]
}

test "the summary gives the finish, the wait for a truck and the last delivery" {
  // Six passes and five turns take 200 ticks. The cart tops up the truck in tick 226, waits 120 for
  // it to come back and fills it in 10, and that load arrives 60 later.
  expect summary(open_smooth_day()) == ["9:16 am", "0 min", "10 min", "9:34 am"]
}

test "the summary adds up the stops of all the combines" {
  tab = open_tab("/")
  expect tab.texts(css(".combine-name small")) == ["Stops 5 min 35 s", "Stops 10 min 55 s"]
  expect summary(tab)[1] == "16 min 30 s"
}

test "at the end, the whole crop has been delivered" {
  tab = open_smooth_day()
  tab.press_in("Time", "end")
  expect tab.texts(css(".ledger .held")) == ["0", "0", "0", "990"]
  expect tab.texts(css(".ledger dd")) == ["990", "0"]
}
