import test_tabs { css }
import ./pages { open_smooth_day, open_with, summary }
import ./samples { plain_farm, plan_of }

with test_tabs

test "the ledger accounts for every bushel" {
  // The visit empties the tank at tick 25, when the cart has what 24 ticks cut. Then the tank
  // fills.
  tab = open_with(plain_farm, plan_of([(18, 30), (400, 420)]))
  expect tab.texts(css(".ledger .name")) == ["Combine 1", "Cart", "Truck 1", "Delivered"]
  expect tab.texts(css(".ledger .held")) == ["275", "132", "0", "0"]
  expect tab.texts(css(".ledger .doing"))[..3]
    == ["Stopped, tank full", "Following a combine", "Parked"]
  expect tab.texts(css(".ledger dd")) == ["407", "583"]
}

test "the summary gives the finish, and adds up the stops" {
  // Six passes and five turns take 200 ticks.
  expect summary(open_smooth_day())[..2] == ["9:16 am", "0 min"]
}
