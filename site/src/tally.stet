// Where the grain is, in whole bushels that add up.
import ./harvest { Harvest }
import ./units { grain_per_bushel }

pub data Tally { tanks: List<Int>, cart: Int, trucks: List<Int>, delivered: Int }

pub fn Tally.new(harvest: Harvest) -> Tally {
  loads = harvest.trucks.map(truck => truck.load)
  tanks = harvest.combines.map(combine => combine.tank)
  rounded = round_together([harvest.delivered, harvest.cart.load] + loads + tanks)
  Tally {
    delivered: rounded[0],
    cart: rounded[1],
    trucks: rounded[2..2 + loads.size],
    tanks: rounded[2 + loads.size..],
  }
}

pub fn Tally.harvested(self) -> Int { @tanks.sum() + @cart + @trucks.sum() + @delivered }

// Rounds amounts of grain to bushels. If each were rounded by itself, they might miss their total.
pub fn round_together(amounts: [Int]) -> List<Int> {
  claim result.size == amounts.size and result.sum() == nearest_bushel(amounts.sum())
  claim every n, amount in amounts {
    (result[n] * grain_per_bushel - amount).abs() < grain_per_bushel
  }

  var rounded = List<Int>(), total = 0
  for at, amount in amounts {
    invariant total == amounts[..at].sum() and rounded.sum() == nearest_bushel(total)

    rounded.push(units.bushels(total + amount) - units.bushels(total))
    total += amount
  }

  rounded
}

spec fn nearest_bushel(grain: Int) -> Int {
  (2 * grain + grain_per_bushel).floor_div(2 * grain_per_bushel)
}

expect round_together(List.filled(5, grain_per_bushel * 2 / 5)) == [0, 1, 0, 1, 0]
