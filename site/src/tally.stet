// Where the grain is, in whole bushels that add up.
import ./harvest { Harvest }
import ./units { grain_per_bushel }

pub data Tally { tanks: List<Int>, cart: Int, trucks: List<Int>, delivered: Int }

pub fn Tally.new(harvest: Harvest) -> Tally {
  // Each figure is its own holder's, and together they're what the cut ground gave.
  claim result.tanks.size == harvest.combines.size and result.trucks.size == harvest.trucks.size
  claim every n, combine in harvest.combines { is_near(result.tanks[n], combine.tank) }
  claim every n, truck in harvest.trucks { is_near(result.trucks[n], truck.load) }
  claim is_near(result.cart, harvest.cart.load) and is_near(result.delivered, harvest.delivered)
  claim result.total() == nearest_bushel(harvest.ground.harvested())

  loads = harvest.trucks.map(truck => truck.load)
  tanks = harvest.combines.map(combine => combine.tank)
  rounded = round_together([harvest.delivered, harvest.cart.load] + loads + tanks)
  Tally {
    delivered: rounded[0],
    cart: rounded[1],
    trucks: rounded[2..2 + loads.size],
    tanks: rounded[2 + loads.size..],
  }
}

pub fn Tally.harvested(self) -> Int {
  claim result == @total()

  @tanks.sum() + @cart + @trucks.sum() + @delivered
}

spec fn Tally.total(self) -> Int { @delivered + @cart + @trucks.sum() + @tanks.sum() }

// Rounds amounts of grain to bushels. If each were rounded by itself, they might miss their total.
pub fn round_together(amounts: [Int]) -> List<Int> {
  claim result.size == amounts.size and result.sum() == nearest_bushel(amounts.sum())
  claim every n, amount in amounts { is_near(result[n], amount) }

  var rounded = List<Int>(), total = 0
  for at, amount in amounts {
    invariant total == amounts[..at].sum() and rounded.sum() == nearest_bushel(total)

    rounded.push(units.bushels(total + amount) - units.bushels(total))
    total += amount
  }

  rounded
}

pub spec fn is_near(bushels: Int, grain: Int) -> Bool {
  (bushels * grain_per_bushel - grain).abs() < grain_per_bushel
}

spec fn nearest_bushel(grain: Int) -> Int {
  (2 * grain + grain_per_bushel).floor_div(2 * grain_per_bushel)
}

expect round_together(List.filled(5, grain_per_bushel * 2 / 5)) == [0, 1, 0, 1, 0]
