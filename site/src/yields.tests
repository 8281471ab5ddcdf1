fn yields_around(yield: Yield, give_or_take: farm.GiveOrTake) -> List<Yield> {
  farm = Farm { yield, give_or_take }
  yields_for(farm).filter(it => is_usual(farm, it))
}

test yields_around {
  210, 20 => [190, 200, 210, 220, 230]
  345, 15 => [330, 338, 345, 350]
  52, 50  => [50, 52, 77, 102]
  350, 4  => [346, 348, 350]
  210, 1  => [209, 210, 211]
  210, 0  => [210]
}

expect yields_for(Farm { yield: 348, give_or_take: 3 }) == [345, 346, 347, 348, 349, 350]
expect yields_for(Farm { yield: 51, give_or_take: 2 }) == [50, 51, 52, 53]
