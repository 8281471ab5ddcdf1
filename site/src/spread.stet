// The range of finishes that heads the driver's order.
import ./farm { Farm, Yield }
import ./plan { Plan }
import ./preview { Preview }
import ./ranking { earliest, is_sooner, latest }
import ./yields { cut_at, is_in_range, yields_for }

// The lowest and highest yields to try, and the earliest and latest finish over all of them.
pub data Spread { lowest: Yield, highest: Yield, earliest: Int?, latest: Int? }

// It's under the rule in use, and is none if there's just one yield.
pub fn spread_of(farm: Farm, plan: Plan) -> Spread? {
  claim (result is none) == (farm.give_or_take == 0)

  // It names the whole range, and no whole yield in that finishes outside its times.
  claim if result is some(spread) {
    every yield: Yield {
      finish = cut_at(farm, plan, yield, farm.when_late)
      is_named = spread.lowest <= yield <= spread.highest
      is_named == is_in_range(farm, yield)
        and not (is_named
          and (is_sooner(finish, spread.earliest) or is_sooner(spread.latest, finish)))
    }
  }

  yields = yields_for(farm)
  [lowest, .., highest] = yields else return none
  finishes = yields.map(yield => Preview(Farm { ..farm, yield }, plan).cut_at)
  Spread { lowest, highest, earliest: earliest(finishes), latest: latest(finishes) }
}
