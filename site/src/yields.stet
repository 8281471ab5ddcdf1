// Which yields are tried, in case the one that's set is off.
import ./farm { Farm, LateRule, Yield, least_yield, most_yield }
import ./plan { Plan }
import ./preview { Preview }

// The yields to try, lowest first. A finish doesn't rise steadily with the yield, so it takes all.
pub fn yields_for(farm: Farm) -> List<Yield> {
  claim every n in 1..result.size { result[n - 1] < result[n] }
  claim every yield: Yield { result.has(yield) == is_in_range(farm, yield) }

  lowest = max(least_yield, farm.yield - farm.give_or_take)
  highest = min(most_yield, farm.yield + farm.give_or_take)
  List.filled_by(highest - lowest + 1, n => lowest + n)
}

pub spec fn is_in_range(farm: Farm, yield: Int) -> Bool {
  50 <= yield <= 350 and (yield - farm.yield).abs() <= farm.give_or_take
}

// Whether a yield has a row in the table, whatever its finishes are.
pub fn is_usual(farm: Farm, yield: Yield) -> Bool {
  claim result == is_always_listed(farm, yield)

  (whole, half) = (Int(farm.give_or_take), farm.give_or_take / 2)
  [-whole, -half, 0, half, whole].any(
    off => (farm.yield + off).clamp(least_yield, most_yield) == yield
  )
}

pub spec fn is_always_listed(farm: Farm, yield: Int) -> Bool {
  (set, whole) = (Int(farm.yield), Int(farm.give_or_take))
  yield == set
    or yield == max(50, set - whole)
    or yield == max(50, set - whole / 2)
    or yield == min(350, set + whole / 2)
    or yield == min(350, set + whole)
}

// The finish that the claims go by: the preview's own, with just the yield and the rule changed.
pub spec fn cut_at(farm: Farm, plan: Plan, yield: Yield, when_late: LateRule) -> Int? {
  Preview(Farm { ..farm, yield, when_late }, plan).cut_at
}
