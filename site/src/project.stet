// All that's saved: a farm, and a plan for it.
import json { Json }
import ./farm { CombineSetup, Farm }
import ./plan { Plan, Visit }

// It's stale if the farm has changed since the visits were last suggested.
pub data Project { farm: Farm, plan: Plan, is_stale: Bool = false } where is_plan_for(farm, plan)

pub Project is Json

fn is_plan_for(farm: Farm, plan: Plan) -> Bool {
  plan.visits.all(visit => visit.combine < farm.combines.size)
    and Set.of(plan.visits.map(visit => visit.id)).size == plan.visits.size
}

// The planner's suggestion for the example, which is written out so that the page opens at once.
// Each has a combine, a start, an end, and whether the cart then goes to the trucks.
const example_visits = [
  (1, 37, 54, false), (0, 61, 87, true), (1, 124, 137, false), (0, 145, 171, true),
  (1, 210, 241, false), (0, 250, 270, true), (1, 321, 341, false), (0, 356, 372, false),
  (1, 383, 401, true), (0, 496, 527, false), (1, 535, 561, true), (1, 603, 614, false),
  (0, 631, 660, false), (1, 664, 685, true),
]

pub fn example() -> Project {
  var plan = Plan()
  for (combine, start, end, then_to_trucks) in example_visits {
    _ = plan.book(Visit { id: plan.unused_id(), combine, start, end, then_to_trucks })
  }

  Project { farm: Farm {}, plan }
}

// The visits stay as they are, apart from those to a combine that's gone.
pub fn Project.with_farm(self, farm: Farm) -> Project {
  var plan = copy @plan
  plan.keep_combines(farm.combines.size)

  // The field's name, the time of day and the give or take make no difference to a plan.
  Farm { field_name, starts_at, give_or_take, .. } = @farm
  is_same_work = Farm { ..farm, field_name, starts_at, give_or_take } == @farm
  Project { farm, plan, is_stale: @is_stale or not is_same_work }
}

// The farms that the manager can start from. The first is the example's.
pub const example_farms = [
  Farm {},
  Farm {
    field_name: "North eighty",
    rows: 528,
    row_feet: 2640,
    yield: 195,
    header: :eight_row,
    combines: [CombineSetup { tank: 300 }, CombineSetup { tank: 300 }],
    cart_capacity: 1100,
    cart_speed: 14,
    round_trip: 25,
    gate: :west,
  },
  Farm {
    field_name: "Home quarter",
    starts_at: 8 * 60,
    rows: 1056,
    row_feet: 2640,
    yield: 220,
    combines: List.filled(3, CombineSetup { tank: 450, speed: 4.0 }),
    combine_auger: 330,
    cart_capacity: 2000,
    cart_speed: 16,
    cart_auger: 1000,
    trucks: 4,
    round_trip: 30,
    gate: :southwest,
  },
]
