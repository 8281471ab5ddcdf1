// Suggests visits, by driving the cart through the real harvest and writing down what it did.
//
// It's a beam search. Drafts are grouped into stages by how much grain the cart has collected, and
// only the most promising in each stage get another visit. That finds a good plan, and not always
// the best. It needs no proof, since the preview plays its plan under the same rules as any other.
import ./combine { Combine }
import ./driver { Driver }
import ./farm { Farm }
import ./ground { Ground }
import ./harvest { Harvest, Order }
import ./plan { Plan, Visit }
import ./units { last_tick }

// What a hundred bushels in a tank or in the cart count against a draft, in ticks. These were found
// by trial.
const tank_cost = 20
const cart_cost = 8

// A combine that's still moving isn't worth a visit of under half a minute.
const shortest_visit = 6

// A visit that ends by itself is booked for this much longer, so that a small delay doesn't spoil
// it.
const spare_ticks = 8

// About this many drafts are extended in all, so a small field is searched more widely.
const effort = 400
const widest_beam = 8

type Draft { plan: Plan, harvest: Harvest, cut_at: Int = last_tick }

// Returns `kept`, with visits after it for the rest of the field.
pub fn suggest(farm: Farm, kept: Plan) -> Plan { best_draft(farm, kept).plan }

fn best_draft(farm: Farm, kept: Plan) -> Draft {
  start = draft_from(farm, kept)
  if not start.is_open() { return start }

  stage_grain = units.grain((farm.combines.map(it => Int(it.tank)).min() else 0) / 3)
  var stages = List.filled(farm.crop() / stage_grain + 1, List<Draft>()), ended = List<Draft>()
  width = (effort / stages.size).clamp(2, widest_beam)
  stages[0].push(start)
  for stage in 0..stages.size {
    while not stages[stage].is_empty() {
      drafts = most_promising(replace(edit stages[stage], []), width)
      for next in take drafts.flat_map(draft => draft.next_drafts()) {
        if next.is_open() {
          stages[next.collected() / stage_grain].push(next)
        } else {
          ended.push(next)
        }
      }
    }
  }

  ended.min_by(it => (it.cut_at, -it.collected(), it.harvest.tick))
    else panic("every draft leads to another")
}

// Drafts that differ only a little would crowd out the rest, so each kind gets one place.
fn most_promising(take drafts: List<Draft>, width: Int) -> List<Draft> {
  drafts.sort_by(draft => draft.cost())
  var kinds = Set<(Int, Int)>(), best = List<Draft>()
  for draft in take drafts {
    if best.size == width or kinds.has(draft.kind()) { continue }
    kinds.add(draft.kind())
    best.push(draft)
  }

  best
}

fn Draft.kind(self) -> (Int, Int) {
  (@plan.visits.last()?.combine else 0, @harvest.cart.load * 4 / @harvest.cart.capacity)
}

fn draft_from(farm: Farm, kept: Plan) -> Draft {
  var draft = Draft { plan: kept, harvest: Harvest(farm) }, driver = Driver(farm.when_late)
  while draft.is_open() {
    (_, order) = driver.decide_by_plan(kept, draft.harvest) else break
    draft.step(order)
  }

  draft
}

fn Draft.is_open(self) -> Bool { @harvest.tick < last_tick and not @harvest.is_all_emptied() }

fn Draft.step(edit self, order: Order) {
  @harvest.step(order)
  if @harvest.is_cut() { @cut_at = min(@cut_at, @harvest.tick) }
}

fn Draft.collected(self) -> Int {
  @harvest.cart.load + @harvest.trucks.sum(truck => truck.load) + @harvest.delivered
}

// Lower is better. It counts when the combines would finish if they never stopped again, and the
// grain that's still in the tanks and the cart, which will take time to move.
fn Draft.cost(self) -> Int {
  finishes = @harvest.combines.map(it => @harvest.tick + ticks_to_finish(it, @harvest.ground))
  waiting = @harvest.combines.sum(it => it.tank) * tank_cost + @harvest.cart.load * cart_cost
  (finishes.max() else 0) + finishes.sum() + waiting / units.grain(100)
}

fn ticks_to_finish(combine: Combine, ground: Ground) -> Int {
  feet = combine.passes.sum(pass => ground.feet_left(pass))
  turns = combine.passes.size - 1 - combine.passes_behind
  (feet + combine.turn_left) / combine.feet_per_tick + turns * 4
}

// The ways to add one more visit, to either of the two combines that need it most.
fn Draft.next_drafts(self) -> List<Draft> {
  var numbers = List.filled_by(@harvest.combines.size, number => number)
  numbers.retain(number => not @harvest.is_emptied(number))
  numbers.sort_by(number => ticks_of_room(@harvest.combines[number], @harvest.ground))
  numbers.truncate(2)
  numbers.flat_map(number => @visits_to(number))
}

fn ticks_of_room(combine: Combine, ground: Ground) -> Int {
  if combine.is_done(ground) { return last_tick }
  (combine.capacity - combine.tank)
    / (combine.feet_per_tick * ground.passes[combine.pass()].grain_per_foot)
}

// Follows a combine until it stops, and tries a visit at each moment that might suit.
fn Draft.visits_to(take self, number: Size) -> List<Draft> {
  var drafts = List<Draft>(), tried: Chance? = none
  while @is_open() {
    if @harvest.tick >= @plan.end() and @harvest.is_meeting(number) {
      chance = chance_of(@harvest, number)
      if tried != chance and (chance.quarters_full > 0 or chance.is_stopped) {
        drafts.append(
          (copy self).after_visit(number, if chance.is_stopped { 1 } else { shortest_visit })
        )
        if chance.is_stopped { return drafts }
        tried = chance
      }
    }

    @step(:follow(number))
  }

  drafts.push(self)
  drafts
}

// What matters about the moment at which a visit starts.
data Chance { quarters_full: Int, is_clear: Bool, is_pass_ending: Bool, is_stopped: Bool }

fn chance_of(harvest: Harvest, number: Int) -> Chance {
  (combine, ground) = (harvest.combines[number], harvest.ground)
  is_clear = combine.spout_is_clear(ground)
  feet_left = ground.feet_left(combine.pass())
  grain_by_then = combine.tank + feet_left * ground.passes[combine.pass()].grain_per_foot
  Chance {
    quarters_full: combine.tank * 4 / combine.capacity,
    is_clear,
    // A visit that starts now would empty the tank just as the pass ends.
    is_pass_ending: is_clear
      and feet_left / combine.feet_per_tick * harvest.combine_auger <= grain_by_then,
    is_stopped: combine.is_done(ground) or combine.is_full(ground),
  }
}

// Empties a combine now, and then either goes to the trucks or doesn't.
fn Draft.after_visit(take self, number: Size, least_ticks: Int) -> List<Draft> {
  (id, start) = (@plan.unused_id(), @harvest.tick)
  @step(:unload(number))
  while @is_open() and can_go_on(@harvest, number, start) { @step(:unload(number)) }
  if @harvest.tick - start < least_ticks { return [] }
  spare = if driver.has_taken_all(@harvest, number) { spare_ticks } else { 0 }
  end = min(@harvest.tick + spare, last_tick)
  if not @plan.book(Visit { id, combine: number, start, end }) {
    panic("a new visit comes after all the others")
  }

  var drafts = List<Draft>()
  if @harvest.cart_room() > 0 and not @harvest.is_all_emptied() { drafts.push(self) }
  @plan.set_then_to_trucks(id, true)
  while @is_open() and not driver.is_haul_over(@harvest) { @step(:fill_truck) }
  drafts.push(self)
  drafts
}

// A visit ends at a turn, unless it has only just begun.
fn can_go_on(harvest: Harvest, number: Int, start: Int) -> Bool {
  (harvest.is_meeting(number) or harvest.tick - start < shortest_visit)
    and not driver.has_taken_all(harvest, number)
}
