// The cart's driver, who turns the plan into an order for each tick.
//
// He heads for the next visit as soon as he's free, and follows that combine until it's time. He
// goes to the trucks when a visit says to, or when the cart is full. Once the visits have run out,
// he goes to whichever combine has stopped, so that any plan finishes the field.
//
// His rule for being late settles just one thing, which is when a visit is over.
import ./farm { LateRule }
import ./harvest { Harvest, Order }
import ./plan { Plan, Visit }
import ./rules { Place, place_of }
import ./step_lemmas
import ./units { ticks_per_minute }

// He always waits for a truck that's due back within this long.
const patience = 3 * ticks_per_minute

// What he's busy with. A call is an unplanned visit to a combine that has stopped.
pub type Job = visit(id: Int, combine: Int) | call(combine: Int) | haul | rest

pub fn Job.combine(self) -> Int? {
  match self {
    :visit(_, combine) | :call(combine) => combine
    :haul | :rest => none
  }
}

pub type Driver {
  rule: LateRule,
  visits_behind: Size = 0,
  // The tick of the first grain in the visit that he's on.
  started_at: Int? = none,
  is_hauling: Bool = false,
  caller: Int? = none,
}

pub fn Driver.new(rule: LateRule) -> Driver { Driver { rule } }

pub fn Driver.decide(edit self, plan: Plan, harvest: Harvest) -> (Job, Order) {
  // He remembers a call only while he's on it, so a call after anything else is a new one.
  claim @caller == if result.0 is :call(number) { some(number) } else { none }

  // He sets off only for a combine that has stopped, and rests only if none has.
  claim if result.0 is :call(number) and old @caller != number { is_first_in_line(harvest, number) }
  claim if result.0 == :rest {
    every n in 0..harvest.combines.size { need_of(harvest, n) == 0 }
  }

  // He leaves a call for no other until its tank is drained.
  claim if old @caller is some(number) and result.0 is :call(other) and other != number {
    is_drained(harvest, number)
  }

  (job, order) = @decide_by_plan(plan, harvest) else @decide_on_call(harvest)
  @caller = if job is :call(number) { some(number) } else { none }
  (job, order)
}

// This is none once the visits have run out, and he isn't hauling.
pub fn Driver.decide_by_plan(edit self, plan: Plan, harvest: Harvest) -> (Job, Order)? {
  // He takes grain only during a visit, from the combine that it's to. Until it's time he follows.
  claim if result is some((:visit(id, number), order)) {
    any visit in plan.visits {
      visit.id == id
        and visit.combine == number
        and (@rule == :in_order or harvest.tick < visit.end)
        and order == if harvest.tick < visit.start { :follow(number) } else { :unload(number) }
    }
  }

  claim if result is some((job, order)) {
    job is :visit(_, _) or (job, order) == (:haul, :fill_truck)
  }

  // He takes the visits in their booked order, and answers no call while there's one left.
  claim @rule == old @rule and @visits_behind >= old @visits_behind
  claim if result is some((:visit(id, _), _)) { plan.visits.get(@visits_behind)?.id == id }
  claim if result is none { @visits_behind >= plan.visits.size }

  // Keeping the order, he gives up no visit before its first grain, unless its combine is done and
  // empty.
  claim if @rule == :in_order {
    every n in old @visits_behind..@visits_behind {
      (n == old @visits_behind and old @started_at is not none)
        or is_done_and_empty(harvest, plan.visits[n].combine)
    }
  }

  // From then it has its whole booked length and no more, unless the tank empties or the cart
  // fills.
  claim if @rule == :in_order
      and old @started_at is some(start)
      and plan.visits.get(old @visits_behind) is some(visit) {
    (@visits_behind > old @visits_behind) == has_ended(visit, start, harvest)
  }

  // A visit starts just when he first unloads a combine that he has reached and that has grain.
  claim @started_at
    == if @visits_behind == old @visits_behind and old @started_at is not none {
      old @started_at
    } else if result is some((_, :unload(number))) and step_lemmas.can_unload(harvest, number) {
      some(harvest.tick)
    } else {
      none
    }

  // Any visit's "Then to the trucks" counts, even if it was skipped.
  claim if not is_haul_over(harvest) {
    every n in old @visits_behind..@visits_behind {
      not plan.visits[n].then_to_trucks or result == some((:haul, :fill_truck))
    }
  }

  // A full cart goes to the trucks, or waits at the gate for one.
  claim if harvest.cart.load == harvest.cart.capacity { result == some((:haul, :fill_truck)) }

  @close_visits(plan, harvest)
  @is_hauling = (@is_hauling or harvest.cart_room() == 0) and not is_haul_over(harvest)
  if @is_hauling { return (:haul, :fill_truck) }

  next = try plan.visits.get(@visits_behind)
  is_due = harvest.tick >= next.start
  if is_due and @started_at is none and harvest.can_unload(next.combine) {
    @started_at = harvest.tick
  }

  (
    :visit(next.id, next.combine),
    if is_due { :unload(next.combine) } else { :follow(next.combine) },
  )
}

fn Driver.decide_on_call(edit self, harvest: Harvest) -> (Job, Order) {
  if @caller is some(number) and not is_drained(harvest, number) {
    return (:call(number), :unload(number))
  }

  needs_room = not has_room_for_a_tank(harvest) or harvest.is_all_emptied()
  @is_hauling = needs_room and not is_haul_over(harvest)
  if @is_hauling { return (:haul, :fill_truck) }
  number = first_stopped(harvest) else return (:rest, :wait)
  (:call(number), :unload(number))
}

// A combine that's full is losing time, and one that's done isn't.
fn first_stopped(harvest: Harvest) -> Int? {
  claim (result is none) == every n in 0..harvest.combines.size { need_of(harvest, n) == 0 }
  claim if result is some(chosen) { is_first_in_line(harvest, chosen) }

  (combines, ground) = (harvest.combines, harvest.ground)
  longest = combines.filter(it => it.is_held_up(ground)).map(it => it.idle_ticks).max()
  combines.find_where(it => it.is_held_up(ground) and it.idle_ticks == longest)
    else combines.find_where(it => it.tank > 0 and it.is_done(ground))
}

// No combine has more need, and any other that's full has been idle for less long, or for as long
// and has a higher number.
spec fn is_first_in_line(harvest: Harvest, chosen: Int) -> Bool {
  0 <= chosen < harvest.combines.size
    and need_of(harvest, chosen) > 0
    and every n in 0..harvest.combines.size { need_of(harvest, n) <= need_of(harvest, chosen) }
    and every n, other in harvest.combines {
      idle_ticks = harvest.combines[chosen].idle_ticks
      need_of(harvest, n) < 2
        or other.idle_ticks < idle_ticks
        or (other.idle_ticks == idle_ticks and n >= chosen)
    }
}

// It's 2 for a combine that's full with corn to cut, and 1 for one that's done and has grain.
spec fn need_of(harvest: Harvest, number: Int) -> Int {
  Place { combine, ground, pass, .. } = place_of(harvest.combines[number], harvest.ground)
  if pass.feet_cut == ground.length { return min(combine.tank, 1) }
  if combine.tank + pass.grain_per_foot > combine.capacity { 2 } else { 0 }
}

fn Driver.close_visits(edit self, plan: Plan, harvest: Harvest) {
  claim if @rule == :by_clock and plan.visits.get(@visits_behind) is some(next) {
    harvest.tick < next.end
  }

  claim @has_closed_visits(old self, plan, harvest)
  claim if plan.visits.get(@visits_behind) is some(next) {
    not @has_left(next, @started_at, harvest)
  }

  while plan.visits.get(@visits_behind) is some(visit) and @is_visit_over(visit, harvest) {
    invariant @has_closed_visits(old self, plan, harvest)

    if visit.then_to_trucks { @is_hauling = true }
    @visits_behind += 1
    @started_at = none
  }
}

fn Driver.is_visit_over(self, visit: Visit, harvest: Harvest) -> Bool {
  if harvest.is_emptied(visit.combine) { return true }
  start = if @rule == :by_clock { visit.start } else { @started_at else return false }
  harvest.tick >= start + visit.ticks()
    or (harvest.tick > start and has_taken_all(harvest, visit.combine))
}

// Whether all that he has done since `before` is to put visits that are over behind him.
spec fn Driver.has_closed_visits(self, before: Driver, plan: Plan, harvest: Harvest) -> Bool {
  (from, to) = (before.visits_behind, @visits_behind)
  @rule == before.rule
    and @caller == before.caller
    and (from == to or from < to <= plan.visits.size)
    and @started_at == (if from == to { before.started_at } else { none })
    and @is_hauling == (before.is_hauling or any n in from..to { plan.visits[n].then_to_trucks })
    and every n in from..to {
      @has_left(plan.visits[n], if n == from { before.started_at } else { none }, harvest)
    }
}

spec fn Driver.has_left(self, visit: Visit, started_at: Int?, harvest: Harvest) -> Bool {
  match (@rule, started_at) {
    (:by_clock, _) => has_ended(visit, visit.start, harvest)
    (:in_order, some(start)) => has_ended(visit, start, harvest)
    (:in_order, none) => is_done_and_empty(harvest, visit.combine)
  }
}

// Whether a visit whose length is counted from `start` is over.
spec fn has_ended(visit: Visit, start: Int, harvest: Harvest) -> Bool {
  harvest.tick - start >= visit.end - visit.start
    or is_done_and_empty(harvest, visit.combine)
    or (harvest.tick > start and has_taken_all(harvest, visit.combine))
}

spec fn is_done_and_empty(harvest: Harvest, number: Int) -> Bool {
  Place { combine, ground, pass, .. } = place_of(harvest.combines[number], harvest.ground)
  combine.tank == 0 and pass.feet_cut == ground.length
}

// Whether the visit that he's on started when it was booked to, or still can.
spec fn Driver.is_on_time(self, plan: Plan, harvest: Harvest) -> Bool {
  visit = plan.visits.get(@visits_behind) else return true
  if @started_at is some(start) {
    start == visit.start and harvest.tick <= visit.end
  } else {
    harvest.tick <= visit.start
  }
}

// For as long as he's on time, both rules give the same order and leave him remembering the same.
// This is here for its claim. It isn't a lemma, since those can't assume that `decide` returns.
pub fn do_rules_agree(driver: Driver, plan: Plan, harvest: Harvest) -> Bool {
  proved require driver.is_on_time(plan, harvest)
  claim result

  var by_clock = Driver { ..driver, rule: :by_clock }
  var in_order = Driver { ..driver, rule: :in_order }
  by_clock.decide(plan, harvest) == in_order.decide(plan, harvest)
    and by_clock == Driver { ..in_order, rule: :by_clock }
}

// He pulls away before a visit's time is up if he has just emptied the tank or filled the cart.
pub fn has_taken_all(harvest: Harvest, number: Int) -> Bool {
  harvest.cart_activity == :loading and (is_drained(harvest, number) or harvest.cart_room() == 0)
}

// On the move a tank is never quite empty, since it keeps what was cut in the latest tick.
fn is_drained(harvest: Harvest, number: Int) -> Bool {
  combine = harvest.combines[number]
  one_tick = combine.feet_per_tick * harvest.ground.passes[combine.pass()].grain_per_foot
  combine.tank <= if combine.activity == :unloading_on_the_move { one_tick } else { 0 }
}

fn has_room_for_a_tank(harvest: Harvest) -> Bool {
  harvest.combines.all(combine => combine.capacity <= harvest.cart_room())
}

// He doesn't wait long at the gate for a truck if he could be taking another tankful.
pub fn is_haul_over(harvest: Harvest) -> Bool {
  if harvest.cart.load == 0 { return true }
  harvest.cart.spot == harvest.gate
    and not is_truck_at_hand(harvest)
    and has_room_for_a_tank(harvest)
    and not harvest.is_all_emptied()
}

fn is_truck_at_hand(harvest: Harvest) -> Bool {
  harvest.trucks.any(truck => truck.can_be_filled() or 0 < truck.ticks_away <= patience)
}
