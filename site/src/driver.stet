// The cart's driver, who turns the plan into an order for each tick.
//
// He heads for the next visit as soon as he's free, and follows that combine until it's time. He
// goes to the trucks when a visit says to, or when the cart is full. Once the visits have run out,
// he goes to whichever combine has stopped, so that any plan finishes the field.
//
// His rule for being late settles just one thing, which is when a visit is over.
//
// driver_rules.stet spells out what's claimed of him here.
import ./driver_rules { decision_of, has_closed_visits, has_left }
import ./farm { LateRule }
import ./harvest { Harvest, Order }
import ./plan { Plan, Visit }
import ./units { ticks_per_minute }

// He always waits for a truck that's due back within this long.
const patience = 3 * ticks_per_minute

// What he's busy with. A call is an unplanned visit to a combine that has stopped.
pub type Job = visit(id: Int, combine: Int) | call(combine: Int) | haul | rest

pub fn Job.combine(self) -> Int? {
  match self {
    :visit(_, combine) | :call(combine) => combine
    :haul | :rest => none
  }
}

pub type Driver {
  pub readonly rule: LateRule,
  pub readonly visits_behind: Size = 0,
  // The tick of the first grain in the visit that he's on.
  pub readonly started_at: Int? = none,
  pub readonly is_hauling: Bool = false,
  pub readonly caller: Int? = none,
}

pub fn Driver.new(rule: LateRule) -> Driver { Driver { rule } }

pub fn Driver.with_rule(self, rule: LateRule) -> Driver {
  // Otherwise `do_rules_agree` might compare a rule with itself.
  claim result.rule == rule

  Driver { ..self, rule }
}

pub fn Driver.decide(edit self, plan: Plan, harvest: Harvest) -> (Job, Order) {
  // He remembers a call only while he's on it, so a call after anything else is a new one.
  claim @caller == if result.0 is :call(number) { some(number) } else { none }
  claim driver_rules.answers_the_first_in_line(harvest, old @caller, result.0)
  claim driver_rules.finishes_his_call(harvest, old @caller, result.0)

  (job, order) = @decide_by_plan(plan, harvest) else @decide_on_call(harvest)
  @caller = if job is :call(number) { some(number) } else { none }
  (job, order)
}

// This is none once the visits have run out, and he isn't hauling.
pub fn Driver.decide_by_plan(edit self, plan: Plan, harvest: Harvest) -> (Job, Order)? {
  claim decision_of(old self, self, plan, harvest, result).takes_grain_only_on_a_visit()
  claim decision_of(old self, self, plan, harvest, result).takes_the_visits_in_turn()
  claim decision_of(old self, self, plan, harvest, result).gives_up_no_visit_early()
  claim decision_of(old self, self, plan, harvest, result).gives_a_visit_its_length()
  claim decision_of(old self, self, plan, harvest, result).starts_a_visit_at_its_first_grain()
  claim decision_of(old self, self, plan, harvest, result).hauls_when_sent()
  claim decision_of(old self, self, plan, harvest, result).hauls_when_full()

  @close_visits(plan, harvest)
  prove every n in old @visits_behind..@visits_behind {
    plan.visits[n].combine < harvest.combines.size
  }

  @is_hauling = (@is_hauling or harvest.cart_room() == 0) and not is_haul_over(harvest)
  if @is_hauling { return (:haul, :fill_truck) }

  next = try plan.visits.get(@visits_behind)
  is_due = harvest.tick >= next.start
  if is_due and @started_at is none and harvest.can_unload(next.combine) {
    @started_at = harvest.tick
  }

  (
    :visit(next.id, next.combine),
    if is_due { :unload(next.combine) } else { :follow(next.combine) },
  )
}

fn Driver.decide_on_call(edit self, harvest: Harvest) -> (Job, Order) {
  if @caller is some(number) and not is_drained(harvest, number) {
    return (:call(number), :unload(number))
  }

  needs_room = not has_room_for_a_tank(harvest) or harvest.is_all_emptied()
  @is_hauling = needs_room and not is_haul_over(harvest)
  if @is_hauling { return (:haul, :fill_truck) }
  number = first_in_line(harvest) else return (:rest, :wait)
  (:call(number), :unload(number))
}

// The full combine that has gone longest without cutting, since it's losing time, or else one
// that's done and has grain. A tie goes to the lowest number.
fn first_in_line(harvest: Harvest) -> Int? {
  claim (result is none) == driver_rules.has_none_stopped(harvest)
  claim if result is some(chosen) { driver_rules.is_first_in_line(harvest, chosen) }

  (combines, ground) = (harvest.combines, harvest.ground)
  longest = combines.filter(it => it.is_held_up(ground)).map(it => it.idle_ticks).max()
  combines.find_where(it => it.is_held_up(ground) and it.idle_ticks == longest)
    else combines.find_where(it => it.tank > 0 and it.is_done(ground))
}

fn Driver.close_visits(edit self, plan: Plan, harvest: Harvest) {
  claim if @rule == :by_clock and plan.visits.get(@visits_behind) is some(next) {
    harvest.tick < next.end
  }

  claim has_closed_visits(old self, self, plan, harvest)
  claim if plan.visits.get(@visits_behind) is some(next) {
    not has_left(@rule, next, @started_at, harvest)
  }

  while plan.visits.get(@visits_behind) is some(visit) and @is_visit_over(visit, harvest) {
    invariant has_closed_visits(old self, self, plan, harvest)

    if visit.then_to_trucks { @is_hauling = true }
    @visits_behind += 1
    @started_at = none
  }
}

fn Driver.is_visit_over(self, visit: Visit, harvest: Harvest) -> Bool {
  if harvest.is_emptied(visit.combine) { return true }
  start = if @rule == :by_clock { visit.start } else { @started_at else return false }
  harvest.tick >= start + visit.ticks()
    or (harvest.tick > start and has_taken_all(harvest, visit.combine))
}

// He pulls away before a visit's time is up if he has just emptied the tank or filled the cart.
pub fn has_taken_all(harvest: Harvest, number: Int) -> Bool {
  harvest.cart_activity == :loading and (is_drained(harvest, number) or harvest.cart_room() == 0)
}

// On the move a tank is never quite empty, since it keeps what was cut in the latest tick.
pub fn is_drained(harvest: Harvest, number: Int) -> Bool {
  combine = harvest.combines[number]
  one_tick = combine.feet_per_tick * harvest.ground.passes[combine.pass()].grain_per_foot
  combine.tank <= if combine.activity == :unloading_on_the_move { one_tick } else { 0 }
}

fn has_room_for_a_tank(harvest: Harvest) -> Bool {
  harvest.combines.all(combine => combine.capacity <= harvest.cart_room())
}

// He doesn't wait long at the gate for a truck if he could be taking another tankful.
pub fn is_haul_over(harvest: Harvest) -> Bool {
  if harvest.cart.load == 0 { return true }
  harvest.cart.spot == harvest.gate
    and not is_truck_at_hand(harvest)
    and has_room_for_a_tank(harvest)
    and not harvest.is_all_emptied()
}

fn is_truck_at_hand(harvest: Harvest) -> Bool {
  harvest.trucks.any(truck => truck.can_be_filled() or 0 < truck.ticks_away <= patience)
}
