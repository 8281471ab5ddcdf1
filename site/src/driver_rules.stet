// The rules of the cart's driver, as driver.stet claims them. The page runs nothing here.
import ./driver { Driver, Job, has_taken_all, is_drained, is_haul_over }
import ./farm { LateRule }
import ./harvest { Harvest, Order }
import ./plan { Plan, Visit }
import ./rules { Place, place_of }
import ./step_lemmas

// One decision that goes by the plan, with the driver as he is before and after it.
pub spec data Decision {
  before: Driver,
  after: Driver,
  plan: Plan,
  harvest: Harvest,
  chosen: (Job, Order)?,
}

pub spec fn decision_of(
  before: Driver,
  after: Driver,
  plan: Plan,
  harvest: Harvest,
  chosen: (Job, Order)?,
) -> Decision {
  Decision { before, after, plan, harvest, chosen }
}

// He takes grain only during a visit, from the combine that it's to. Until it's time he follows.
pub spec fn Decision.takes_grain_only_on_a_visit(self) -> Bool {
  (job, order) = @chosen else return true
  :visit(id, number) = job else return (job, order) == (:haul, :fill_truck)
  any visit in @plan.visits {
    visit.id == id
      and visit.combine == number
      and (@after.rule == :in_order or @harvest.tick < visit.end)
      and order == if @harvest.tick < visit.start { :follow(number) } else { :unload(number) }
  }
}

// He takes the visits in their booked order, and answers no call while there's one left.
pub spec fn Decision.takes_the_visits_in_turn(self) -> Bool {
  behind = @after.visits_behind
  @after.rule == @before.rule and behind >= @before.visits_behind and match @chosen {
    some((:visit(id, _), _)) => @plan.visits.get(behind)?.id == id
    some(_) => true
    none => behind >= @plan.visits.size
  }
}

// Keeping the order, he gives up no visit before its first grain, unless its combine is done and
// empty.
pub spec fn Decision.gives_up_no_visit_early(self) -> Bool {
  if @after.rule != :in_order { return true }
  every n in @before.visits_behind..@after.visits_behind {
    (n == @before.visits_behind and @before.started_at is not none)
      or is_done_and_empty(@harvest, @plan.visits[n].combine)
  }
}

// From then it has its whole booked length and no more, unless the tank empties or the cart fills.
pub spec fn Decision.gives_a_visit_its_length(self) -> Bool {
  if @after.rule != :in_order { return true }
  start = @before.started_at else return true
  visit = @plan.visits.get(@before.visits_behind) else return true
  (@after.visits_behind > @before.visits_behind) == has_ended(visit, start, @harvest)
}

// A visit starts just when he first unloads a combine that he has reached and that has grain.
pub spec fn Decision.starts_a_visit_at_its_first_grain(self) -> Bool {
  @after.started_at
    == if @after.visits_behind == @before.visits_behind and @before.started_at is not none {
      @before.started_at
    } else if @chosen is some((_, :unload(number))) and step_lemmas.can_unload(@harvest, number) {
      some(@harvest.tick)
    } else {
      none
    }
}

// Any visit's "Then to the trucks" counts, even if it was skipped.
pub spec fn Decision.hauls_when_sent(self) -> Bool {
  is_haul_over(@harvest) or every n in @before.visits_behind..@after.visits_behind {
    not @plan.visits[n].then_to_trucks or @chosen == some((:haul, :fill_truck))
  }
}

// A full cart goes to the trucks, or waits at the gate for one.
pub spec fn Decision.hauls_when_full(self) -> Bool {
  @harvest.cart.load != @harvest.cart.capacity or @chosen == some((:haul, :fill_truck))
}

// Whether all that he has done in between is to put visits that are over behind him.
pub spec fn has_closed_visits(before: Driver, after: Driver, plan: Plan, harvest: Harvest) -> Bool {
  (from, to) = (before.visits_behind, after.visits_behind)
  after.rule == before.rule
    and after.caller == before.caller
    and (from == to or from < to <= plan.visits.size)
    and after.started_at == (if from == to { before.started_at } else { none })
    and after.is_hauling
      == (before.is_hauling or any n in from..to { plan.visits[n].then_to_trucks })
    and every n in from..to {
      has_left(
        after.rule,
        plan.visits[n],
        if n == from { before.started_at } else { none },
        harvest,
      )
    }
}

pub spec fn has_left(rule: LateRule, visit: Visit, started_at: Int?, harvest: Harvest) -> Bool {
  match (rule, started_at) {
    (:by_clock, _) => has_ended(visit, visit.start, harvest)
    (:in_order, some(start)) => has_ended(visit, start, harvest)
    (:in_order, none) => is_done_and_empty(harvest, visit.combine)
  }
}

// Whether a visit whose length is counted from `start` is over.
spec fn has_ended(visit: Visit, start: Int, harvest: Harvest) -> Bool {
  harvest.tick - start >= visit.end - visit.start
    or is_done_and_empty(harvest, visit.combine)
    or (harvest.tick > start and has_taken_all(harvest, visit.combine))
}

spec fn is_done_and_empty(harvest: Harvest, number: Int) -> Bool {
  Place { combine, ground, pass, .. } = place_of(harvest.combines[number], harvest.ground)
  combine.tank == 0 and pass.feet_cut == ground.length
}

// What a combine needs the cart for. It's full with corn to cut, or done with grain in its tank.
type Need = full | done | neither

spec fn need_of(harvest: Harvest, number: Int) -> Need {
  Place { combine, ground, pass, .. } = place_of(harvest.combines[number], harvest.ground)
  if pass.feet_cut == ground.length {
    return if combine.tank > 0 { :done } else { :neither }
  }

  if combine.tank + pass.grain_per_foot > combine.capacity { :full } else { :neither }
}

pub spec fn has_none_stopped(harvest: Harvest) -> Bool {
  every n in 0..harvest.combines.size { need_of(harvest, n) == :neither }
}

// It has stopped. If any is full then so is it, and every other that's full has been idle for less
// long, or for as long and has a higher number.
pub spec fn is_first_in_line(harvest: Harvest, chosen: Int) -> Bool {
  0 <= chosen < harvest.combines.size
    and need_of(harvest, chosen) != :neither
    and every n, other in harvest.combines {
      idle_ticks = harvest.combines[chosen].idle_ticks
      is_ahead = other.idle_ticks < idle_ticks or (other.idle_ticks == idle_ticks and n >= chosen)
      need_of(harvest, n) != :full or (need_of(harvest, chosen) == :full and is_ahead)
    }
}

// He sets off only for a combine that has stopped, and rests only if none has. `caller` is the one
// whose call he was already on.
pub spec fn answers_the_first_in_line(harvest: Harvest, caller: Int?, job: Job) -> Bool {
  match job {
    :call(number) => caller == number or is_first_in_line(harvest, number)
    :rest => has_none_stopped(harvest)
    :visit(_, _) | :haul => true
  }
}

// He leaves a call for no other until its tank is drained.
pub spec fn finishes_his_call(harvest: Harvest, caller: Int?, job: Job) -> Bool {
  (some(number), :call(next)) = (caller, job) else return true
  next == number or is_drained(harvest, number)
}

// Whether the visit that he's on started when it was booked to, or still can.
spec fn is_on_time(driver: Driver, plan: Plan, harvest: Harvest) -> Bool {
  visit = plan.visits.get(driver.visits_behind) else return true
  if driver.started_at is some(start) {
    start == visit.start and harvest.tick <= visit.end
  } else {
    harvest.tick <= visit.start
  }
}

// For as long as he's on time, both rules give the same order and leave him remembering the same.
// This is here for its claim. It isn't a lemma, since those can't assume that `decide` returns.
pub fn do_rules_agree(driver: Driver, plan: Plan, harvest: Harvest) -> Bool {
  proved require is_on_time(driver, plan, harvest)
  claim result

  var by_clock = driver.with_rule(:by_clock)
  var in_order = driver.with_rule(:in_order)
  by_clock.decide(plan, harvest) == in_order.decide(plan, harvest)
    and by_clock == in_order.with_rule(:by_clock)
}
