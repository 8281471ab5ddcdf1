// How the parts of a tick add up to the claims of `Harvest.step`. Only the prover reads this.
import ./harvest { Harvest, Order }
import ./rules { keeps_settings, place_of, work_of }

pub spec fn can_unload(harvest: Harvest, n: Int) -> Bool {
  opaque
  0 <= n < harvest.combines.size
    and harvest.combines[n].tank > 0
    and harvest.cart.load < harvest.cart.capacity
    and place_of(harvest.combines[n], harvest.ground).is_in_reach(harvest.cart.spot)
}

pub spec fn keeps_the_rules(before: Harvest, after: Harvest, n: Int, is_ordered: Bool) -> Bool {
  work = work_of(before, after, n)
  work.stops_when_full()
    and work.cuts_what_it_can()
    and work.turns_between_passes()
    and work.is_reported()
    and work.counts_idle_time()
    and work.unloads_if(is_ordered, before.cart, before.combine_auger)
    and work.unloads_over_cut_ground(before.cart.spot, after.cart.spot)
}

pub spec fn has_stood(before: Harvest, after: Harvest, n: Int) -> Bool {
  after.combines[n].has_stood(after.ground, before.combines[n], before.ground)
}

pub spec fn has_worked(before: Harvest, after: Harvest, n: Int) -> Bool {
  after.combines[n].has_worked(after.ground, before.combines[n], before.ground)
}

// A combine that has only worked keeps the rules, unless it should have been unloaded.
proof fn one_worked(before: Harvest, after: Harvest, n: Int, is_ordered: Bool) {
  require keeps_settings(before, after) and 0 <= n < before.combines.size
  require has_worked(before, after, n) and not (is_ordered and can_unload(before, n))
  claim keeps_the_rules(before, after, n, is_ordered)
}

pub proof fn all_worked(before: Harvest, after: Harvest, order: Order) {
  require keeps_settings(before, after)
  require every n in 0..before.combines.size { has_worked(before, after, n) }
  require if order is :unload(n) { not can_unload(before, n) }
  claim every n in 0..before.combines.size {
    keeps_the_rules(before, after, n, order == :unload(n))
  }
}

// One combine unloads while the others stand, and then they work while it stands.
pub proof fn one_unloaded(before: Harvest, unloaded: Harvest, after: Harvest, number: Int) {
  require keeps_settings(before, unloaded) and keeps_settings(unloaded, after)
  require 0 <= number < before.combines.size and after.cart.spot == unloaded.cart.spot
  require keeps_the_rules(before, unloaded, number, true) and has_stood(unloaded, after, number)
  require every n in 0..before.combines.size {
    n == number or (has_stood(before, unloaded, n) and has_worked(unloaded, after, n))
  }

  claim every n in 0..before.combines.size { keeps_the_rules(before, after, n, n == number) }

  prove every n in 0..before.combines.size { keeps_the_rules(before, after, n, n == number) } by {
    if n != number { one_worked(before, after, n, false) }
  }
}
