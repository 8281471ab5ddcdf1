// Plays a plan from start to finish, and keeps what the page needs to show any moment of it.
import ./combine
import ./driver { Driver, Job }
import ./farm { Farm, LateRule }
import ./harvest { CartActivity, Harvest, Order }
import ./plan { Plan }
import ./track { Span, Track }
import ./truck
import ./units { last_tick }

// A moment is found by replaying the orders since the snapshot before it.
const ticks_per_snapshot = 60

// An unbroken stretch of one job in which grain moved. A haul has one for each filling of a truck.
// Its times are those of the first and last grain, and its pass is where the combine was at first.
pub data Errand {
  job: Job,
  start: Int,
  end: Int,
  pass: Int? = none,
  // Whether grain also moved on a later pass.
  spans_a_turn: Bool = false,
  // Whether the cart took any of it from behind the combine.
  was_behind: Bool = false,
  grain: Int = 0,
  moving_ticks: Int = 0,
  stopped_ticks: Int = 0,
  truck: Int? = none,
  // How long the cart waited at the gate for that truck.
  waited_ticks: Int = 0,
}

pub type Preview {
  pub readonly rule: LateRule,
  pub readonly combines: List<Track<combine.Activity>>,
  // For each combine, when it was cutting or standing with its spout toward standing corn.
  pub readonly spouts_blocked: List<List<Span<Bool>>>,
  pub readonly cart: Track<CartActivity> = Track {},
  pub readonly trucks: List<Track<truck.Activity>>,
  pub readonly errands: List<Errand> = [],
  // What the driver was busy with. A visit is his job from when he sets off until he pulls away.
  pub readonly jobs: List<Span<Job>> = [],
  // These are none if that doesn't happen within the day.
  pub readonly cut_at: Int? = none,
  pub readonly delivered_at: Int? = none,
  pub readonly emptied_at: List<Int?>,
  snapshots: List<Harvest> = [],
  orders: List<Order> = [],
}

pub fn Preview.new(farm: Farm, plan: Plan) -> Preview {
  claim (result.cut_at else 0) <= last_tick and (result.delivered_at else 0) <= last_tick

  var harvest = Harvest(farm), driver = Driver(farm.when_late), under_way: (Job, Int?)? = none
  var preview = Preview {
    rule: farm.when_late,
    combines: List.filled(farm.combines.size, Track {}),
    spouts_blocked: List.filled(farm.combines.size, []),
    trucks: List.filled(farm.trucks, Track {}),
    emptied_at: List.filled(farm.combines.size, none),
  }

  loop {
    if harvest.tick % ticks_per_snapshot == 0 { preview.snapshots.push(harvest) }
    if preview.cut_at is none and harvest.is_cut() { preview.cut_at = harvest.tick }
    if harvest.is_delivered() { preview.delivered_at = harvest.tick }
    if preview.delivered_at is not none or harvest.tick == last_tick { return preview }

    (job, order) = driver.decide(plan, harvest)
    (load, pass) = (harvest.cart.load, pass_of(job, harvest))
    waited_ticks = preview.ticks_without_a_truck()
    preview.record_spouts(harvest)
    track.extend(edit preview.jobs, job)
    harvest.step(order)
    preview.record(order, harvest)

    truck = harvest.trucks.find_where(it => it.activity == :filling)
    if under_way != (job, truck) { under_way = none }
    if harvest.cart.load == load { continue }

    if under_way is none {
      preview.errands.push(Errand {
        job,
        start: harvest.tick - 1,
        end: harvest.tick,
        pass,
        truck,
        waited_ticks,
      })

      under_way = (job, truck)
    }

    edit errand = preview.errands[preview.errands.size - 1]
    errand.add_tick(harvest, pass, (harvest.cart.load - load).abs())
  }
}

fn pass_of(job: Job, harvest: Harvest) -> Int? {
  job.combine().map(it => harvest.combines[it].pass())
}

// How long the cart has been waiting for a truck, as of the latest tick.
fn Preview.ticks_without_a_truck(self) -> Int {
  if @cart.spans.last() is some(span) and span.what == :no_truck { span.ticks() } else { 0 }
}

fn Preview.record_spouts(edit self, harvest: Harvest) {
  for number, machine in harvest.combines {
    is_in_corn = machine.turn_left == 0 and not machine.is_done(harvest.ground)
    track.extend(
      edit @spouts_blocked[number],
      is_in_corn and not machine.spout_is_clear(harvest.ground),
    )
  }
}

fn Preview.record(edit self, order: Order, harvest: Harvest) {
  @orders.push(order)
  @cart.record(harvest.cart_activity, harvest.cart.load)
  for number, machine in harvest.combines {
    @combines[number].record(machine.activity, machine.tank)
    if @emptied_at[number] is none and harvest.is_emptied(number) {
      @emptied_at[number] = harvest.tick
    }
  }

  for number, machine in harvest.trucks { @trucks[number].record(machine.activity, machine.load) }
}

fn Errand.add_tick(edit self, harvest: Harvest, pass: Int?, grain: Int) {
  @end = harvest.tick
  @grain += grain
  if pass != @pass { @spans_a_turn = true }
  if @job.combine() is some(number) {
    activity = harvest.combines[number].activity

    // A combine that's still full has the cart alongside, so the visit isn't what stopped it.
    if activity is :unloading_on_the_move | :full { @moving_ticks += 1 }
    if activity == :stopped_to_unload { @stopped_ticks += 1 }
    if pass == harvest.ground.lane_at(harvest.cart.spot.across) { @was_behind = true }
  }
}

// The tick at which the preview ends.
pub fn Preview.end(self) -> Int { @orders.size }

pub fn Preview.at(self, tick: Int) -> Harvest {
  require 0 <= tick <= @end()

  var harvest = copy @snapshots[tick / ticks_per_snapshot]
  for order in @orders[harvest.tick..tick] { harvest.step(order) }
  harvest
}

// The orders may differ, since following a combine is the same as trying in vain to unload it.
pub fn Preview.is_same_harvest(self, other: Preview) -> Bool {
  Preview { ..self, orders: other.orders } == other
}

pub fn Preview.stopped_ticks_of(self, number: Int) -> Int {
  @combines[number].spans.sum(span => if span.what.is_stop { span.ticks() } else { 0 })
}

// How long the combines stand with corn still to cut, all added together.
pub fn Preview.stopped_ticks(self) -> Int {
  List.filled_by(@combines.size, number => @stopped_ticks_of(number)).sum()
}

pub fn Preview.truck_wait_ticks(self) -> Int {
  @cart.spans.sum(span => if span.what == :no_truck { span.ticks() } else { 0 })
}
