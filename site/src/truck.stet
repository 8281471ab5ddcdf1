// A truck, which is filled at the gate, delivers halfway through its trip and comes back.
import ./farm { Farm }
import ./units

pub table Activity | label: Str {
  parked           | "Parked"
  filling          | "Being filled"
  hauling          | "To the elevator"
  returning        | "Driving back"
}

pub type Truck {
  pub readonly capacity: Int,
  pub readonly trip_ticks: Int,
  pub readonly load: Int = 0,
  // It's back at the gate in this many ticks.
  pub readonly ticks_away: Int = 0,
  pub readonly activity: Activity = :parked,
}
  claim 0 <= @load <= @capacity
  claim 0 <= @ticks_away <= @trip_ticks and @trip_ticks >= 4
  // It comes back empty.
  claim if 0 < @ticks_away <= @trip_ticks / 2 { @load == 0 }

pub fn Truck.new(farm: Farm) -> Truck {
  Truck {
    capacity: units.grain(farm.truck_capacity),
    trip_ticks: farm.round_trip * units.ticks_per_minute,
  }
}

pub fn Truck.can_be_filled(self) -> Bool { @ticks_away == 0 and @load < @capacity }

// Takes as much of `offered` as it has room for, and returns how much that was.
pub fn Truck.fill(edit self, offered: Int) -> Int {
  require offered >= 0 and @can_be_filled()

  amount = min(offered, @capacity - @load)
  @load += amount
  @activity = :filling
  amount
}

// Begins a tick. It sets off when it's full, or with part of a load if there's no more grain to
// come.
pub fn Truck.set_off_if_due(edit self, is_last_load: Bool) {
  if @ticks_away > 0 { return }
  @activity = :parked
  if @load == @capacity or (is_last_load and @load > 0) { @ticks_away = @trip_ticks }
}

// Spends the tick on the road, if it's away, and returns the grain that it delivered meanwhile.
pub fn Truck.drive(edit self) -> Int {
  claim result >= 0 and @load + result == old @load

  if @ticks_away == 0 { return 0 }
  @ticks_away -= 1
  @activity = if @load > 0 { :hauling } else { :returning }
  if @ticks_away > @trip_ticks / 2 { return 0 }
  replace(edit @load, 0)
}
