// How the cart gets from one spot to another without driving through standing corn.
import ./ground { Ground, Spot, distance, headland }
import ./shortest

// Whether a machine can drive from one spot to the other in a straight line, on cut ground.
pub fn is_clear(ground: Ground, from: Spot, to: Spot) -> Bool {
  if from.across == to.across {
    return ground.is_cut_between(ground.lane_at(from.across), from.along, to.along)
  }

  if from.along != to.along { return false }
  north = ground.lane_at(min(from.across, to.across))
  south = ground.lane_at(max(from.across, to.across))
  for lane in north..=south {
    if not ground.is_cut(lane, from.along) { return false }
  }

  true
}

// Drives up to `feet` toward `to` by a quick route, and returns the spot that it gets to. If the
// goal is moving, `drift` is its speed eastward, as a percentage of the cart's.
pub fn drive(ground: Ground, from: Spot, to: Spot, feet: Int, drift: Int = 0) -> Spot {
  require feet >= 0
  claim distance(from, result) <= feet
  claim if ground.is_cut_at(from) { ground.is_cut_at(result) }
  claim can_drive(ground, from, result, feet)

  var here = from, feet_left = feet
  for corner in corners(ground, from, to, drift) {
    invariant every allowed in feet - feet_left..=feet { can_drive(ground, from, here, allowed) }

    next = drive_straight(ground, here, corner, feet_left)
    feet_left -= distance(here, next)
    here = next
    if here != corner { break }
  }

  here
}

// Every move is made here, and is checked here, whatever route was proposed.
fn drive_straight(ground: Ground, from: Spot, to: Spot, feet: Int) -> Spot {
  require feet >= 0
  claim distance(from, result) <= feet
  claim result == from or is_all_cut(ground, from, result)
  claim result == from or ground.is_cut_at(result)

  next = Spot {
    along: from.along + (to.along - from.along).clamp(-feet, feet),
    across: from.across + (to.across - from.across).clamp(-feet, feet),
  }

  if is_clear(ground, from, next) { next } else { from }
}

spec fn is_all_cut(ground: Ground, a: Spot, b: Spot) -> Bool {
  every along in min(a.along, b.along)..=max(a.along, b.along) {
    every across in min(a.across, b.across)..=max(a.across, b.across) {
      not ground.has_corn(across.floor_div(ground.pass_width), along)
    }
  }
}

spec fn feet_apart(a: Spot, b: Spot) -> Int {
  max(a.along - b.along, b.along - a.along) + max(a.across - b.across, b.across - a.across)
}

// Whether a way of at most `feet` leads from one spot to the other, all of it on cut ground. Being
// near isn't enough, since a pass of standing corn is narrower than a tick's drive.
pub spec fn can_drive(ground: Ground, from: Spot, to: Spot, feet: Int) -> Bool {
  decreases feet

  if feet < 0 { return false }
  from == to or any corner: Spot {
    corner != to
      and is_all_cut(ground, corner, to)
      and can_drive(ground, from, corner, feet - feet_apart(corner, to))
  }
}

// The corners of a route, which end with `to`. There are none if there's no way there.
fn corners(ground: Ground, from: Spot, to: Spot, drift: Int = 0) -> List<Spot> {
  if from == to { return [] }
  var routes = routes_crossing_once(ground, from, to)

  // There's no need to search if one of those goes straight there.
  is_straight = routes.any(
    route => length_of(from, route) == distance(from, to) and is_drivable(ground, from, route)
  )
  if not is_straight and shortest.route(ground, from, to) is some(found) { routes.push(found) }
  quickest(ground, from, drift, routes) else []
}

// These follow the rows, cross them once, and follow them again.
fn routes_crossing_once(ground: Ground, from: Spot, to: Spot) -> List<List<Spot>> {
  crossings = [from.along, to.along, -headland, ground.length + headland]
  crossings.map(along => [Spot { ..from, along }, Spot { ..to, along }, to])
}

fn quickest(ground: Ground, from: Spot, drift: Int, take routes: List<List<Spot>>) -> List<Spot>? {
  routes.sort_by(
    route => length_of(from, route) * 100 / max(1, 100 - approach(from, route) * drift)
  )
  routes.first_where(route => is_drivable(ground, from, route))
}

// It's 1 if a route last follows the rows eastward, and -1 if westward. Meeting a combine head-on
// can be quicker than a shorter route that has to chase it.
fn approach(from: Spot, route: [Spot]) -> Int {
  goal = route[route.size - 1].along
  before = route.last_where(corner => corner.along != goal) else from
  (goal - before.along).clamp(-1, 1)
}

fn length_of(from: Spot, route: [Spot]) -> Int {
  var here = from, feet = 0
  for corner in route {
    feet += distance(here, corner)
    here = corner
  }

  feet
}

fn is_drivable(ground: Ground, from: Spot, route: [Spot]) -> Bool {
  var here = from
  for corner in route {
    if not is_clear(ground, here, corner) { return false }
    here = corner
  }

  true
}
