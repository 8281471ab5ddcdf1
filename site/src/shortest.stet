// Finds a shortest way over cut ground. It only proposes: route.stet checks each move.
//
// Such a way need only turn level with one of its ends, on a headland, or at an edge of the
// standing corn. So this is an A* search of the small grid that those lines make.
import ./ground { Ground, Spot, distance, headland }

// A way to a point of the grid, which is its last step and its length. `at_best` adds what it has
// still to go if no corn is in the way.
data Way { column: Int, row: Int, previous: Int, feet: Int, at_best: Int }

// The spots along the way, which end with `to`. It's none if there's no way there.
pub fn route(ground: Ground, from: Spot, to: Spot) -> List<Spot>? {
  (alongs, acrosses) = grid_lines(ground, from, to)
  start = Way {
    column: try alongs.find(from.along),
    row: try acrosses.find(from.across),
    previous: -1,
    feet: 0,
    at_best: distance(from, to),
  }

  var open = Heap.of([start], is_more_promising), taken = List<(Spot, Int)>()
  var is_reached = List.filled(alongs.size * acrosses.size, false)
  while open.pop(is_more_promising) is some(way) {
    if replace(edit is_reached[way.row * alongs.size + way.column], true) { continue }
    here = Spot { along: alongs[way.column], across: acrosses[way.row] }
    taken.push((here, way.previous))
    if here == to { return trace_back(taken) }

    for (east, south) in [(-1, 0), (1, 0), (0, -1), (0, 1)] {
      (column, row) = (way.column + east, way.row + south)
      (some(along), some(across)) = (alongs.get(column), acrosses.get(row)) else continue
      if is_reached[row * alongs.size + column] { continue }
      if not ground.is_cut_between(ground.lane_at(across), here.along, along) { continue }
      next = Spot { along, across }
      feet = way.feet + distance(here, next)
      at_best = feet + distance(next, to)
      open.push(Way { column, row, previous: taken.size - 1, feet, at_best }, is_more_promising)
    }
  }

  none
}

fn is_more_promising(a: Way, b: Way) -> Bool { (a.at_best, -a.feet) < (b.at_best, -b.feet) }

// Each spot comes with the position of the one before it, which is -1 for the first.
fn trace_back(taken: [(Spot, Int)]) -> List<Spot> {
  var spots = List<Spot>(), position = taken.size - 1
  while position >= 0 {
    spots.push(taken[position].0)
    position = taken[position].1
  }

  spots.reversed()
}

// The grid's lines across the rows and along them, in order. Of a run of lanes that are alike it
// has the first and the last, so a step to the next line is clear if both of its ends are.
fn grid_lines(ground: Ground, from: Spot, to: Spot) -> (List<Int>, List<Int>) {
  var alongs: List<Int> = [from.along, to.along, -headland, ground.length + headland]
  var acrosses: List<Int> = [from.across, to.across], corn_before = (0, 0)
  for lane in 0..=ground.passes.size {
    (west, east) = ground.standing(lane)
    corn = if west < east { (west, east) } else { (0, 0) }
    if replace(edit corn_before, corn) == corn { continue }
    acrosses.extend([ground.middle_of(lane - 1), ground.middle_of(lane)])
    if 0 < west < east { alongs.push(west - 1) }
    if west < east < ground.length { alongs.push(east) }
  }

  (in_order(alongs), in_order(acrosses))
}

fn in_order(take lines: List<Int>) -> List<Int> {
  lines.sort()
  lines.dedup()
  lines
}
