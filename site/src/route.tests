import ./farm { CombineSetup, Farm }

// There are six passes, each 30 feet wide. The even ones are cut from the west.
fn ground_with(feet_cut: [Int]) -> Ground {
  var ground =
    Ground(Farm { rows: 72, row_feet: 1000, combines: [CombineSetup { pattern: :back_and_forth }] })
  for pass, feet in feet_cut { _ = ground.cut(pass, feet) }
  ground
}

fn in_lane(lane: Int, along: Int) -> Spot { Spot { along, across: lane * 30 + 15 } }

fn feet_between(ground: Ground, from: Spot, to: Spot) -> Int {
  length_of(from, corners(ground, from, to))
}

test "the cart cuts across passes that are done" {
  expect feet_between(ground_with([1000, 1000, 600]), in_lane(0, 500), in_lane(2, 500)) == 60
}

test "the cart goes round standing corn by the nearer headland" {
  ground = ground_with([1000, 0, 1000])
  expect feet_between(ground, in_lane(0, 100), in_lane(2, 100)) == 145 + 60 + 145
  expect feet_between(ground, in_lane(0, 800), in_lane(2, 800)) == 245 + 60 + 245
}

test "the cart takes the longer way, if that meets a moving combine head-on" {
  ground = ground_with([1000, 0, 1000])
  (from, to) = (in_lane(0, 400), in_lane(2, 400))
  expect drive(ground, from, to, 88) == in_lane(0, 312)
  expect drive(ground, from, to, 88, drift: 37) == in_lane(0, 488)
}

test "a pass that's cut from the far end is reached by the outside round" {
  ground = ground_with([200, 300])
  expect feet_between(ground, in_lane(0, 100), in_lane(1, 800)) == 30 + 945 + 60 + 245
}

test "from behind a combine, the cart steps across to a cut pass, and doesn't go back round" {
  // The second pass has corn in its western 200 feet, and the gate is at the southwest corner.
  ground = ground_with([1000, 800])
  expect feet_between(ground, in_lane(1, 260), ground.spot_of(:southwest)) == 30 + 305 + 180
}

test "the cart crosses a pass just behind its combine" {
  ground = ground_with([1000, 1000, 450, 1000])
  expect feet_between(ground, in_lane(1, 500), in_lane(3, 500)) == 51 + 60 + 51
}

test "the cart stays put if it's sent into standing corn" {
  expect drive(ground_with([200]), in_lane(0, 100), in_lane(3, 500), 5000) == in_lane(0, 100)
}

type Feet = Int where 0 <= it <= 1000
type Lane = Int where -1 <= it <= 6

test "foot by foot, the cart gets to any cut spot and never touches corn" (
  cuts: [Feet; 6],
  lanes: (Lane, Lane),
  alongs: (Feet, Feet),
) {
  ground = ground_with(cuts)
  var here = nearest_cut(ground, lanes.0, alongs.0)
  goal = nearest_cut(ground, lanes.1, alongs.1)
  for _ in 0..4000 {
    here = drive(ground, here, goal, 1)
    expect ground.is_cut_at(here)
  }

  expect here == goal
}

fn nearest_cut(ground: Ground, lane: Int, along: Int) -> Spot {
  if ground.is_cut(lane, along) { return in_lane(lane, along) }
  (west, east) = ground.standing(lane)
  in_lane(lane, if along - west < east - along { west - 1 } else { east })
}

const no_way = 1_000_000

// The feet from one spot to another, when the cart may change lanes at any foot of the rows, on
// either headland, or level with either spot.
fn plain_feet(ground: Ground, from: Spot, to: Spot) -> Int {
  alongs = (List.filled_by(1000, n => n) + [-45, 1045, from.along, to.along]).sorted()
  place = spot_in(alongs, from)
  var feet = List.filled(8, List.filled(alongs.size, no_way)), reached = Deque<(Int, Int)>()
  feet[place.0][place.1] = 0
  reached.push_back(place)
  while reached.pop_front() is some((row, n)) {
    for (next_row, next) in [(row, n - 1), (row, n + 1), (row - 1, n), (row + 1, n)] {
      along = alongs.get(next) else continue
      if not 0 <= next_row < 8 or not ground.is_cut(next_row - 1, along) { continue }
      further = feet[row][n] + (along - alongs[n]).abs() + 30 * (next_row - row).abs()
      if further < feet[next_row][next] {
        feet[next_row][next] = further
        reached.push_back((next_row, next))
      }
    }
  }

  (row, n) = spot_in(alongs, to)
  feet[row][n]
}

fn spot_in(alongs: [Int], spot: Spot) -> (Int, Int) {
  (spot.across.floor_div(30) + 1, alongs.find(spot.along) else panic("both spots are listed"))
}

test "the cart takes a shortest way over cut ground, and gets there as soon as that allows" (
  cuts: [Feet; 6],
  lanes: (Lane, Lane),
  alongs: (Feet, Feet),
) {
  set_time_limit(120s)

  ground = ground_with(cuts)
  var here = nearest_cut(ground, lanes.0, alongs.0)
  goal = nearest_cut(ground, lanes.1, alongs.1)
  least = plain_feet(ground, here, goal)
  expect feet_between(ground, here, goal) == least
  for _ in 0..least.ceil_div(88) { here = drive(ground, here, goal, 88) }
  expect here == goal
}
