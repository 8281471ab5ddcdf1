// The field, and how much of it has been cut.
//
// The headlands at each end and one round along each side were cut beforehand, so all the ground
// outside the passes can be driven on.
import ./farm { Farm, Gate }

// How far beyond the ends of the rows the machines turn and cross.
pub const headland = 45

// Feet east of the rows' west ends, and south of the first row.
pub data Spot { along: Int, across: Int }

// Machines drive along the rows or across them, and never on a slant.
pub fn distance(from: Spot, to: Spot) -> Int {
  (from.along - to.along).abs() + (from.across - to.across).abs()
}

pub data Pass { heads_east: Bool, grain_per_foot: Int, feet_cut: Int = 0 }

pub type Ground {
  pub readonly length: Int,
  pub readonly pass_width: Int,
  pub readonly passes: List<Pass>,
}
  claim @pass_width > 0
  claim every pass in @passes { 0 <= pass.feet_cut <= @length and pass.grain_per_foot > 0 }

pub fn Ground.new(farm: Farm) -> Ground {
  claim result.harvested() == 0

  var eastward = Set<Int>()
  for combine in 0..farm.combines.size {
    for n, pass in farm.passes_of(combine) {
      if n % 2 == 0 { eastward.add(pass) }
    }
  }

  passes = List.filled_by(farm.pass_count(), pass => Pass {
    heads_east: eastward.has(pass),
    grain_per_foot: farm.rows_in(pass) * farm.yield,
  })

  Ground { length: farm.row_feet, pass_width: farm.header.rows * 5 / 2, passes }
}

// The grain that the cut ground has given up.
pub spec fn Ground.harvested(self) -> Int {
  @passes.sum(pass => pass.feet_cut * pass.grain_per_foot)
}

// Whether the two differ only in how much has been cut.
pub spec fn Ground.is_same_field(self, other: Ground) -> Bool {
  @length == other.length
    and @pass_width == other.pass_width
    and @passes.size == other.passes.size
    and every n, pass in @passes {
      pass.heads_east == other.passes[n].heads_east
        and pass.grain_per_foot == other.passes[n].grain_per_foot
    }
}

pub fn Ground.feet_left(self, pass: Int) -> Int { @length - @passes[pass].feet_cut }

// Cuts some more of a pass, and returns the grain from it.
pub fn Ground.cut(edit self, pass: Int, feet: Int) -> Int {
  require 0 <= feet <= @feet_left(pass)
  claim result == feet * @passes[pass].grain_per_foot
  claim @harvested() == old @harvested() + result

  @passes[pass].feet_cut += feet
  feet * @passes[pass].grain_per_foot
}

// A lane is a pass, or a strip of the same width outside them, such as -1 on the north side.
pub fn Ground.lane_at(self, across: Int) -> Int { across.floor_div(@pass_width) }

pub fn Ground.middle_of(self, lane: Int) -> Int { lane * @pass_width + @pass_width / 2 }

// The corn that's standing in a lane runs from the first number up to just before the second.
pub fn Ground.standing(self, lane: Int) -> (Int, Int) {
  pass = @passes.get(lane) else return (0, 0)
  if pass.heads_east { (pass.feet_cut, @length) } else { (0, @length - pass.feet_cut) }
}

// Corn stands in a pass from where its combine has got to, up to the far end, and nowhere else.
pub spec fn Ground.has_corn(self, lane: Int, along: Int) -> Bool {
  pass = @passes.get(lane) else return false
  feet_from_start = if pass.heads_east { along } else { @length - 1 - along }
  pass.feet_cut <= feet_from_start < @length
}

pub fn Ground.is_cut(self, lane: Int, along: Int) -> Bool {
  claim result == not @has_corn(lane, along)

  (west, east) = @standing(lane)
  along < west or along >= east
}

pub fn Ground.is_cut_at(self, spot: Spot) -> Bool { @is_cut(@lane_at(spot.across), spot.along) }

// Whether a lane is cut all the way between two points, which may come in either order.
pub fn Ground.is_cut_between(self, lane: Int, from: Int, to: Int) -> Bool {
  claim result == every along in min(from, to)..=max(from, to) { not @has_corn(lane, along) }

  (west, east) = @standing(lane)
  prove west == east or min(from, to) >= east or @has_corn(lane, max(west, min(from, to)))
  west == east or max(from, to) < west or min(from, to) >= east
}

// Where the cart stands to fill a truck that's parked at a gate.
pub fn Ground.spot_of(self, gate: Gate) -> Spot {
  claim @is_cut_at(result)

  south_side = @middle_of(@passes.size)
  match gate {
    :northwest => Spot { along: -headland, across: @middle_of(0) }
    :west => Spot { along: -headland, across: @middle_of(@passes.size / 2) }
    :southwest => Spot { along: -headland, across: south_side }
    :south => Spot { along: @length / 2, across: south_side }
    :southeast => Spot { along: @length + headland, across: south_side }
  }
}
