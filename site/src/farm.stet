// Everything that the manager sets: the field, the machines and where the trucks park.
import json { Json }
import ./units

pub const most_combines = 4
pub const most_trucks = 6
pub const least_yield = 50
pub const most_yield = 350

pub type Rows = Int where 64 <= it <= 1056, "Enter 64 to 1,056 rows."
pub type RowFeet = Int where 400 <= it <= 2640, "Enter 400 to 2,640 feet."
pub type Yield = Int where least_yield <= it <= most_yield, "Enter 50 to 350 bushels an acre."
pub type GiveOrTake = Int where 0 <= it <= 50, "Enter 0 to 50 bushels an acre."
pub type TankBushels = Int where 100 <= it <= 600, "Enter 100 to 600 bushels."
pub type LoadBushels = Int where 300 <= it <= 2500, "Enter 300 to 2,500 bushels."
pub type AugerRate = Int where 120 <= it <= 1200, "Enter 120 to 1,200 bushels a minute."
pub type Mph = Decimal(1)
pub type CombineSpeed = Mph where 2.0 <= it <= 7.0, "Enter 2.0 to 7.0 mph."
pub type CartSpeed = Int where 8 <= it <= 20, "Enter 8 to 20 mph."
pub type TruckCount = Int where 1 <= it <= most_trucks, "Enter 1 to 6 trucks."
pub type TripMinutes = Int where 4 <= it <= 180, "Enter 4 to 180 minutes."
pub type MinuteOfDay = Int where 0 <= it < 24 * 60

pub table Header | rows: Int {
  eight_row      | 8
  twelve_row     | 12
  sixteen_row    | 16
}

// A header cuts the number of rows that its name says. A saved project has just the name.
claim every header: Header {
  header.rows == match header {
    :eight_row => 8
    :twelve_row => 12
    :sixteen_row => 16
  }
}

// The order in which a combine cuts its share of the field.
pub table Pattern | label: Str {
  back_and_forth  | "Back and forth"
  middle_out      | "Middle out"
}

// Roads run along the field's west end and its south side, and the trucks park at one gate.
pub table Gate | label: Str {
  northwest    | "Northwest gate"
  west         | "West gate"
  southwest    | "Southwest gate"
  south        | "South gate"
  southeast    | "Southeast gate"
}

// What the cart's driver does about a visit that he's late for.
pub table LateRule | label: Str {
  by_clock         | "Keep to the clock"
  in_order         | "Keep the order"
}

pub data CombineSetup {
  tank: TankBushels = 350,
  speed: CombineSpeed = 4.5,
  pattern: Pattern = :middle_out,
}

pub type CombineSetups = List<CombineSetup> where 1 <= it.size <= most_combines

pub data Farm {
  field_name: Text = "Creek field",
  starts_at: MinuteOfDay = 9 * 60,
  rows: Rows = 288,
  row_feet: RowFeet = 1320,
  yield: Yield = 210,
  // How far off the yield may be.
  give_or_take: GiveOrTake = 20,
  header: Header = :twelve_row,
  combines: CombineSetups = [CombineSetup {}, CombineSetup { pattern: :back_and_forth }],
  combine_auger: AugerRate = 240,
  cart_capacity: LoadBushels = 1000,
  cart_speed: CartSpeed = 12,
  cart_auger: AugerRate = 600,
  when_late: LateRule = :by_clock,
  trucks: TruckCount = 2,
  truck_capacity: LoadBushels = 950,
  round_trip: TripMinutes = 22,
  gate: Gate = :south,
}

pub Header is Json
pub Pattern is Json
pub Gate is Json
pub LateRule is Json
pub CombineSetup is Json
pub Farm is Json

pub fn Farm.acres(self) -> F64 { F64(@rows * @row_feet) / F64(units.row_feet_per_acre) }

// All the grain that's standing in the field at the start.
pub fn Farm.crop(self) -> Int { @rows * @row_feet * @yield }

// A pass is a strip as wide as the header. They're numbered from the north.
pub fn Farm.pass_count(self) -> Int { @rows.ceil_div(@header.rows) }

// The last pass has whatever rows are left.
pub fn Farm.rows_in(self, pass: Int) -> Int { min(@header.rows, @rows - pass * @header.rows) }

// The passes that a combine cuts, in order. It heads east on the first, and turns round after each.
pub fn Farm.passes_of(self, combine: Int) -> List<Int> {
  claim result.size > 0
  claim every pass in result { @block_start(combine) <= pass < @block_start(combine + 1) }

  first = @pass_count() * combine / @combines.size
  count = @pass_count() * (combine + 1) / @combines.size - first
  match @combines[combine].pattern {
    :back_and_forth => List.filled_by(count, n => first + n)
    :middle_out => List.filled_by(count, n => first + count / 2 + from_middle(n))
  }
}

// The first pass of a combine's share of the field.
pub spec fn Farm.block_start(self, combine: Int) -> Int { @pass_count() * combine / @combines.size }

// Circling to the left from the middle keeps the spout, which is on the left, over cut ground.
fn from_middle(n: Int) -> Int {
  if n % 2 == 0 { n / 2 } else { -(n + 1) / 2 }
}
