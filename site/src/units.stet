// The whole numbers that the harvest is counted in, so that nothing is lost to rounding.

// Rows are 30 inches apart, so an acre has this many feet of row.
pub const row_feet_per_acre = 17_424

// Grain is counted in 17,424ths of a bushel. A foot of row then yields exactly as many of them as
// an acre yields bushels.
pub const grain_per_bushel = row_feet_per_acre

// Time passes in ticks, which are counted from the start of the harvest.
pub const seconds_per_tick = 5
pub const ticks_per_minute = 60 / seconds_per_tick

// The preview gives up on a field that isn't finished after a day and a night.
pub const last_tick = 24 * 60 * ticks_per_minute

pub fn grain(bushels: Int) -> Int { bushels * grain_per_bushel }

pub fn grain_per_tick(bushels_a_minute: Int) -> Int { grain(bushels_a_minute) / ticks_per_minute }

// Whether this many feet in a tick is a speed, to the nearest foot.
pub spec fn is_speed(feet: Int, tenths_of_mph: Int) -> Bool {
  tenths_in_an_hour = 10 * 60 * ticks_per_minute
  (feet * tenths_in_an_hour - tenths_of_mph * 5280).abs() <= tenths_in_an_hour / 2
}

// Rounds to the nearest bushel.
pub fn bushels(amount: Int) -> Int { (amount + grain_per_bushel / 2).floor_div(grain_per_bushel) }

// Rounds to the nearest foot. A mile an hour is 22 feet in three ticks.
pub fn feet_per_tick(tenths_of_mph: Int) -> Int { (tenths_of_mph * 22 + 15) / 30 }

expect feet_per_tick(45) == 33 and feet_per_tick(120) == 88
expect grain_per_tick(240) == grain(20)
expect bushels(grain(7) + 8711) == 7 and bushels(grain(7) + 8712) == 8
