// How times, amounts and machines are put to the manager.
import ./farm { Farm }
import ./units { seconds_per_tick, ticks_per_minute }

const seconds_per_day = 24 * 60 * 60

fn second_of(farm: Farm, tick: Int) -> Int { farm.starts_at * 60 + tick * seconds_per_tick }

// Such as "9:05".
pub fn short_time(farm: Farm, tick: Int) -> Text {
  minutes = second_of(farm, tick) / 60
  "{(minutes / 60 + 11) % 12 + 1}:{(minutes % 60).zero_pad(2)}"
}

// Such as "9:05:20".
pub fn exact_time(farm: Farm, tick: Int) -> Text {
  "{short_time(farm, tick)}:{(second_of(farm, tick) % 60).zero_pad(2)}"
}

// Such as "9:05:20–9:06:00".
pub fn exact_times(farm: Farm, start: Int, end: Int) -> Text {
  "{exact_time(farm, start)}–{exact_time(farm, end)}"
}

// Such as "9:05 am".
pub fn time(farm: Farm, tick: Int) -> Text { "{short_time(farm, tick)} {half_of_day(farm, tick)}" }

pub fn half_of_day(farm: Farm, tick: Int) -> Text {
  second = second_of(farm, tick)
  half = if second % seconds_per_day < seconds_per_day / 2 { "am" } else { "pm" }
  if second < seconds_per_day { half } else { "{half} next day" }
}

pub fn finish(farm: Farm, tick: Int?) -> Text { tick.map(it => time(farm, it)) else "Not in 24 h" }

// Seconds are left out from an hour up.
pub fn duration(ticks: Int) -> Text {
  (minutes, seconds) = (ticks / ticks_per_minute, ticks % ticks_per_minute * seconds_per_tick)
  if minutes >= 60 { return "{minutes / 60} h {(minutes % 60).zero_pad(2)} min" }
  if seconds == 0 { return "{minutes} min" }
  if minutes == 0 { "{seconds} s" } else { "{minutes} min {seconds} s" }
}

// This keeps the seconds, however long it is.
pub fn exact_duration(ticks: Int) -> Text {
  odd_ticks = ticks % ticks_per_minute
  if odd_ticks == 0 or odd_ticks == ticks { return duration(ticks) }
  "{duration(ticks - odd_ticks)} {duration(odd_ticks)}"
}

pub fn bushels(grain: Int) -> Text { "{units.bushels(grain).with_commas()} bu" }

pub fn combine(number: Int) -> Text { "Combine {number + 1}" }

pub fn truck(number: Int) -> Text { "Truck {number + 1}" }

test "times go past noon and midnight" {
  farm = Farm { starts_at: 11 * 60 + 59 }
  expect exact_time(farm, 11) == "11:59:55" and time(farm, 11) == "11:59 am"
  expect time(farm, 12) == "12:00 pm"
  expect time(farm, 12 + 12 * 60 * 12) == "12:00 am next day"
}

expect [0, 1, 12, 25, 781].map(duration) == ["0 min", "5 s", "1 min", "2 min 5 s", "1 h 05 min"]
expect [1, 25, 720, 781].map(exact_duration) == ["5 s", "2 min 5 s", "1 h 00 min", "1 h 05 min 5 s"]
