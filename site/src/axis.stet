// The stretch of time that the timeline or a chart shows, and where things go along it.
import ./farm { Farm }
import ./track { Level }
import ./units { ticks_per_minute }

const round_to = 10 * ticks_per_minute
const mark_minutes = [1, 2, 5, 10, 15, 30, 60, 120]
const most_marks_in_view = 18
const most_steps_in_a_chart = 4

pub type Axis { pub readonly ticks: Int }

// It's rounded up, so that a small change to the plan seldom changes the scale.
pub fn Axis.new(end: Int) -> Axis { Axis { ticks: (end / round_to + 1) * round_to } }

pub fn Axis.percent(self, ticks: Int) -> F64 { F64(ticks) * 100.0 / F64(@ticks) }

// The tick that's `x` pixels along a timeline of some width.
pub fn Axis.tick_at(self, x: F64, width: F64) -> Int {
  (x / width * F64(@ticks)).round().to_int_clamped(-@ticks, 2 * @ticks)
}

// The ticks to label, which are round times on the clock.
pub fn Axis.marks(self, farm: Farm, zoom: Int) -> List<Int> {
  in_view = @ticks / ticks_per_minute / zoom
  step = mark_minutes.first_where(minutes => in_view <= minutes * most_marks_in_view) else 120
  var marks = List<Int>(), tick = (-farm.starts_at).floor_mod(step) * ticks_per_minute
  while tick < @ticks {
    marks.push(tick)
    tick += step * ticks_per_minute
  }

  marks
}

// A chart's scale, which runs from its first mark to its last. It has none if it has no times.
pub type Scale { pub readonly marks: List<Int> }

// The marks are round times on the clock, and just take in all of `ticks`.
pub fn Scale.new(farm: Farm, ticks: [Int]) -> Scale {
  (some(first), some(last)) = (ticks.min(), ticks.max()) else return Scale { marks: [] }
  least_minutes = (last - first).ceil_div(most_steps_in_a_chart * ticks_per_minute)
  minutes =
    mark_minutes.first_where(it => it >= least_minutes) else least_minutes.ceil_div(180) * 180
  step = minutes * ticks_per_minute
  from = first - (first + farm.starts_at * ticks_per_minute) % step
  Scale { marks: List.filled_by(max(1, (last - from).ceil_div(step)) + 1, n => from + n * step) }
}

pub fn Scale.percent(self, tick: Int) -> F64 {
  F64(tick - @marks[0]) * 100.0 / F64(@marks[@marks.size - 1] - @marks[0])
}

// The points of a polygon for a machine's load. Its x is in ticks, and its y is 0 when it's full
// and 100 when it's empty.
pub fn load_outline(levels: [Level], capacity: Int) -> Text {
  points = levels.map(level => {
    "{level.tick},{(100.0 - F64(level.grain) * 100.0 / F64(capacity)).to_fixed(1)}"
  })

  "{points.join(" ")} {levels.last()?.tick else 0},100"
}

test "the marks fall on round times, wherever the day starts" {
  farm = Farm { starts_at: 9 * 60 + 7 }
  expect Axis(250).marks(farm, 1)[..2] == [12, 36]
  expect Axis(250).marks(farm, 2)[..2] == [0, 12]
}

test "a chart's scale has a few round marks, and takes in every time" (
  farm: Farm,
  drawn: List<u16>,
) {
  ticks = drawn.map(it => Int(it) % (units.last_tick + 1))
  scale = Scale(farm, ticks)
  expect scale.marks.size <= 6 and scale.marks.is_empty() == ticks.is_empty()
  expect scale.marks.all(tick => tick % ticks_per_minute == 0)
  expect ticks.all(tick => 0.0 <= scale.percent(tick) <= 100.0)
}

expect Scale(Farm { starts_at: 9 * 60 + 7 }, [658, 920]).marks == [636, 756, 876, 996]
