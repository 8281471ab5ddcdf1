// The stretch of time that the timeline shows, and where things go along it.
import ./farm { Farm }
import ./track { Level }
import ./units { ticks_per_minute }

const round_to = 10 * ticks_per_minute
const mark_minutes = [1, 2, 5, 10, 15, 30, 60, 120]
const most_marks_in_view = 18

pub type Axis { pub readonly ticks: Int }

// It's rounded up, so that a small change to the plan seldom changes the scale.
pub fn Axis.new(end: Int) -> Axis { Axis { ticks: (end / round_to + 1) * round_to } }

pub fn Axis.percent(self, ticks: Int) -> F64 { F64(ticks) * 100.0 / F64(@ticks) }

// The tick that's `x` pixels along a timeline of some width.
pub fn Axis.tick_at(self, x: F64, width: F64) -> Int {
  (x / width * F64(@ticks)).round().to_int_clamped(-@ticks, 2 * @ticks)
}

// The ticks to label, which are round times on the clock.
pub fn Axis.marks(self, farm: Farm, zoom: Int) -> List<Int> {
  in_view = @ticks / ticks_per_minute / zoom
  step = mark_minutes.first_where(minutes => in_view <= minutes * most_marks_in_view) else 120
  var marks = List<Int>(), tick = (-farm.starts_at).floor_mod(step) * ticks_per_minute
  while tick < @ticks {
    marks.push(tick)
    tick += step * ticks_per_minute
  }

  marks
}

// The points of a polygon for a machine's load. Its x is in ticks, and its y is 0 when it's full
// and 100 when it's empty.
pub fn load_outline(levels: [Level], capacity: Int) -> Text {
  points = levels.map(level => {
    "{level.tick},{(100.0 - F64(level.grain) * 100.0 / F64(capacity)).to_fixed(1)}"
  })

  "{points.join(" ")} {levels.last()?.tick else 0},100"
}

test "the marks fall on round times, wherever the day starts" {
  farm = Farm { starts_at: 9 * 60 + 7 }
  expect Axis(250).marks(farm, 1)[..2] == [12, 36]
  expect Axis(250).marks(farm, 2)[..2] == [0, 12]
}
