// What one machine did and held, from tick to tick.

pub data Span<T> { what: T, start: Int, end: Int }

pub fn Span.ticks(self) -> Int { @end - @start }

// What was going on in a tick, or none if that's after the last span.
pub fn what_at<T: Copy + Owned>(spans: [Span<T>], tick: Int) -> T? {
  spans.first_where(span => tick < span.end)?.what
}

// Adds a tick to the last span, or starts another if this tick is different.
pub fn extend<T: Equal + Copy + Owned>(edit spans: List<Span<T>>, what: T) {
  if edit spans.last() is some(last) and last.what == what {
    last.end += 1
    return
  }

  start = spans.last()?.end else 0
  spans.push(Span { what, start, end: start + 1 })
}

// A corner of the line that shows a machine's load.
pub data Level { tick: Int, grain: Int }

pub data Track<T: Equal + Copy + Owned> {
  spans: List<Span<T>> = [],
  levels: List<Level> = [Level { tick: 0, grain: 0 }],
}

pub fn Track.record(edit self, what: T, grain: Int) {
  extend(edit @spans, what)
  next = Level { tick: @levels[@levels.size - 1].tick + 1, grain }
  if @levels is [.., a, b] and is_straight(a, b, next) { _ = @levels.pop() }
  @levels.push(next)
}

// No load is negative, so between two corners the line is at zero only if both of them are.
pub fn Track.is_empty_at(self, tick: Int) -> Bool {
  @levels.last_where(level => level.tick <= tick)?.grain == 0
    and @levels.first_where(level => level.tick >= tick)?.grain == 0
}

fn is_straight(a: Level, b: Level, c: Level) -> Bool {
  (b.grain - a.grain) * (c.tick - b.tick) == (c.grain - b.grain) * (b.tick - a.tick)
}

test "a track keeps only the moments when something changes" {
  var track = Track<Bool> {}
  for grain in [5, 10, 15, 15, 15, 0] { track.record(grain == 15, grain) }
  expect track.spans.map(span => (span.what, span.start, span.end))
    == [(false, 0, 2), (true, 2, 5), (false, 5, 6)]
  expect track.levels.map(level => (level.tick, level.grain)) == [(0, 0), (3, 15), (5, 15), (6, 0)]
  expect [0, 1, 5, 6].map(tick => track.is_empty_at(tick)) == [true, false, false, true]
}
