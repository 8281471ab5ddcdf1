// The cart's visits to the combines, and the ways that the manager can change them.
import json { Json }
import ./units { last_tick }

// The cart is to take grain from a combine from tick `start` until just before `end`.
pub data Visit { key id: Size, combine: Size, start: Int, end: Int, then_to_trucks: Bool = false }

pub fn Visit.ticks(self) -> Int { @end - @start }

fn Visit.is_in_the_day(self) -> Bool { 0 <= @start < @end <= last_tick }

pub type Plan { pub readonly visits: List<Visit> }
  claim every visit in @visits { visit.is_in_the_day() }
  // The visits are in order, and the cart is never booked for two at once.
  // allow(slow-guard): The largest field takes about a thousand visits.
  claim every later in 0..@visits.size {
    every earlier in 0..later { @visits[earlier].end <= @visits[later].start }
  }

pub Visit is Json
pub Plan is Json

pub fn Plan.new() -> Plan { Plan { visits: [] } }

pub fn Plan.position(self, id: Int) -> Size? { @visits.find_where(visit => visit.id == id) }

pub fn Plan.find(self, id: Int) -> Visit? { @visits.first_where(visit => visit.id == id) }

pub fn Plan.unused_id(self) -> Size {
  claim every visit in @visits { visit.id != result }

  (@visits.map(visit => visit.id).max() else 0) + 1
}

pub fn Plan.end(self) -> Int { @visits.last()?.end else 0 }

// The free time just before the visit at `position`, or after the last if there's none there.
fn Plan.gap_before(self, position: Int) -> (Int, Int) {
  from = if position == 0 { 0 } else { @visits[position - 1].end }
  (from, if position == @visits.size { last_tick } else { @visits[position].start })
}

// Books a visit just when it asks for, or returns false if the cart is busy then.
pub fn Plan.book(edit self, visit: Visit) -> Bool {
  claim result
    == (visit.is_in_the_day()
      and every other in old @visits { other.end <= visit.start or visit.end <= other.start })
  claim if result {
    is_permutation(@visits, old @visits + [visit])
  } else {
    identical(self, old self)
  }

  position = @visits.find_where(other => other.end > visit.start) else @visits.size
  if not visit.is_in_the_day() or visit.end > @gap_before(position).1 { return false }
  @visits.insert(position, visit)
  true
}

// Books a visit at the nearest time that the cart is free for all of it, if there's any.
pub fn Plan.book_near(edit self, visit: Visit) -> Bool {
  var starts = List<Int>()
  for position in 0..=@visits.size {
    (from, to) = @gap_before(position)
    if to - from >= visit.ticks() { starts.push(visit.start.clamp(from, to - visit.ticks())) }
  }

  start = starts.min_by(start => (start - visit.start).abs()) else return false
  @book(Visit { ..visit, start, end: start + visit.ticks() })
}

// Books as much of a visit as fits in the first free time from its start on, if there's any.
pub fn Plan.book_from(edit self, visit: Visit) -> Bool {
  claim every other in old @visits { @visits.has(other) }

  for position in 0..=@visits.size {
    (from, to) = @gap_before(position)
    start = max(from, visit.start)
    if start < to {
      return @book(Visit { ..visit, start, end: min(start + visit.ticks(), to) })
    }
  }

  false
}

pub fn Plan.remove(edit self, id: Int) {
  if @position(id) is some(position) { _ = @visits.remove(position) }
}

// Moves a visit as near to `start` as it fits, which may be past its neighbors.
pub fn Plan.slide(edit self, id: Int, combine: Size, start: Int) {
  // It keeps its length and its errand to the trucks, and no other visit changes.
  claim if old @find(id) is some(was) {
    any visit in @visits {
      visit == Visit { ..was, combine, start: visit.start, end: visit.end }
        and visit.end - visit.start == was.end - was.start
    }
  }

  claim @visits.size == old @visits.size
  claim every other in old @visits { other.id == id or @visits.has(other) }

  visit = @find(id) else return
  @remove(id)
  if not @book_near(Visit { ..visit, combine, start, end: start + visit.ticks() }) {
    panic("the time that the visit just left is free")
  }
}

// Moves a visit and all those after it by the same amount, as far as there's room.
pub fn Plan.slide_onward(edit self, id: Int, ticks: Int) {
  position = @position(id) else return
  earliest = @gap_before(position).0 - @visits[position].start
  shift = ticks.clamp(earliest, last_tick - @end())
  @visits = List.filled_by(@visits.size, n => {
    visit = @visits[n]
    if n < position {
      visit
    } else {
      Visit { ..visit, start: visit.start + shift, end: visit.end + shift }
    }
  })
}

pub fn Plan.trim_start(edit self, id: Int, start: Int) {
  position = @position(id) else return
  @visits[position].start = start.clamp(@gap_before(position).0, @visits[position].end - 1)
}

pub fn Plan.trim_end(edit self, id: Int, end: Int) {
  position = @position(id) else return
  @visits[position].end = end.clamp(@visits[position].start + 1, @gap_before(position + 1).1)
}

pub fn Plan.set_then_to_trucks(edit self, id: Int, then_to_trucks: Bool) {
  claim if old @find(id) is some(was) { @find(id) == Visit { ..was, then_to_trucks } }
  claim every other in old @visits { other.id == id or @visits.has(other) }

  position = @position(id) else return
  @visits[position].then_to_trucks = then_to_trucks
}

// The plan as far as a visit, with that one included.
pub fn Plan.up_to(self, id: Int) -> Plan {
  position = @position(id) else return self
  Plan { visits: @visits[..position + 1] }
}

// Drops the visits to any combines past the first `count`.
pub fn Plan.keep_combines(edit self, count: Int) {
  for visit in copy @visits {
    if visit.combine >= count { @remove(visit.id) }
  }
}
