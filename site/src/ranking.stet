// Which of two finishes is sooner. A finish is a tick, or none if it isn't within the day.

// Lower is sooner, so not finishing within the day comes after any tick.
pub type Rank { is_past_the_day: Bool, tick: Int }

Rank is Ordered

pub fn rank(finish: Int?) -> Rank {
  Rank { is_past_the_day: finish is none, tick: finish else 0 }
}

// A harvest ranks by when its field is cut, and then by when its last load is delivered.
pub data HarvestRank { cut: Rank, delivered: Rank }

HarvestRank is Ordered

pub fn harvest_rank(cut_at: Int?, delivered_at: Int?) -> HarvestRank {
  HarvestRank { cut: rank(cut_at), delivered: rank(delivered_at) }
}

pub fn earliest(finishes: [Int?]) -> Int? {
  finishes.min_by(rank) else panic("there's a finish to choose")
}

pub fn latest(finishes: [Int?]) -> Int? {
  finishes.max_by(rank) else panic("there's a finish to choose")
}

// The claims go by this and never by `rank`, so that one slip can't change both.
pub spec fn is_sooner(tick: Int?, other: Int?) -> Bool {
  at = tick else return false
  if other is some(other_at) { at < other_at } else { true }
}

pub proof fn ranks_by_what_is_sooner(finish: Int?, other: Int?) {
  claim (rank(finish) < rank(other)) == is_sooner(finish, other)
  claim (rank(finish) == rank(other)) == (finish == other)
}

expect earliest([none, 500, 400]) == 400 and latest([500, none, 400]) is none
