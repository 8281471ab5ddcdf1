// How the yield check's verdict and the order's range are put to the manager.
import ./farm { Farm }
import ./spread { Spread }
import ./words
import ./yield_verdict { Verdict }

// This keeps a time on the same line as its am or pm.
const no_break_space = "\u{a0}"

pub fn verdict_words(farm: Farm, verdict: Verdict) -> Text {
  other = if verdict.winner == :by_clock { "keeping the order" } else { "keeping to the clock" }
  reason = match (verdict.won_with, verdict.lost_with) {
    (none, _) => "It's a tie: at worst, neither rule gets the field cut within 24 hours."
    (some(won), none) => "At worst the field is cut at {time_in(farm, verdict, won)}, against more than 24 hours {other}."
    (some(won), some(lost)) if won == lost =>
      "It's a tie: at worst, the field is cut at {time_in(farm, verdict, won)} under either rule."
    (some(won), some(lost)) => "At worst the field is cut at {time_in(farm, verdict, won)}, against {time_in(farm, verdict, lost)} {other}."
  }

  var text = "{verdict.winner.label}. {reason}"
  if verdict.is_beaten_by_no_visits() and verdict.no_visits is some(tick) {
    text += " Having no visits would do better still: {time_in(farm, verdict, tick)} at worst."
  }

  text
}

// A time has its seconds if it would otherwise read the same as one that it's set against.
fn time_in(farm: Farm, verdict: Verdict, tick: Int) -> Text {
  no_visits = if verdict.is_beaten_by_no_visits() { verdict.no_visits } else { none }
  named = [verdict.won_with, verdict.lost_with, no_visits]
  needs_seconds =
    named.any(other => other != tick and words.finish(farm, other) == words.time(farm, tick))
  clock = if needs_seconds { words.exact_time(farm, tick) } else { words.short_time(farm, tick) }
  "{clock}{no_break_space}{words.half_of_day(farm, tick)}"
}

pub fn spread_words(farm: Farm, spread: Spread) -> Text {
  yields = "For {spread.lowest} to {spread.highest} bushels an acre"
  first = spread.earliest else return "{yields}, the field isn't cut within 24 hours."
  from = words.time(farm, first)
  to = spread.latest.map(tick => words.time(farm, tick)) else "more than 24 hours after the start"
  "{yields}, the finish is {if from == to { "at {from}" } else { "from {from} to {to}" }}."
}
