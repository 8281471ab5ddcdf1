// The cart driver's order: a line for each time that grain goes into the cart, or into a truck.
import fields
import ./farm { Farm }
import ./ground { Ground }
import ./outcome { manner_of }
import ./plan { Plan }
import ./preview { Errand, Preview }
import ./tally { is_near, round_together }
import ./words

pub data Line {
  step: Text,
  time: Text,
  // It's empty for a call or a truck.
  booked: Text,
  go_to: Text,
  place: Text,
  task: Text,
  is_haul: Bool,
  // These are negative when the cart unloads, unless they round to nothing.
  bushels: Int,
  in_cart: Int,
}

pub Line is fields.Fields

pub fn lines_for(farm: Farm, plan: Plan, preview: Preview) -> List<Line> {
  // Each line is less than a bushel from what the preview moves then.
  claim result.size == preview.errands.size
  claim every n, errand in preview.errands {
    is_near(result[n].bushels, if errand.job == :haul { -errand.grain } else { errand.grain })
  }

  // The amounts add up down the page to what's shown in the cart.
  claim every n, line in result {
    line.in_cart == line.bushels + if n == 0 { 0 } else { result[n - 1].in_cart }
  }

  ground = Ground(farm)

  // Rounded together, the amounts never drift from what's in the cart.
  amounts =
    round_together(preview.errands.map(it => if it.job == :haul { -it.grain } else { it.grain }))
  var lines = List<Line>(), in_cart = 0
  for n, errand in preview.errands {
    in_cart += amounts[n]
    lines.push(Line {
      step: "{n + 1}",
      time: words.exact_times(farm, errand.start, errand.end),
      booked: booking(farm, plan, errand),
      go_to: destination(errand),
      place: errand.pass.map(pass => pass_words(ground, pass)) else farm.gate.label,
      task: task_words(ground, errand),
      is_haul: errand.job == :haul,
      bushels: amounts[n],
      in_cart,
    })
  }

  lines
}

// It's what the driver's rule goes by, to tell when a visit's time is up.
fn booking(farm: Farm, plan: Plan, errand: Errand) -> Text {
  :visit(id, _) = errand.job else return ""
  visit = plan.find(id) else panic("the preview is of this plan")
  "from {words.exact_time(farm, visit.start)} " + match farm.when_late {
    :by_clock => "to {words.exact_time(farm, visit.end)}"
    :in_order => "for {words.exact_duration(visit.ticks())}"
  }
}

fn destination(errand: Errand) -> Text {
  if errand.job.combine() is some(number) { return words.combine(number) }
  words.truck(errand.truck else panic("a haul's grain goes into a truck"))
}

fn pass_words(ground: Ground, pass: Int) -> Text {
  "Pass {pass + 1}, {if ground.passes[pass].heads_east { "eastbound" } else { "westbound" }}"
}

fn task_words(ground: Ground, errand: Errand) -> Text {
  if errand.waited_ticks > 0 {
    return "Wait {words.duration(errand.waited_ticks)} for it first, then unload"
  }

  pass = errand.pass else return "Unload"
  side = if ground.passes[pass].heads_east { "north" } else { "south" }
  task = match manner_of([errand]) {
    :on_the_move if errand.was_behind => "On the move, then behind it when it's done"
    :on_the_move if errand.spans_a_turn =>
      "On the move, {side} side. After the turn, keep on its left"
    :on_the_move => "On the move, {side} side"
    :stopped if errand.moving_ticks > 0 => "Partly on the move, partly stopped"
    :stopped => "It stops: pull in behind"
    else => "It's done cutting: empty it"
  }

  if errand.job is :call(_) { "When it calls. {task}" } else { task }
}
