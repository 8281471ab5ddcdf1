import ./farm { CombineSetup, LateRule }
import ./harvest { Harvest }
import ./plan { Plan }
import ./samples { RandomVisit, plain_farm, plan_of, small_project }
import ./units

fn lines_of(farm: Farm, plan: Plan) -> List<Line> { lines_for(farm, plan, Preview(farm, plan)) }

// Whenever grain moves, the cart has to be on the side of the combine that the step's words give.
fn expect_side(task: Str, harvest: Harvest, number: Int, first_pass: Int) {
  if not task.contains(" side") { return }
  combine = harvest.combines[number]
  is_north = harvest.cart.spot.across < harvest.ground.middle_of(combine.pass())
  if combine.pass() != first_pass and task.ends_with("keep on its left") {
    expect is_north == (combine.passes_behind % 2 == 0)
  } else {
    expect task.contains(if is_north { "north side" } else { "south side" })
  }
}

test "each line of the order is what the machines do between its times" (
  any_farm: Farm,
  visits: List<RandomVisit>,
) {
  set_time_limit(120s)

  (farm, plan) = small_project(any_farm, visits)
  preview = Preview(farm, plan)
  lines = lines_for(farm, plan, preview)
  expect lines.size == preview.errands.size and lines.last()?.in_cart == 0

  var load = 0
  for n, errand in preview.errands {
    (line, before, after) = (lines[n], preview.at(errand.start), preview.at(errand.end))

    // No grain has gone in or out since the line before.
    expect before.cart.load == load
    load = after.cart.load
    expect line.in_cart == units.bushels(load)
    expect line.bushels == units.bushels(load) - units.bushels(before.cart.load)

    first = preview.at(errand.start + 1)
    if first.cart.load > before.cart.load {
      number = errand.job.combine() else panic("grain comes from a combine")
      expect before.is_meeting(number) and line.go_to == "Combine {number + 1}"
      pass = before.combines[number].pass()
      heading = if before.combines[number].passes_behind % 2 == 0 { "east" } else { "west" }
      expect line.place == "Pass {pass + 1}, {heading}bound"
      for tick in errand.start..errand.end {
        (now, next) = (preview.at(tick), preview.at(tick + 1))
        if next.cart.load > now.cart.load { expect_side(line.task, now, number, pass) }
      }
    } else {
      number = first.trucks.find_where(it => it.activity == :filling) else panic("a truck has it")
      expect line.go_to == "Truck {number + 1}" and line.task.lower_ascii().ends_with("unload")
      expect line.place == farm.gate.label
    }
  }
}

// A stretch in which one truck's load rises, and how long the cart stood at the gate just before.
data Filling { truck: Int, start: Int, end: Int, grain: Int, waited: Int }

// These are read from the trucks' loads at each tick, and not from the preview's errands.
fn fillings_in(preview: Preview) -> List<Filling> {
  var fillings = List<Filling>(), waited = 0, now = preview.at(0)
  for tick in 0..preview.end() {
    next = preview.at(tick + 1)
    for truck in 0..now.trucks.size {
      grain = next.trucks[truck].load - now.trucks[truck].load
      if grain <= 0 { continue }
      if edit fillings.last() is some(last) and (last.truck, last.end) == (truck, tick) {
        last.end += 1
        last.grain += grain
      } else {
        fillings.push(Filling { truck, start: tick, end: tick + 1, grain, waited })
      }
    }

    waited = if next.cart_activity == :no_truck { waited + 1 } else { 0 }
    now = next
  }

  fillings
}

fn expect_a_line_for_each_filling(farm: Farm, plan: Plan) {
  preview = Preview(farm, plan)
  lines = lines_for(farm, plan, preview).filter(line => line.go_to.starts_with("Truck"))
  fillings = fillings_in(preview)
  expect lines.size == fillings.size
  for n, filling in fillings {
    line = lines[n]
    expect line.go_to == "Truck {filling.truck + 1}"
    expect line.time
      == "{words.exact_time(farm, filling.start)}–{words.exact_time(farm, filling.end)}"
    expect (units.grain(-line.bushels) - filling.grain).abs() < units.grain(1)
    expect line.task
      == if filling.waited == 0 {
        "Unload"
      } else {
        "Wait {words.duration(filling.waited)} for it first, then unload"
      }
  }

  // So no wait is left off the order.
  expect fillings.sum(filling => filling.waited) == preview.truck_wait_ticks()
}

test "each time that a truck is filled has a line, with its own times, bushels and wait" (
  any_farm: Farm,
  visits: List<RandomVisit>,
) {
  set_time_limit(120s)

  (farm, plan) = small_project(any_farm, visits)
  expect_a_line_for_each_filling(farm, plan)
}

test "that's so when one load goes to many trucks, or to the same truck again and again" {
  farm = Farm {
    cart_capacity: 2500,
    truck_capacity: 300,
    trucks: each(1, 2, 6),
    round_trip: each(4, 22),
  }

  expect_a_line_for_each_filling(farm, plan_of([]))
}

test "a visit that runs on through a turn, into corn, is partly on the move" {
  lines = lines_of(plain_farm, plan_of([(28, 45)]))
  expect lines[0].task == "Partly on the move, partly stopped"
}

test "a visit that stays on the move through a turn says that the side changes" {
  // The second pass is cut westward until tick 64, and the third eastward.
  farm = Farm { ..plain_farm, combines: [CombineSetup { tank: 600, pattern: :middle_out }] }
  line = lines_of(farm, plan_of([(60, 90)]))[0]
  expect line.place == "Pass 3, westbound"
  expect line.task == "On the move, south side. After the turn, keep on its left"
}

test "a combine that ends its last pass beside standing corn is finished from behind" {
  // The first combine has stopped 2 feet short of its pass's end, on the second's left.
  farm = Farm {
    rows: 64,
    row_feet: 400,
    yield: 284,
    header: :sixteen_row,
    combines: [104, 100, 100].map(tank => CombineSetup { tank, speed: 2.0 }),
    combine_auger: 120,
    cart_speed: 8,
    gate: :west,
  }

  line = lines_of(farm, plan_of([]))[0]
  expect line.task == "When it calls. On the move, then behind it when it's done"
}

test "that's said even if the corn is then cut, and the cart comes alongside again" {
  farm = Farm {
    rows: 64,
    row_feet: 400,
    yield: 336,
    header: :sixteen_row,
    combines: [
      CombineSetup { tank: 100, speed: 2.0, pattern: :back_and_forth },
      CombineSetup { tank: 100, speed: 5.2, pattern: :back_and_forth },
      CombineSetup { tank: 100, speed: 2.0 },
    ],
    combine_auger: 281,
  }

  plan = plan_of([(22, 23)])
  preview = Preview(farm, plan)
  n = preview.errands.find_where(
    it => it.was_behind and it.stopped_ticks == 0 and it.moving_ticks > 0
  ) else panic("the cart pulls in behind")
  (errand, line) = (preview.errands[n], lines_for(farm, plan, preview)[n])
  last = preview.at(errand.end)
  expect last.ground.lane_at(last.cart.spot.across) != errand.pass
  expect line.task == "When it calls. On the move, then behind it when it's done"
}

test "a load that fills two trucks has a line for each, and a combine that's done is just emptied" {
  // The first visit comes when the tank is full, and the second when the field is cut.
  combines: farm.CombineSetups = [CombineSetup { tank: 600 }]
  farm = Farm { ..plain_farm, combines, cart_capacity: 1000, trucks: 2 }
  lines = lines_of(farm, plan_of([(150, 200), (400, 450)]))
  expect lines[1].task == "It's done cutting: empty it"
  expect lines[2..].map(line => (line.go_to, line.bushels))
    == [("Truck 1", -500), ("Truck 2", -490)]
}

// The tick that a time such as "9:05:20" stands for, within twelve hours of the start.
fn read_time(farm: Farm, time: Str) -> Int {
  seconds = time.split(':').list().map(part => part.to_int() else panic("a time is in digits"))
  (seconds[0] * 3600 + seconds[1] * 60 + seconds[2] - farm.starts_at * 60).floor_mod(12 * 3600) / 5
}

// The ticks in a length such as ["2", "min", "15", "s"].
fn read_length(parts: [Str]) -> Int {
  parts.chunks(2).list().sum(pair => {
    (pair[0].to_int() else panic("a unit follows its number")) * match pair[1] {
      "h" => 3600
      "min" => 60
      else => 1
    }
  }) / 5
}

// The combine, start and end of each visit, going by nothing but the order's words.
fn read_visits(farm: Farm, lines: [Line]) -> List<(Text, Int, Int)> {
  lines.filter(line => not line.booked.is_empty()).map(line => {
    parts = line.booked.words().list()
    expect parts[0] == "from" and parts[2] == if farm.when_late == :by_clock { "to" } else { "for" }
    start = read_time(farm, parts[1])
    end = if parts[2] == "to" { read_time(farm, parts[3]) } else { start + read_length(parts[3..]) }
    (line.go_to, start, end)
  })
}

fn expect_visits_read_back(farm: Farm, plan: Plan) {
  preview = Preview(farm, plan)
  made = plan.visits.filter(
    visit => preview.errands.any(it => it.job == :visit(visit.id, visit.combine))
  )
  expect read_visits(farm, lines_of(farm, plan))
    == made.map(visit => ("Combine {visit.combine + 1}", visit.start, visit.end))
}

test "every visit that takes grain can be booked again, to the second, from the order's words" (
  any_farm: Farm,
  visits: List<RandomVisit>,
) {
  set_time_limit(120s)

  (farm, plan) = small_project(any_farm, visits)
  expect_visits_read_back(farm, plan)
}

test "that's so for a visit that's booked for an hour or more" {
  farm = Farm { ..plain_farm, when_late: each(LateRule.by_clock, LateRule.in_order) }
  expect_visits_read_back(farm, plan_of([(20, 20 + each(719, 720, 721, 781, 1440))]))
}
