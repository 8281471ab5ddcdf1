// The panel in which the manager describes the field and the machines.
import icons { Icon }
import json { Json }
import time { TimeOfDay }
import widgets/tabs
import widgets/toasts
import ./desk { change_farm }
import ./entries
import ./farm { CombineSetup, Gate, Header, LateRule, Pattern, most_combines }
import ./words

table Part | label: Str {
  field    | "Field"
  combines | "Combines"
  cart     | "Cart"
  trucks   | "Trucks"
}

// Says why an entry was refused, in place of any earlier refusal. A plain error toast would stay,
// but one with a button goes when its action is stopped.
action refuse(reason: Text) {
  restart if running

  _ = await toasts.show_with_button(reason, "OK", kind: :error, duration: 5s)
}

pub view Settings() {
  var part = Part.field

  <section class="panel settings" aria-label="Settings">
    <tabs.Tabs
      id="settings"
      aria-label="Settings"
      items={Part.all}
      selected={@part}
      on.select={@part = value}
    >
      view label(tab) { {tab.label} }
    </tabs.Tabs>
    <tabs.Panel id="settings" class="fields">
      match @part {
        :field => <FieldSettings/>
        :combines => <CombineSettings/>
        :cart => <CartSettings/>
        :trucks => <TruckSettings/>
      }
    </tabs.Panel>
  </section>
}

view FieldSettings() {
  <label class="whole">
    "Name"
    <input
      maxlength="60"
      value={desk.farm.field_name}
      on.change={change_farm(it => it.field_name = value.trim())}
    />
  </label>
  <Entry
    name="Rows"
    unit="30 in"
    number={desk.farm.rows}
    on.change={change_farm(it => it.rows = value)}
  />
  <Entry
    name="Row length"
    unit="ft"
    number={desk.farm.row_feet}
    on.change={change_farm(it => it.row_feet = value)}
  />
  <Entry
    name="Yield"
    unit="bu/ac"
    number={desk.farm.yield}
    on.change={change_farm(it => it.yield = value)}
  />
  <Entry
    name="Give or take"
    unit="bu/ac"
    number={desk.farm.give_or_take}
    on.change={change_farm(it => it.give_or_take = value)}
  />
  <StartEntry/>
  <p class="note">
    <b>
      "{desk.farm.acres().to_fixed(1)} acres, {words.bushels(desk.farm.crop())}, {desk.farm.pass_count()} passes. "
    </b>
    "The headlands and one outside round are already cut."
  </p>
}

// A time is blank while a part of it is typed again, so it's refused only when the field is left.
// The field's value is text, since Stet doesn't put a TimeOfDay back in place of a blank.
view StartEntry() {
  fn enter(text: Str) {
    entered = TimeOfDay.parse(text) else return
    change_farm(it => it.starts_at = entered.ms_since_midnight() / 60_000)
  }

  minutes = desk.farm.starts_at

  // Outside a form, Stet would add a notice of its own, which stays after the time is back.
  <form on.submit={}>
    <label>
      "Start"
      <input
        type="time"
        value="{(minutes / 60).zero_pad(2)}:{(minutes % 60).zero_pad(2)}"
        on.change={enter(value)}
        on.blur={if value.is_empty() { refuse("Start: A time is needed.") }}
      />
    </label>
  </form>
}

view CombineSettings() {
  <label>
    "Header"
    <select value={desk.farm.header} on.change={change_farm(it => it.header = value)}>
      for header in Header.all { <option value={header.name}>"{header.rows} rows"</option> }
    </select>
  </label>
  <Entry
    name="Unloads at"
    unit="bu/min"
    number={desk.farm.combine_auger}
    on.change={change_farm(it => it.combine_auger = value)}
  />
  for number, setup in desk.farm.combines key number { <OneCombine number={number} setup={setup}/> }
  <button
    class="small"
    disabled={desk.farm.combines.size == most_combines}
    on.click={change_farm(it => it.combines.push(CombineSetup {}))}
  >
    <Icon name={icons.plus}/>"Add one"
  </button>
  <button
    class="small"
    disabled={desk.farm.combines.size == 1}
    on.click={change_farm(it => it.combines.truncate(it.combines.size - 1))}
  >
    <Icon name={icons.minus}/>"Remove last"
  </button>
  <p class="note">
    "The spout is on the left. Going back and forth, it faces standing corn on every second pass. "
    "From the middle out it's clear after the first, but the turns get longer."
  </p>
}

view OneCombine(number: Int, setup: CombineSetup) {
  live name = words.combine(number)

  <div class="one-combine" role="group" aria-label={@name}>
    <b>{@name}</b>
    <select
      aria-label="{@name} pattern"
      value={setup.pattern}
      on.change={change_farm(it => it.combines[number].pattern = value)}
    >
      for pattern in Pattern.all { <option value={pattern.name}>{pattern.label}</option> }
    </select>
    <Entry
      name="Tank"
      label="{@name} tank"
      unit="bu"
      number={setup.tank}
      on.change={change_farm(it => it.combines[number].tank = value)}
    />
    <Entry
      name="Speed"
      label="{@name} speed"
      unit="mph"
      number={setup.speed}
      on.change={change_farm(it => it.combines[number].speed = value)}
    />
  </div>
}

view CartSettings() {
  <Entry
    name="Holds"
    unit="bu"
    number={desk.farm.cart_capacity}
    on.change={change_farm(it => it.cart_capacity = value)}
  />
  <Entry
    name="Speed"
    unit="mph"
    number={desk.farm.cart_speed}
    on.change={change_farm(it => it.cart_speed = value)}
  />
  <Entry
    name="Unloads at"
    unit="bu/min"
    number={desk.farm.cart_auger}
    on.change={change_farm(it => it.cart_auger = value)}
  />
  <label class="whole">
    "When he's late"
    <select value={desk.farm.when_late} on.change={change_farm(it => it.when_late = value)}>
      for rule in LateRule.all { <option value={rule.name}>{rule.label}</option> }
    </select>
  </label>
  <p class="note">
    "The cart keeps to cut ground. It heads for its next visit as soon as it's free, and goes to "
    "the trucks when it's full or a visit sends it there."
  </p>
}

view TruckSettings() {
  <Entry
    name="How many"
    number={desk.farm.trucks}
    on.change={change_farm(it => it.trucks = value)}
  />
  <Entry
    name="Each holds"
    unit="bu"
    number={desk.farm.truck_capacity}
    on.change={change_farm(it => it.truck_capacity = value)}
  />
  <Entry
    name="Round trip"
    unit="min"
    number={desk.farm.round_trip}
    on.change={change_farm(it => it.round_trip = value)}
  />
  <label class="whole">
    "Parked at"
    <select value={desk.farm.gate} on.change={change_farm(it => it.gate = value)}>
      for gate in Gate.all { <option value={gate.name}>{gate.label}</option> }
    </select>
  </label>
  <p class="note">
    "A truck leaves when it's full, or with the last of the field. You can also park the trucks by a P on the road."
  </p>
}

// A number's type has its limits, so an entry that's outside them never reaches `on.change`.
view Entry<T: Json + Shown + Copy + Owned>(
  name: Str,
  number: T,
  on.change: T,
  unit: Str = "",
  label: Str? = none,
) {
  live full_name = label else name

  fn enter(text: Str) {
    if entries.read<T>(text) is some(entered) {
      on.change(entered)
    } else {
      refuse("{@full_name}: {entries.limits<T>()}")
    }
  }

  <label>
    {name}
    <span class="input">
      <input inputmode="decimal" aria-label={@full_name} value="{number}" on.change={enter(value)}/>
      <small>{unit}</small>
    </span>
  </label>
}
