// The panel in which the manager describes the field and the machines.
import icons { Icon }
import time { TimeOfDay }
import widgets/tabs
import ./desk { change_farm }
import ./farm { CombineSetup, Gate, Header, Pattern, most_combines }
import ./words

table Part | label: Str {
  field    | "Field"
  combines | "Combines"
  cart     | "Cart"
  trucks   | "Trucks"
}

pub view Settings() {
  var part = Part.field

  <section class="panel settings" aria-label="Settings">
    <tabs.Tabs
      id="settings"
      aria-label="Settings"
      items={Part.all}
      selected={@part}
      on.select={@part = value}
    >
      view label(tab) { {tab.label} }
    </tabs.Tabs>
    <tabs.Panel id="settings" class="fields">
      match @part {
        :field => <FieldSettings/>
        :combines => <CombineSettings/>
        :cart => <CartSettings/>
        :trucks => <TruckSettings/>
      }
    </tabs.Panel>
  </section>
}

view FieldSettings() {
  <label class="whole">
    "Name"
    <input
      maxlength="60"
      value={desk.farm.field_name}
      on.change={change_farm(it => it.field_name = value.trim())}
    />
  </label>
  <Entry name="Rows" unit="30 in">
    <input
      inputmode="decimal"
      aria-label="Rows"
      value={desk.farm.rows}
      on.change={change_farm(it => it.rows = value)}
    />
  </Entry>
  <Entry name="Row length" unit="ft">
    <input
      inputmode="decimal"
      aria-label="Row length"
      value={desk.farm.row_feet}
      on.change={change_farm(it => it.row_feet = value)}
    />
  </Entry>
  <Entry name="Yield" unit="bu/ac">
    <input
      inputmode="decimal"
      aria-label="Yield"
      value={desk.farm.yield}
      on.change={change_farm(it => it.yield = value)}
    />
  </Entry>
  <label>
    "Start"
    <input
      type="time"
      value={TimeOfDay.from_ms_since_midnight(desk.farm.starts_at * 60_000)}
      on.change={change_farm(it => it.starts_at = value.ms_since_midnight() / 60_000)}
    />
  </label>
  <p class="note">
    <b>
      "{desk.farm.acres().to_fixed(1)} acres, {words.bushels(desk.farm.crop())}, {desk.farm.pass_count()} passes. "
    </b>
    "The headlands and one outside round are already cut."
  </p>
}

view CombineSettings() {
  <label>
    "Header"
    <select value={desk.farm.header} on.change={change_farm(it => it.header = value)}>
      for header in Header.all { <option value={header.name}>"{header.rows} rows"</option> }
    </select>
  </label>
  <Entry name="Unloads at" unit="bu/min">
    <input
      inputmode="decimal"
      aria-label="Unloads at"
      value={desk.farm.combine_auger}
      on.change={change_farm(it => it.combine_auger = value)}
    />
  </Entry>
  for number, setup in desk.farm.combines key number { <OneCombine number={number} setup={setup}/> }
  <button
    class="small"
    disabled={desk.farm.combines.size == most_combines}
    on.click={change_farm(it => it.combines.push(CombineSetup {}))}
  >
    <Icon name={icons.plus}/>"Add one"
  </button>
  <button
    class="small"
    disabled={desk.farm.combines.size == 1}
    on.click={change_farm(it => it.combines.truncate(it.combines.size - 1))}
  >
    <Icon name={icons.minus}/>"Remove last"
  </button>
  <p class="note">
    "The spout is on the left. Going back and forth, it faces standing corn on every second pass. "
    "From the middle out it's clear after the first, but the turns get longer."
  </p>
}

view OneCombine(number: Int, setup: CombineSetup) {
  live name = words.combine(number)

  <div class="one-combine" role="group" aria-label={@name}>
    <b>{@name}</b>
    <select
      aria-label="{@name} pattern"
      value={setup.pattern}
      on.change={change_farm(it => it.combines[number].pattern = value)}
    >
      for pattern in Pattern.all { <option value={pattern.name}>{pattern.label}</option> }
    </select>
    <Entry name="Tank" unit="bu">
      <input
        inputmode="decimal"
        aria-label="{@name} tank"
        value={setup.tank}
        on.change={change_farm(it => it.combines[number].tank = value)}
      />
    </Entry>
    <Entry name="Speed" unit="mph">
      <input
        inputmode="decimal"
        aria-label="{@name} speed"
        value={setup.speed}
        on.change={change_farm(it => it.combines[number].speed = value)}
      />
    </Entry>
  </div>
}

view CartSettings() {
  <Entry name="Holds" unit="bu">
    <input
      inputmode="decimal"
      aria-label="Holds"
      value={desk.farm.cart_capacity}
      on.change={change_farm(it => it.cart_capacity = value)}
    />
  </Entry>
  <Entry name="Speed" unit="mph">
    <input
      inputmode="decimal"
      aria-label="Speed"
      value={desk.farm.cart_speed}
      on.change={change_farm(it => it.cart_speed = value)}
    />
  </Entry>
  <Entry name="Unloads at" unit="bu/min">
    <input
      inputmode="decimal"
      aria-label="Unloads at"
      value={desk.farm.cart_auger}
      on.change={change_farm(it => it.cart_auger = value)}
    />
  </Entry>
  <p class="note">
    "The cart keeps to cut ground. It heads for its next visit as soon as it's free, and goes to "
    "the trucks when it's full or a visit sends it there."
  </p>
}

view TruckSettings() {
  <Entry name="How many">
    <input
      inputmode="decimal"
      aria-label="How many"
      value={desk.farm.trucks}
      on.change={change_farm(it => it.trucks = value)}
    />
  </Entry>
  <Entry name="Each holds" unit="bu">
    <input
      inputmode="decimal"
      aria-label="Each holds"
      value={desk.farm.truck_capacity}
      on.change={change_farm(it => it.truck_capacity = value)}
    />
  </Entry>
  <Entry name="Round trip" unit="min">
    <input
      inputmode="decimal"
      aria-label="Round trip"
      value={desk.farm.round_trip}
      on.change={change_farm(it => it.round_trip = value)}
    />
  </Entry>
  <label class="whole">
    "Parked at"
    <select value={desk.farm.gate} on.change={change_farm(it => it.gate = value)}>
      for gate in Gate.all { <option value={gate.name}>{gate.label}</option> }
    </select>
  </label>
  <p class="note">
    "A truck leaves when it's full, or with the last of the field. You can also park the trucks by a P on the road."
  </p>
}

// A number's type has its limits, so an entry that's outside them never reaches `on.change`.
view Entry(name: Str, children: view(), unit: Str = "") {
  <label>{name}<span class="input">children()<small>{unit}</small></span></label>
}
