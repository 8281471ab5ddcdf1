// The panel that accounts for every bushel at the moment on show.
import ./desk
import ./playback
import ./tally { Tally }
import ./units
import ./words

pub view Ledger() {
  live tally = Tally(playback.now)
  live crop = units.bushels(desk.farm.crop())

  <section class="panel ledger" aria-label="Where the grain is">
    <h2>"Where the grain is" <small>"bushels"</small></h2>
    <ul>
      for number, held in @tally.tanks key number {
        activity = playback.next.combines[number].activity
        <Holder
          name={words.combine(number)}
          doing={activity.label}
          held={held}
          capacity={desk.farm.combines[number].tank}
          is_stopped={activity.is_stop}
        />
      }
      <Holder
        name="Cart"
        doing={playback.next.cart_activity.label}
        held={@tally.cart}
        capacity={desk.farm.cart_capacity}
        is_stopped={playback.next.cart_activity == :no_truck}
      />
      for number, held in @tally.trucks key number {
        <Holder
          name={words.truck(number)}
          doing={
            if playback.now.is_delivered() {
              "Done"
            } else {
              playback.next.trucks[number].activity.label
            }
          }
          held={held}
          capacity={desk.farm.truck_capacity}
        />
      }
      <Holder name="Delivered" held={@tally.delivered} capacity={@crop}/>
    </ul>
    <dl>
      <div class="total"><dt>"Harvested"</dt><dd>{@tally.harvested().with_commas()}</dd></div>
      <div><dt>"Still standing"</dt><dd>{(@crop - @tally.harvested()).with_commas()}</dd></div>
    </dl>
  </section>
}

view Holder(name: Str, held: Int, capacity: Int, doing: Str = "", is_stopped: Bool = false) {
  <li class.stopped={is_stopped}>
    <b class="name">{name}</b>
    <small class="doing">{doing}</small>
    <span class="held">{held.with_commas()}</span>
    <span class="gauge"><span style.width="{F64(held) * 100.0 / F64(capacity)}%"></span></span>
  </li>
}
