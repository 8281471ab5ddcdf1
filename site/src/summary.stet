// The figures that say how good a plan is.
import ./desk
import ./words

pub view Summary() {
  preview = desk.preview

  <dl class="summary">
    <Figure name="Field cut" text={words.finish(desk.farm, preview.cut_at)}/>
    <Figure
      name="Combines stopped"
      text={words.duration(preview.stopped_ticks())}
      is_loss={preview.stopped_ticks() > 0}
    />
    <Figure name="Cart waits for a truck" text={words.duration(preview.truck_wait_ticks())}/>
    <Figure name="Last load delivered" text={words.finish(desk.farm, preview.delivered_at)}/>
  </dl>
}

view Figure(name: Str, text: Str, is_loss: Bool = false) {
  <div><dt>{name}</dt><dd class.loss={is_loss}>{text}</dd></div>
}
