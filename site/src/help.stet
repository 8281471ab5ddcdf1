// The dialog that says how the preview works, and lists the keys.
import widgets/dialog
import widgets/shortcuts
import ./commands
import ./dialog_header { DialogHeader }

pub view Help(on.close) {
  <dialog.Dialog class="help" aria-label="How it works" on.close={on.close()}>
    <DialogHeader title="How it works" on.close={on.close()}/>
    <div class="parts">
      <section>
        <h3>"The harvest"</h3>
        <ul>
          <li>
            "Every harvested bushel is in one tank, the cart or a truck, or has been delivered."
          </li>
          <li>"A combine with a full tank stops until the cart comes."</li>
          <li>
            "It unloads on the move only if the cart has reached it and its spout, on the left, "
            "faces cut ground. Where its track is hatched, it has to stop to unload."
          </li>
          <li>"A visit ends early if the tank empties or the cart fills."</li>
          <li>
            "A driver who keeps to the clock loses the part of a visit that he's late for. One who "
            "keeps the order gives it its whole length from its first grain. The Cart settings "
            "choose which."
          </li>
          <li>
            "When the visits run out, the driver goes to each combine as it stops, and first to the "
            "full one that has gone longest without cutting. Those calls are drawn as dashed gray boxes."
          </li>
        </ul>
        <p>
          "One stop can throw off all the later visits. When that happens, select the last good "
          "one and press Replan after this."
        </p>
        <p>
          "While the driver keeps the order, Rebook late visits slides each late visit to when it "
          "really starts. The harvest at the set yield stays the same. Where visits would overlap, "
          "a late one loses time that it didn't use, and one that takes no grain is moved along."
        </p>
      </section>
      <section>
        <h3>"A selected visit"</h3>
        <ul>
          <li>"← and → slide it by 5 seconds. With Shift, they trim its end."</li>
          <li>"↑ and ↓ give it to another combine, and so does dragging it there."</li>
          <li>"Enter goes to its controls, under the timeline, and Escape comes back."</li>
          <li>"Backspace deletes it, and Space plays or pauses."</li>
          <li>"Drag it with Shift held to take all the later visits along."</li>
        </ul>
        <h3>"Keys"</h3>
        <shortcuts.Sheet commands={commands.all}/>
      </section>
    </div>
  </dialog.Dialog>
}
