// What a dialog shows while its answer is worked out in the background.
//
// Each dialog has a task that restarts when the project changes, and first drops its old answer.
// That happens before the page is drawn again, so no answer is ever shown for another project.

// The bar can be given a `max` and a `value`.
pub view Working(doing: Str, ...progress) {
  <div class="working"><progress aria-label="Progress" ...></progress>{doing}</div>
}
