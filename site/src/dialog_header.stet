// The top of each dialog.
import icons { Icon }

pub view DialogHeader(title: Str, on.close, children: view() = view() {}) {
  <header>
    <h2>{title}</h2>
    children()
    <button class="icon ghost" aria-label="Close" on.click={on.close()}>
      <Icon name={icons.x}/>
    </button>
  </header>
}
