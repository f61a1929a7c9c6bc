// Something long to read, which lies over whatever opened it.
import widgets/dialog
import ../commands

pub view Overlay(title: Str, on.close, children: view()) {
  <dialog.Dialog
    class="overlay"
    aria-label={title}
    on.close={on.close()}
    on.keydown={commands.press_while_reading(event)}
  >
    <header>
      <h2>{title}</h2>
      <button on.click={on.close()}>"Close"</button>
    </header>
    children()
  </dialog.Dialog>
}
