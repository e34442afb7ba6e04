// The frame that the logbook, the list of words and the report share.
import widgets/dialog

pub view WideDialog(title: Str, children: view(), on.close) {
  <dialog.Dialog class="wide" aria-label={title} on.close={on.close()}>
    <header>
      <h2>{title}</h2>
      <button on.click={on.close()}>"Close"</button>
    </header>
    children()
  </dialog.Dialog>
}
