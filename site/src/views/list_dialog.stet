// The frame of a dialog that has a field at its top, and a list beneath.
import widgets/dialog

pub view ListDialog(heading: Str, close_label: Str, on.close, children: view(), ...dialog) {
  <dialog.Dialog aria-label={heading} class="list-dialog" on.close={on.close()} ...>
    <header>
      <h2>{heading}</h2>
      <button class="ghost" on.click={on.close()}>{close_label}</button>
    </header>
    children()
  </dialog.Dialog>
}
