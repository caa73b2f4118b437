// What the forms share.
import widgets/dialog

// An input and its label. If what's typed is refused, Stet puts the reason after the label, inside
// the div.
pub view Field(label: Str, ...input) {<div><label>{label} <input .../></label></div>}

pub view NoteField(label: Str) {
  <div><label>{label} <textarea name="note" rows="3"></textarea></label></div>
}

// A stray click outside doesn't close this, since someone may be typing notes during a call.
pub view FormDialog(title: Str, subtitle: Str = "", on.close, children: view()) {
  <dialog.AlertDialog class="form-dialog" aria-label={title} on.close={on.close()}>
    <hgroup>
      <h2>{title}</h2>
      if not subtitle.is_empty() { <p>{subtitle}</p> }
    </hgroup>
    children()
  </dialog.AlertDialog>
}

pub view FormFooter(submit: Str, on.cancel, ...button) {
  <footer>
    <button type="button" on.click={on.cancel()}>"Cancel"</button>
    <button class="primary" ...>{submit}</button>
  </footer>
}
