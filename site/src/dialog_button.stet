// A button that opens a form in a dialog.
//
// Where the form's `calls.deciding_on` is declared says which of other people's changes stop a
// press, so moving it changes what people see. src/dialogs.tests tries both places.
// - Beside the button, it minds any change since the button was drawn, even while the dialog was
//   closed. A ruling, a settlement and a write-off do that.
// - In a view of the form's own, it starts afresh each time that the dialog opens. The corrections
//   of a weight and of a sale do that, and so does a withdrawal.
import ./parts { FormDialog }

// The form closes its `dialog` when it's canceled, and once it has been saved.
pub view DialogButton(label: Str, title: Str, content: view(dialog_state), ...button) {
  live dialog = dialog_state()

  <button on.click={@dialog.open()} ...>{label}</button>
  if @dialog.is_open {
    <FormDialog title={title} on.close={@dialog.close()}>content(@dialog)</FormDialog>
  }
}

pub helper dialog_state() {
  pub var is_open = false

  pub fn open() { @is_open = true }
  pub fn close() { @is_open = false }
}
