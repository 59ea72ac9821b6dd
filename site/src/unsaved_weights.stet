// Tells someone that their weight wasn't saved, when its form is no longer there to say so.
import messages { translate }
import router
import widgets/toasts
import ../../share/amounts { Weight }
import ./figures { kilos }

// The message stays until it's dismissed, or they leave the lot's address.
pub action tell(lot_number: Int, weight: Weight) {
  overlap if running

  if not is_at_lot(lot_number) { return }
  await race(
    () => {
      _ = await toasts.show_with_button(
        say(:unsaved(kilos(weight))),
        translate("OK"),
        kind: :error,
        duration: 0s,
      )
    },
    () => await until not is_at_lot(lot_number),
  )
}

fn is_at_lot(number: Int) -> Bool { router.segments() == ["lots", "{number}"] }

table Say               | text: Literal? {
  unsaved(weight: Text) | `Your {weight} wasn't saved, because the book changed while you were entering it.`
}

Say is translated
