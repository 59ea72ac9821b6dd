// The mediator's two decisions. Each is a button that opens its form. A change from before the
// dialog opened stops a press too, since the button has the decision.
import calls
import messages { translate }
import ../../src/lot_view { CheckpointView, LossView, StageView }
import ../../src/mediation
import ./dialog_button { DialogButton }
import ./figures { kilos, loss_summary, normal_range }
import ./parts { FormButtons, NumberField, ReasonField }
import ./words { checkpoint_name, stage_name }

pub view RulingButton(number: Int, point: CheckpointView, label: Str, ...button) {
  live decision = calls.deciding_on(point.ruling)
  live title = checkpoint_name(point.checkpoint)

  <DialogButton label={label} title={@title} aria-label="{label}: {@title}" ...>
    view content(dialog) {
      <form
        on.submit={
          await Server.mediation.rule(number, point.checkpoint, @decision.seen, form)
          dialog.close()
        }
      >
        <dl class="facts">
          for entry in point.readings {
            weight = entry.weight else continue
            <div><dt>{entry.family}</dt><dd>{kilos(weight)}</dd></div>
          }
        </dl>
        <NumberField label={translate("Weight that counts (kg)")} name="weight"/>
        <p class="muted">{translate("What each family recorded stays in the book.")}</p>
        <ReasonField/>
        <FormButtons label={translate("Save the decision")} on.cancel={dialog.close()}/>
      </form>
    }
  </DialogButton>
}

pub view SettleButton(number: Int, part: StageView, loss: LossView, label: Str, ...button) {
  live decision = calls.deciding_on(loss)
  live title = stage_name(part.stage)

  <DialogButton label={label} title={@title} aria-label="{label}: {@title}" ...>
    view content(dialog) {
      <form
        on.submit={
          await Server.mediation.settle(number, part.stage, @decision.seen, form)
          dialog.close()
        }
      >
        <dl class="facts">
          <div><dt>{part.family}</dt><dd>{loss_summary(loss)}</dd></div>
          <div><dt>{translate("Normal loss")}</dt><dd>{normal_range(part.terms)}</dd></div>
        </dl>
        <NumberField
          label={translate("Deduct from their share (EGP)")}
          name="deduction"
          value="{loss.settlement?.deduction else 0}"
        />
        <p class="muted">
          {translate(
            "Leave it at 0 to accept the loss. A deduction goes to the other two families in halves, and is never more than the share."
          )}
        </p>
        <ReasonField/>
        <FormButtons label={translate("Save the decision")} on.cancel={dialog.close()}/>
      </form>
    }
  </DialogButton>
}
