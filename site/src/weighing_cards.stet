// Where a family records its weight, and corrects it while it still may.
import messages { translate }
import ../../src/lot_view { LotView, ReadingView }
import ./dialog_button { DialogButton }
import ./parts { FormButtons, NumberField }
import ./weight_question { WeightQuestion }
import ./weight_saving { weight_saving }
import ./words { checkpoint_name }

pub view WeighingCards(lot: LotView) {
  if lot.left_to_relative is some(reading) {
    <div class="card stack task">
      <h2>{checkpoint_name(reading.checkpoint)}</h2>
      <p>
        {translate(
          "You recorded the other family's weight at this handover, so a relative has to record this one."
        )}
      </p>
    </div>
  }
  for point in lot.checkpoints {
    for entry in point.readings if entry.weight is none and lot.allowed.has(:weigh(entry.reading)) {
      is_last = point.readings.all(other => other == entry or other.is_sealed)
      <div class="card stack task">
        <h2>{checkpoint_name(point.checkpoint)}</h2>
        if point.readings.size > 1 {
          <p>
            {translate(
              "Weigh it on your own scale. Neither family sees the other's weight until both are in."
            )}
          </p>
        }
        <WeightForm lot={lot} entry={entry} is_final={is_last} class="inline-form" on.saved={}>
          <button class="primary">{translate("Record the weight")}</button>
        </WeightForm>
      </div>
    }
  }
}

// Only a change since the dialog opened stops a press, since the form has the decision.
pub view CorrectButton(lot: LotView, entry: ReadingView) {
  live title = say(:correct(checkpoint_name(entry.reading.checkpoint)))

  <DialogButton label={translate("Correct")} title={@title} class="link" aria-label={@title}>
    view content(dialog) {
      <WeightForm lot={lot} entry={entry} is_final={false} on.saved={dialog.close()}>
        <FormButtons label={translate("Save")} on.cancel={dialog.close()}/>
      </WeightForm>
    }
  </DialogButton>
}

view WeightForm(
  lot: LotView,
  entry: ReadingView,
  is_final: Bool,
  on.saved,
  children: view(),
  ...form,
) {
  live saving = weight_saving(lot, entry, is_final, on.saved: await on.saved())

  <form on.submit={await @saving.save(form)} ...>
    <NumberField label={translate("Weight on your scale (kg)")} name="weight"/>
    children()
  </form>
  if @saving.asked_about is some(weight) {
    <WeightQuestion
      lot={lot}
      checkpoint={entry.reading.checkpoint}
      weight={weight}
      is_final={is_final}
      on.answer={@saving.answer(value)}
    />
  }
}

table Say                   | text: Literal? {
  correct(checkpoint: Text) | `Correct your weight: {checkpoint}`
}

Say is translated
