// Where a family records its weight, and corrects it while it still may.
import calls
import messages { translate }
import widgets/toasts
import ../../share/amounts { Weight }
import ../../src/lot_view { LotView, ReadingView }
import ../../src/weighing
import ./figures { kilos }
import ./parts { FormButtons, FormDialog, NumberField }
import ./unsaved_weights
import ./weight_warning { WeightQuestion, warning_for }
import ./words { checkpoint_name }

pub view WeighingCards(lot: LotView) {
  if lot.left_to_relative is some(reading) {
    <div class="card stack task">
      <h2>{checkpoint_name(reading.checkpoint)}</h2>
      <p>
        {translate(
          "You recorded the other family's weight at this handover, so a relative has to record this one."
        )}
      </p>
    </div>
  }
  for point in lot.checkpoints {
    for entry in point.readings if entry.weight is none and lot.allowed.has(:weigh(entry.reading)) {
      is_last = point.readings.all(other => other == entry or other.is_sealed)
      <div class="card stack task">
        <h2>{checkpoint_name(point.checkpoint)}</h2>
        if point.readings.size > 1 {
          <p>
            {translate(
              "Weigh it on your own scale. Neither family sees the other's weight until both are in."
            )}
          </p>
        }
        <WeightForm lot={lot} entry={entry} is_final={is_last} class="inline-form" on.saved={}>
          <button class="primary">{translate("Record the weight")}</button>
        </WeightForm>
      </div>
    }
  }
}

pub view CorrectButton(lot: LotView, entry: ReadingView) {
  var is_open = false
  live title = say(:correct(checkpoint_name(entry.reading.checkpoint)))

  <button class="link" aria-label={@title} on.click={@is_open = true}>
    {translate("Correct")}
  </button>
  if @is_open {
    <FormDialog title={@title} on.close={@is_open = false}>
      <WeightForm lot={lot} entry={entry} is_final={false} on.saved={@is_open = false}>
        <FormButtons label={translate("Save")} on.cancel={@is_open = false}/>
      </WeightForm>
    </FormDialog>
  }
}

view WeightForm(
  lot: LotView,
  entry: ReadingView,
  is_final: Bool,
  on.saved,
  children: view(),
  ...form,
) {
  live decision = calls.deciding_on(entry.weight)
  var asked_about: Weight? = none
  var answer: Bool? = none
  var is_gone = false

  // Someone else's change can take this form away while `record` is waiting, and that runs on.
  task notice_removal {
    on_exit(() => { @is_gone = true })
    await until false
  }

  fn is_confirmed(weight: Weight) -> Bool {
    if not is_final and warning_for(lot, entry.reading.checkpoint, weight) is none { return true }
    @answer = none
    @asked_about = weight
    await until @answer is not none or @is_gone
    @asked_about = none
    @answer == true
  }

  fn record(weight: Weight) {
    if not await is_confirmed(weight) {
      if @is_gone { unsaved_weights.tell(lot.number, weight) }
      return
    }

    await Server.weighing.record(lot.number, entry.reading, @decision.seen, weight) catch problem {
      await next_draw()  // The refusal comes with the latest lot, which may have no place for it.
      if @is_gone and problem.kind is not :uncertain { unsaved_weights.tell(lot.number, weight) }
      fail problem
    }

    toasts.show(say(:recorded(kilos(weight))), kind: :success)
    await on.saved()
  }

  <form on.submit={await record(form)} ...>
    <NumberField label={translate("Weight on your scale (kg)")} name="weight"/>
    children()
  </form>
  if @asked_about is some(weight) {
    <WeightQuestion
      title={say(:question(kilos(weight)))}
      warning={warning_for(lot, entry.reading.checkpoint, weight)}
      is_final={is_final}
      on.answer={@answer = value}
    />
  }
}

table Say                   | text: Literal? {
  correct(checkpoint: Text) | `Correct your weight: {checkpoint}`
  question(weight: Text)    | `Record {weight}?`
  recorded(weight: Text)    | `Recorded {weight}`
}

Say is translated
