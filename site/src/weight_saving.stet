// What happens to a weight once its form is sent. The family is asked if need be, the request goes,
// and they're told how it ended. Someone else's change can take the form away at any point.
import calls { CallError }
import messages
import widgets/toasts
import ../../share/amounts { Weight }
import ../../src/lot_view { LotView, ReadingView }
import ../../src/weighing
import ./figures { kilos }
import ./unsaved_weights
import ./weight_question { needs_question }

// Where the form stands. Nothing follows `gone`.
type Step = unasked | asking(Weight) | answered(is_yes: Bool) | gone

type Outcome = saved | not_sent | failed(CallError)

// A request that had no answer may have been saved, and Stet says so itself.
fn Outcome.is_surely_unsaved(self) -> Bool {
  self is :not_sent or (self is :failed(problem) and problem.kind is not :uncertain)
}

pub helper weight_saving(lot: LotView, entry: ReadingView, is_final: Bool, on.saved) {
  live decision = calls.deciding_on(entry.weight)
  var step = Step.unasked

  // The form draws the question for as long as there's a weight here.
  pub live asked_about: Weight? = if @step is :asking(weight) { weight } else { none }

  pub fn answer(is_yes: Bool) { @step = :answered(is_yes) }

  // Stet stops a task with its view, but lets `save` run on. So this ends an open question.
  task end_with_the_form {
    on_exit(() => { @step = :gone })
    await until false
  }

  pub fn save(weight: Weight) {
    outcome = if await is_confirmed(weight) { await send(weight) } else { :not_sent }

    // A form that's still there keeps the figure, and shows any refusal itself.
    if @step is :gone and outcome.is_surely_unsaved() { unsaved_weights.tell(lot.number, weight) }
    match outcome {
      :saved => {
        toasts.show(say(:recorded(kilos(weight))), kind: :success)
        await on.saved()
      }
      :not_sent => {}
      :failed(problem) => fail problem
    }
  }

  fn is_confirmed(weight: Weight) -> Bool {
    if not needs_question(lot, entry.reading.checkpoint, weight, is_final) { return true }
    @step = :asking(weight)
    await until @step is not :asking(_)
    @step is :answered(true)
  }

  fn send(weight: Weight) -> Outcome {
    await Server.weighing.record(lot.number, entry.reading, @decision.seen, weight) catch problem {
      await next_draw()  // The refusal comes with the latest lot, which may have no place for it.
      return :failed(problem)
    }

    :saved
  }
}

table Say                | text: Literal? {
  recorded(weight: Text) | `Recorded {weight}`
}

Say is translated
