// The one question before a weight is saved. It's a warning if the weight would give an unusual
// loss, and otherwise a plain question, for a weight that will be final. It goes only by the lot
// that the page was sent, so the figure stays on the device, and no hidden weight can make a
// difference.
import icons { Icon }
import messages { translate }
import widgets/dialog
import ../../share/agreement { StageTerms }
import ../../share/amounts { Weight }
import ../../share/checkpoints { Checkpoint, around }
import ../../share/stages { Stage }
import ../../share/verdicts { Loss }
import ../../src/lot_view { LotView }
import ./figures { kilos, normal_range, percent }
import ./words { stage_name }

data Warning { stage: Stage, terms: StageTerms, loss: Loss }

pub fn needs_question(lot: LotView, checkpoint: Checkpoint, typed: Weight, is_final: Bool) -> Bool {
  is_final or warning_for(lot, checkpoint, typed) is not none
}

// No stage ends at a lot's first weight, and no weight counts where two are in dispute.
fn warning_for(lot: LotView, checkpoint: Checkpoint, typed: Weight) -> Warning? {
  part = try lot.stages.first_where(it => around(it.stage).1 == checkpoint)
  start = try lot.checkpoints.first_where(it => it.checkpoint == around(part.stage).0)
  loss = Loss { weight_in: try start.counted, weight_out: typed }
  if verdicts.verdict(loss, part.terms) is :normal { return none }
  Warning { stage: part.stage, terms: part.terms, loss }
}

// Unlike `dialog.confirm`, this follows the lot while it's open. The other family is often weighing
// at the same time, and the weight at the start of the stage can be corrected or ruled on.
pub view WeightQuestion(
  lot: LotView,
  checkpoint: Checkpoint,
  weight: Weight,
  is_final: Bool,
  on.answer: Bool,
) {
  live title = say(:question(kilos(weight)))
  live warning = warning_for(lot, checkpoint, weight)

  <dialog.AlertDialog
    class="form-dialog weight-question"
    aria-label={@title}
    aria-describedby="weight-question"
    on.close={on.answer(false)}
  >
    <h2>{@title}</h2>
    <div id="weight-question" class="stack">
      if @warning is some(unusual) {
        <p class="alert warning" role="alert">
          <Icon name={icons.triangle_alert}/>{wording(unusual)}
        </p>
      }
      if is_final {
        <p>{translate("You won't be able to change it afterward.")}</p>
      }
    </div>
    <footer>
      <button
        type="button"
        class.primary={@warning is not none}
        autofocus
        on.click={on.answer(false)}
      >
        {if @warning is none { translate("Cancel") } else { translate("Go back") }}
      </button>
      <button type="button" class.primary={@warning is none} on.click={on.answer(true)}>
        {if @warning is none { translate("Yes, record it") } else { translate("Record it anyway") }}
      </button>
    </footer>
  </dialog.AlertDialog>
}

fn wording(warning: Warning) -> Text {
  Warning { stage, terms, loss } = warning
  lost = loss.weight_in - loss.weight_out
  (weight, part) = (kilos(lost.abs()), percent(verdicts.percent(loss, terms).abs()))
  (name, range) = (stage_name(stage), normal_range(terms))
  say(if lost < 0 { :gain(name, weight, part, range) } else { :loss(name, weight, part, range) })
}

table Say                | text: Literal? {
  question(weight: Text) | `Record {weight}?`
  loss(stage: Text, weight: Text, part: Text, range: Text) | `{stage} would lose {weight} ({part}), where a loss of {range} is normal.`
  gain(stage: Text, weight: Text, part: Text, range: Text) | `{stage} would gain {weight} ({part}), where a loss of {range} is normal.`
}

Say is translated
