// What the mediator has to settle before a lot can be paid out.
import icons { Icon }
import locale
import messages { translate }
import ../../src/lot_view { CheckpointView, LossView, LotView, StageView }
import ./figures { kilos, loss_summary, normal_range, percent }
import ./mediation_forms { RulingButton, SettleButton }
import ./words { checkpoint_name, stage_name, unmarked }

pub view Questions(lot: LotView) {
  if lot.status is not :held { return }
  <div class="card stack questions">
    <h2 class="row">
      <Icon name={icons.triangle_alert}/>{translate("No payout until the mediator settles this")}
    </h2>
    <ul class="list">
      for point in lot.checkpoints if point.is_disputed { <Dispute lot={lot} point={point}/> }
      for part in lot.stages {
        if part.loss is some(loss) and loss.is_questioned {
          <UnusualLoss lot={lot} part={part} loss={loss}/>
        }
      }
    </ul>
  </div>
}

view Dispute(lot: LotView, point: CheckpointView) {
  live claims =
    point.readings.filter_map(it => some(say(:weighed(unmarked(it.family), kilos(try it.weight)))))

  <li>
    <div>
      <strong>{checkpoint_name(point.checkpoint)}</strong>
      <p>{say(:dispute(locale.list(@claims), percent(lot.tolerance)))}</p>
    </div>
    if lot.allowed.has(:rule(point.checkpoint)) {
      <RulingButton number={lot.number} point={point} label={translate("Settle")} class="primary"/>
    }
  </li>
}

view UnusualLoss(lot: LotView, part: StageView, loss: LossView) {
  <li>
    <div>
      <strong>"{stage_name(part.stage)} – "<bdi>{part.family}</bdi></strong>
      <p>{say(:unusual(loss_summary(loss), normal_range(part.terms)))}</p>
    </div>
    if lot.allowed.has(:settle(part.stage)) {
      <SettleButton
        number={lot.number}
        part={part}
        loss={loss}
        label={translate("Settle")}
        class="primary"
      />
    }
  </li>
}

table Say                                 | text: Literal? {
  weighed(family: Text, weight: Text)     | `{family} weighed {weight}`
  dispute(weights: Text, tolerance: Text) | `{weights}. That's more than {tolerance} apart.`
  unusual(loss: Text, range: Text)        | `{loss}, where a loss of {range} is normal.`
}

Say is translated
