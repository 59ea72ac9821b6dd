// Each family's share of one lot: a percentage until the pellets sell, and then an amount.
import messages { translate }
import ../../src/lot_view { LotView, Proceeds, StageView }
import ./figures { percent, pounds }
import ./parts { StageIcon }

pub view ShareList(lot: LotView) {
  <ul class="list shares">
    for part in lot.stages { <ShareRow lot={lot} part={part}/> }
    if lot.proceeds is some(proceeds) {
      <li>
        <div>{translate("Sale price")}</div>
        <strong class="amount">{pounds(proceeds.price)}</strong>
      </li>
    }
  </ul>
  if lot.proceeds is not none and lot.status is not :paid {
    <p class="muted">{translate("These shares can still change until the payout.")}</p>
  }
}

view ShareRow(lot: LotView, part: StageView) {
  <li class="stage-{part.stage.name}">
    <StageIcon stage={part.stage}/>
    <div>
      {part.family}
      <small class="basis">{basis(part, lot.proceeds)}</small>
      if part.has_received {
        <small class="success">{translate("Received")}</small>
      } else if lot.status is :paid {
        <small class="warning">{translate("Not received yet")}</small>
      }
    </div>
    if lot.proceeds is some(proceeds) {
      <strong class="amount">{pounds(proceeds.shares.at(part.stage))}</strong>
    }
  </li>
}

// Says how a share was worked out, so that a family can check it.
fn basis(part: StageView, proceeds: Proceeds?) -> Text {
  portion = percent(part.terms.share)
  sold = proceeds else return portion
  change = sold.shares.at(part.stage) - sold.agreed.at(part.stage)
  if change == 0 { return portion }
  amount = pounds(change.abs())
  say(if change < 0 { :less(portion, amount) } else { :plus(portion, amount) })
}

table Say                           | text: Literal? {
  less(portion: Text, amount: Text) | `{portion}, less {amount}`
  plus(portion: Text, amount: Text) | `{portion}, plus {amount}`
}

Say is translated
