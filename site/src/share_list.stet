// Each family's share of one lot: a percentage until the pellets sell, and then an amount of each
// payout. The newest is first.
import locale
import messages { translate }
import ../../share/amounts { Pounds }
import ../../src/ledger { Division }
import ../../src/lot_view { LotView, StageView }
import ./figures { payout_title, percent, pounds }
import ./parts { StageIcon }

pub view ShareList(lot: LotView) {
  if lot.due is some(due) {
    <div class="payout">
      <h3>{translate("Awaiting payout")}</h3>
      <ul class="list shares">
        for part in lot.stages { <ShareRow part={part} division={due.division}/> }
        <PriceRow sale_numbers={due.sales.waiting.map(sale => sale.number)} price={due.price}/>
      </ul>
      <p class="muted">{translate("These shares can still change until the payout.")}</p>
    </div>
  } else if lot.payouts.is_empty() {
    <ul class="list shares">
      for part in lot.stages { <ShareRow part={part} division={none}/> }
    </ul>
  }
  for payout in lot.payouts.reversed() {
    <div class="payout">
      <h3>{payout_title(payout.number)}</h3>
      <ul class="list shares">
        for part in lot.stages {
          <ShareRow part={part} division={payout.division} is_owed={payout.is_owed.at(part.stage)}/>
        }
        <PriceRow sale_numbers={payout.sale_numbers} price={payout.price}/>
      </ul>
    </div>
  }
}

view PriceRow(sale_numbers: [Int], price: Pounds) {
  live numbers = locale.list(sale_numbers.map(number => locale.number(number)))

  <li>
    <div>
      {translate("Sale price")}
      <small class="covered">{say(:covered(sale_numbers.size, @numbers))}</small>
    </div>
    <strong class="amount">{pounds(price)}</strong>
  </li>
}

// `is_owed` is none until the payout has been released.
view ShareRow(part: StageView, division: Division?, is_owed: Bool? = none) {
  <li class="stage-{part.stage.name}">
    <StageIcon stage={part.stage}/>
    <div>
      {part.family}
      <small class="basis">{basis(part, division)}</small>
      if is_owed == false and division?.shares.at(part.stage) != 0 {
        <small class="success">{translate("Received")}</small>
      } else if is_owed == true {
        <small class="warning">{translate("Not received yet")}</small>
      }
    </div>
    if division is some(divided) {
      <strong class="amount">{pounds(divided.shares.at(part.stage))}</strong>
    }
  </li>
}

// Says how a share was worked out, so that a family can check it.
fn basis(part: StageView, division: Division?) -> Text {
  portion = percent(part.terms.share)
  divided = division else return portion
  change = divided.shares.at(part.stage) - divided.agreed.at(part.stage)
  if change == 0 { return portion }
  amount = pounds(change.abs())
  say(if change < 0 { :less(portion, amount) } else { :plus(portion, amount) })
}

table Say                            | text: Literal? {
  covered(count: Int, numbers: Text) | `{count, plural, one {Sale} other {Sales}} {numbers}`
  less(portion: Text, amount: Text)  | `{portion}, less {amount}`
  plus(portion: Text, amount: Text)  | `{portion}, plus {amount}`
}

Say is translated
