// The steps from a sale to the money: the payout and each family's receipt.
import calls
import messages { translate }
import widgets/dialog
import ../../share/amounts { Amount }
import ../../share/stages { Stage }
import ../../src/lot_view { LotView, Proceeds }
import ../../src/payouts
import ./figures { pounds }

pub view PayoutCards(lot: LotView) {
  if lot.proceeds is some(proceeds) {
    if lot.allowed.has(:pay_out) { <ReleaseCard number={lot.number} proceeds={proceeds}/> }
    for stage in Stage.all if lot.allowed.has(:confirm(stage)) {
      <ReceiptCard number={lot.number} stage={stage} amount={proceeds.shares.at(stage)}/>
    }
  }
}

view ReleaseCard(number: Int, proceeds: Proceeds) {
  live decision = calls.deciding_on(some(proceeds))

  fn release() {
    is_sure = await dialog.confirm(
      say(:release(pounds(proceeds.price))),
      detail: translate("The weights, the price and the shares can't change afterward."),
      accept: translate("Yes, release it"),
    )
    if is_sure { await Server.payouts.release(number, @decision.seen) }
  }

  <div class="card stack task">
    <h2>{translate("Nothing is left to settle")}</h2>
    <p>{translate("Check the price and the shares, and then make them final.")}</p>
    <div>
      <button class="primary" on.click={await release()}>{translate("Release the payout")}</button>
    </div>
  </div>
}

view ReceiptCard(number: Int, stage: Stage, amount: Amount) {
  fn confirm() {
    if await dialog.confirm(say(:receipt(pounds(amount))), accept: translate("Yes, all of it")) {
      await Server.payouts.confirm(number, stage)
    }
  }

  <div class="card stack task">
    <h2>{say(:share(pounds(amount)))}</h2>
    <div>
      <button class="primary" on.click={await confirm()}>{translate("We have received it")}</button>
    </div>
  </div>
}

table Say               | text: Literal? {
  release(price: Text)  | `Pay out {price}?`
  share(amount: Text)   | `Your family's share is {amount}`
  receipt(amount: Text) | `Has your family received {amount}?`
}

Say is translated
