// The steps from a sale to the money: the payout and each family's receipt.
import calls
import messages { translate }
import widgets/dialog
import ../../share/amounts { Amount }
import ../../share/stages { Stage }
import ../../src/lot_view { Due, LotView }
import ../../src/payouts
import ./figures { payout_title, pounds }

pub view PayoutCards(lot: LotView) {
  if lot.due is some(due) and lot.allowed.has(:pay_out) {
    <ReleaseCard number={lot.number} due={due}/>
  }
  for stage in Stage.all if lot.allowed.has(:confirm(stage)) {
    for payout in lot.payouts if payout.is_owed.at(stage) {
      <ReceiptCard
        number={lot.number}
        payout_number={payout.number}
        stage={stage}
        amount={payout.division.shares.at(stage)}
      />
    }
  }
}

view ReleaseCard(number: Int, due: Due) {
  live decision = calls.deciding_on(some(due))

  fn release() {
    is_sure = await dialog.confirm(
      say(:release(pounds(due.price))),
      detail: if due.left == 0 {
        translate("The weights, the price and the shares can't change afterward.")
      } else {
        translate(
          "The lot stays open, but its weights, your decisions, these sales and their shares can't change afterward."
        )
      },
      accept: translate("Yes, release it"),
    )
    if is_sure { await Server.payouts.release(number, @decision.seen) }
  }

  <div class="card stack task">
    <h2>{translate("Nothing is left to settle")}</h2>
    <p>{translate("Check the price and the shares, and then make them final.")}</p>
    <div>
      <button class="primary" on.click={await release()}>{translate("Release the payout")}</button>
    </div>
  </div>
}

view ReceiptCard(number: Int, payout_number: Int, stage: Stage, amount: Amount) {
  live title = payout_title(payout_number)
  live label = translate("We have received it")

  fn confirm() {
    if await dialog.confirm(say(:receipt(pounds(amount))), accept: translate("Yes, all of it")) {
      await Server.payouts.confirm(number, payout_number, stage)
    }
  }

  <div class="card stack task">
    <h2>{say(:share(payout_number, pounds(amount)))}</h2>
    <div>
      <button class="primary" aria-label="{@label}: {@title}" on.click={await confirm()}>
        {@label}
      </button>
    </div>
  </div>
}

table Say                          | text: Literal? {
  release(price: Text)             | `Pay out {price}?`
  share(number: Int, amount: Text) | `Your family's share of payout {number} is {amount}`
  receipt(amount: Text)            | `Has your family received {amount}?`
}

Say is translated
