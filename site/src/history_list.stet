// Everything that has been written about a lot, newest first.
import locale
import messages { translate }
import ../../src/history { Line }
import ../../src/ledger { Sale }
import ../../src/lot_record { Event }
import ./figures { kilos, pounds }
import ./parts { AccountName }
import ./words { checkpoint_name, stage_name, unmarked }

pub view HistoryList(number: Int, lines: [Line]) {
  <form
    class="note-form"
    on.submit={
      await Server.history.add_note(number, form)
      form.reset()
    }
  >
    <div>
      <textarea
        name="text"
        aria-label={translate("Note")}
        placeholder={translate("Explain a loss, or question a figure")}
        required
      ></textarea>
    </div>
    <button>{translate("Add a note")}</button>
  </form>
  <ol class="list history">
    for i, line in lines.reversed() key lines.size - i {
      <li>
        <div>
          match line.told {
            :whole(:noted(text)) => <p class="note" dir="auto">{text}</p>
            :whole(event) => <p>{sentence(event)}</p>
            :sealed(reading) => <p>{say(:sealed(checkpoint_name(reading.checkpoint)))}</p>
          }
          <small><AccountName tag={line.author}/>" – {locale.date_time(line.at)}"</small>
        </div>
      </li>
    }
  </ol>
}

fn sentence(event: Event) -> Text {
  match event {
    :weighed(reading, weight) => say(:weighed(checkpoint_name(reading.checkpoint), kilos(weight)))
    :ruled(checkpoint, ruling) =>
      say(:ruled(checkpoint_name(checkpoint), kilos(ruling.weight), ruling.reason))
    :settled(stage, it) if it.deduction == 0 => say(:accepted(stage_name(stage), it.reason))
    :settled(stage, it) => say(:deducted(stage_name(stage), pounds(it.deduction), it.reason))
    :sale_recorded(Sale { number, deal, .. }) =>
      say(:sale(number, kilos(deal.weight), unmarked(deal.buyer), pounds(deal.price)))
    :sale_corrected(Sale { number, deal, .. }) =>
      say(:corrected(number, kilos(deal.weight), unmarked(deal.buyer), pounds(deal.price)))
    :sale_withdrawn(number, reason) => say(:withdrawn(number, reason))
    :payout_released(number, price) => say(:released(number, pounds(price)))
    :share_received(number, stage) => say(:received_of(stage_name(stage), number))
    :written_off(rest) => say(:written_off(kilos(rest.weight), rest.reason))
    :reassigned(stage, was, now) => say(:reassigned(stage_name(stage), unmarked(was), now))
    :canceled(reason) => say(:canceled(reason))
    :noted(text) => text
    :sold(sale) => say(:sold(unmarked(sale.buyer), pounds(sale.price)))
    :paid_out => translate("Released the payout")
    :received(stage) => say(:received(stage_name(stage)))
  }
}

table Say                                       | text: Literal? {
  weighed(checkpoint: Text, weight: Text)       | `{checkpoint}: weighed {weight}`
  sealed(checkpoint: Text)                      | `{checkpoint}: weighed, and hidden for now`
  ruled(checkpoint: Text, weight: Text, reason: Text) | `{checkpoint}: {weight} counts. {reason}`
  accepted(stage: Text, reason: Text)           | `{stage}: accepted the loss. {reason}`
  deducted(stage: Text, amount: Text, reason: Text) | `{stage}: set a deduction of {amount}. {reason}`
  sale(number: Int, weight: Text, buyer: Text, price: Text) | `Sale {number}: sold {weight} to {buyer} for {price}`
  corrected(number: Int, weight: Text, buyer: Text, price: Text) | `Corrected sale {number}: {weight} to {buyer} for {price}`
  withdrawn(number: Int, reason: Text)          | `Withdrew sale {number}. {reason}`
  released(number: Int, price: Text)            | `Released payout {number}, of {price}`
  received_of(stage: Text, number: Int)         | `{stage}: received the share of payout {number}`
  written_off(weight: Text, reason: Text)       | `Wrote off the last {weight}. {reason}`
  sold(buyer: Text, price: Text)                | `Sold to {buyer} for {price}`
  received(stage: Text)                         | `{stage}: received the share`
  reassigned(stage: Text, was: Text, now: Text) | `{stage}: moved from {was} to {now}`
  canceled(reason: Text)                        | `Canceled the lot. {reason}`
}

Say is translated
