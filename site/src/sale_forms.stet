// Where the pellet makers or the mediator record or correct a sale, and the mediator withdraws one
// or writes off the rest.
import calls
import messages { translate }
import widgets/toasts
import ../../share/amounts { Kilos }
import ../../src/ledger { Deal }
import ../../src/lot_view { LotView, SaleView }
import ../../src/sales
import ./dialog_button { DialogButton, dialog_state }
import ./figures { kilos, pounds }
import ./layout { Field }
import ./parts { FormButtons, NumberField, ReasonField }
import ./words { unmarked }

pub view NewSaleCard(lot: LotView) {
  live decision = calls.deciding_on(lot.snapshot)

  // The form is still there afterward, so this says that the sale was saved.
  fn record(deal: Deal) {
    await Server.sales.record(lot.number, @decision.seen, deal)
    toasts.show(say(:recorded(kilos(deal.weight))), kind: :success)
  }

  <div class="card stack task new-sale">
    <h2>{translate("Have any pellets sold?")}</h2>
    // allow(unchecked-edit): it adds a sale, and only suggests the weight that's left.
    <form
      class="inline-form"
      on.submit={
        await record(form)
        form.reset()
      }
    >
      <DealFields weight={lot.left} saved={none}/>
      <button class="primary">{translate("Record the sale")}</button>
    </form>
  </div>
}

// Only a change since the dialog opened stops a press, since the form has the decision.
pub view CorrectSaleButton(lot: LotView, sale: SaleView) {
  live title = say(:correct(sale.number))

  <DialogButton label={translate("Correct")} title={@title} class="link" aria-label={@title}>
    view content(dialog) {
      <CorrectionForm lot={lot} sale={sale} dialog={dialog}/>
    }
  </DialogButton>
}

view CorrectionForm(lot: LotView, sale: SaleView, dialog: dialog_state) {
  live decision = calls.deciding_on(lot.snapshot)

  <form
    on.submit={
      await Server.sales.correct(lot.number, sale.number, @decision.seen, form)
      dialog.close()
    }
  >
    <DealFields weight={sale.weight} saved={sale}/>
    <FormButtons label={translate("Save")} on.cancel={dialog.close()}/>
  </form>
}

// Only a change since the dialog opened stops a press, since the form has the decision.
pub view WithdrawSaleButton(lot: LotView, sale: SaleView) {
  live title = say(:withdraw(sale.number))

  <DialogButton label={say(:withdraw_this)} title={@title} class="link" aria-label={@title}>
    view content(dialog) {
      <WithdrawalForm lot={lot} sale={sale} dialog={dialog}/>
    }
  </DialogButton>
}

view WithdrawalForm(lot: LotView, sale: SaleView, dialog: dialog_state) {
  live decision = calls.deciding_on(lot.snapshot)

  <form
    on.submit={
      await Server.sales.withdraw(lot.number, sale.number, @decision.seen, form)
      dialog.close()
    }
  >
    <dl class="facts">
      <div><dt>{translate("Buyer")}</dt><dd>{sale.buyer}</dd></div>
      <div><dt>{translate("Weight")}</dt><dd>{kilos(sale.weight)}</dd></div>
      <div><dt>{translate("Price")}</dt><dd>{pounds(sale.price)}</dd></div>
    </dl>
    <p>{translate("It stays in the book, but counts toward nothing.")}</p>
    <ReasonField/>
    <FormButtons label={translate("Withdraw the sale")} on.cancel={dialog.close()}/>
  </form>
}

// A change from before the dialog opened stops a press too, since the button has the decision.
pub view WriteOffButton(lot: LotView) {
  live decision = calls.deciding_on(lot.snapshot)
  live title = translate("Write off the rest")

  <DialogButton label={@title} title={@title}>
    view content(dialog) {
      <form
        on.submit={
          await Server.sales.write_off(lot.number, @decision.seen, form)
          dialog.close()
        }
      >
        <p>{say(:closing(kilos(lot.left)))}</p>
        for part in lot.stages if part.to_deduct > 0 {
          <p>{say(:dropping(pounds(part.to_deduct), unmarked(part.family)))}</p>
        }
        <ReasonField/>
        <FormButtons label={translate("Yes, write it off")} on.cancel={dialog.close()}/>
      </form>
    }
  </DialogButton>
}

view DealFields(weight: Kilos, saved: SaleView?) {
  <Field label={translate("Buyer")} name="buyer" value={saved?.buyer} required/>
  <NumberField label={translate("Weight sold (kg)")} name="weight" value={weight}/>
  <NumberField label={translate("Price for that weight (EGP)")} name="price" value={saved?.price}/>
}

table Say                              | text: Literal? {
  recorded(weight: Text)               | `Recorded a sale of {weight}`
  correct(number: Int)                 | `Correct sale {number}`
  withdraw(number: Int)                | `Withdraw sale {number}`
  withdraw_this                        | `Withdraw`
  closing(weight: Text)                | `This closes the lot, so the {weight} that's left can never be sold.`
  dropping(amount: Text, family: Text) | `The {amount} that remains to be deducted from {family} is dropped.`
}

Say is translated
