// Where the pellet makers or the mediator record a sale, and correct one.
import calls
import messages { translate }
import widgets/toasts
import ../../share/amounts { Kilos }
import ../../src/ledger { Deal }
import ../../src/lot_view { LotView, SaleView }
import ../../src/sales
import ./figures { kilos }
import ./layout { Field }
import ./parts { FormButtons, FormDialog, NumberField }

pub view NewSaleCard(lot: LotView) {
  live decision = calls.deciding_on(lot.snapshot)

  // The form is still there afterward, so this says that the sale was saved.
  fn record(deal: Deal) {
    await Server.sales.record(lot.number, @decision.seen, deal)
    toasts.show(say(:recorded(kilos(deal.weight))), kind: :success)
  }

  <div class="card stack task new-sale">
    <h2>{translate("Have any pellets sold?")}</h2>
    // allow(unchecked-edit): it adds a sale, and only suggests the weight that's left.
    <form
      class="inline-form"
      on.submit={
        await record(form)
        form.reset()
      }
    >
      <DealFields weight={lot.left} saved={none}/>
      <button class="primary">{translate("Record the sale")}</button>
    </form>
  </div>
}

pub view CorrectSaleButton(lot: LotView, sale: SaleView) {
  live title = say(:correct(sale.number))
  var is_open = false

  <button class="link" aria-label={@title} on.click={@is_open = true}>
    {translate("Correct")}
  </button>
  if @is_open {
    <FormDialog title={@title} on.close={@is_open = false}>
      <CorrectionForm lot={lot} sale={sale} on.close={@is_open = false}/>
    </FormDialog>
  }
}

view CorrectionForm(lot: LotView, sale: SaleView, on.close) {
  live decision = calls.deciding_on(lot.snapshot)

  <form
    on.submit={
      await Server.sales.correct(lot.number, sale.number, @decision.seen, form)
      await on.close()
    }
  >
    <DealFields weight={sale.weight} saved={sale}/>
    <FormButtons label={translate("Save")} on.cancel={on.close()}/>
  </form>
}

view DealFields(weight: Kilos, saved: SaleView?) {
  <Field label={translate("Buyer")} name="buyer" value={saved?.buyer} required/>
  <NumberField label={translate("Weight sold (kg)")} name="weight" value={weight}/>
  <NumberField label={translate("Price for that weight (EGP)")} name="price" value={saved?.price}/>
}

table Say                | text: Literal? {
  recorded(weight: Text) | `Recorded a sale of {weight}`
  correct(number: Int)   | `Correct sale {number}`
}

Say is translated
