// A lot's sales, and how much of its pellets they come to.
import messages { translate }
import extra/data_table
import ../../src/lot_view { Fate, LotView }
import ./figures { kilos, pounds, sale_title }
import ./sale_forms { CorrectSaleButton, WithdrawSaleButton, WriteOffButton }
import ./words { unmarked }

pub view SaleTable(lot: LotView) {
  live title = translate("Sales")
  live columns = [
    data_table.column("number", translate("Sale"), cell_class: "wrap"),
    data_table.column("weight", translate("Weight"), numeric: true),
    data_table.column("price", translate("Price"), numeric: true),
    data_table.column("price_per_kilo", translate("Per kilogram"), numeric: true),
    data_table.column(
      "fate",
      translate("Status"),
      sortable: false,
      cell_class: "wrap",
      has_data: false,
    ),
  ]
  live table =
    data_table.table(lot.sales, sale => "{sale.number}", @columns, default_sort: "-number")

  <section class="sales">
    <header>
      <h2>{@title}</h2>
      if lot.allowed.has(:write_off) { <WriteOffButton lot={lot}/> }
    </header>
    <dl class="stats">
      <div><dt>{translate("Sold")}</dt><dd>{kilos(lot.sold)}</dd></div>
      <div><dt>{translate("Left")}</dt><dd>{kilos(lot.left)}</dd></div>
      if lot.write_off is some(rest) {
        <div><dt>{translate("Written off")}</dt><dd>{kilos(rest.weight)}</dd></div>
      }
    </dl>
    if lot.write_off is some(rest) { <p class="write-off">{say(:written_off(rest.reason))}</p> }
    <data_table.Table table={@table} label={@title}>
      view cell(sale, field) {
        match field {
          "number" => <div class="two-lines">
            <strong>{sale_title(sale.number)}</strong>
            <small><bdi>{unmarked(sale.buyer)}</bdi></small>
          </div>
          "weight" => "{kilos(sale.weight)}"
          "price" => "{pounds(sale.price)}"
          "price_per_kilo" => "{pounds(sale.price_per_kilo)}"
          else => <div class="row">
            <span class="fate">{fate_text(sale.fate)}</span>
            if lot.allowed.has(:correct_sale(sale.number)) {
              <CorrectSaleButton lot={lot} sale={sale}/>
            } else if sale.fate is :waiting and sale.entered_by_mediator {
              <small class="muted">
                {translate("A mediator entered this sale, so only a mediator can correct it.")}
              </small>
            }
            if sale.fate is :waiting and lot.allowed.has(:withdraw_sale) {
              <WithdrawSaleButton lot={lot} sale={sale}/>
            }
          </div>
        }
      }
    </data_table.Table>
    if @table.page_count > 1 { <data_table.Footer table={@table}/> }
  </section>
}

fn fate_text(fate: Fate) -> Text {
  match fate {
    :waiting => translate("Awaiting payout")
    :paid(number) => say(:paid(number))
    :withdrawn(reason) => say(:withdrawn(reason))
  }
}

table Say                   | text: Literal? {
  paid(number: Int)         | `In payout {number}`
  withdrawn(reason: Text)   | `Withdrawn: {reason}`
  written_off(reason: Text) | `The mediator wrote off the rest: {reason}`
}

Say is translated
