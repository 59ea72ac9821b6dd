// One lot's page in the book.
import locale
import messages { translate }
import ../../src/history
import ../../src/lots
import ./chain { Chain }
import ./figures { lot_title }
import ./history_list { HistoryList }
import ./lot_menu { LotMenu }
import ./parts { StatusBadge }
import ./payout_cards { PayoutCards }
import ./questions { Questions }
import ./sale_forms { NewSaleCard }
import ./sale_table { SaleTable }
import ./share_list { ShareList }
import ./shell { Shell }
import ./waterfall { Waterfall, lot_bars }
import ./weighing_cards { WeighingCards }
import ./words { plastic_code, unmarked }

view LotScreen(number: Int) at "/lots/{number}" in Shell {
  live lot = await Server.lots.one(number)
  live lines = await Server.history.lines(number)

  <title>{lot_title(number)}</title>
  <header>
    <hgroup>
      <h1>{lot_title(number)}</h1>
      <p>
        <bdi>{unmarked(@lot.description)}</bdi>
        " – "
        <bdi>{plastic_code(@lot.plastic)}</bdi>
        " – {locale.moment_date(@lot.opened_at)}"
      </p>
    </hgroup>
    <StatusBadge status={@lot.status}/>
    if @lot.allowed.has(:cancel) { <LotMenu lot={@lot}/> }
  </header>
  <Questions lot={@lot}/>
  <WeighingCards lot={@lot}/>
  <PayoutCards lot={@lot}/>
  if @lot.allowed.has(:sell) { <NewSaleCard lot={@lot}/> }
  if not @lot.sales.is_empty() { <SaleTable lot={@lot}/> }
  <div class="lot-grid">
    <section>
      <h2>{translate("Where the weight went")}</h2>
      <Waterfall bars={lot_bars(@lot)}/>
    </section>
    <section>
      <h2>{translate("Shares")}</h2>
      <ShareList lot={@lot}/>
    </section>
    <section>
      <h2>{translate("From hand to hand")}</h2>
      <Chain lot={@lot}/>
    </section>
    <section>
      <h2>{translate("History and notes")}</h2>
      <HistoryList number={number} lines={@lines}/>
    </section>
  </div>
}
