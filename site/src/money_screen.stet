// What a family has received and is still owed, or for a mediator, every family.
import messages { translate }
import extra/data_table
import ../../src/account
import ../../src/money { Balance, Debt }
import ./figures { lot_title, payout_title, pounds }
import ./shell { Shell }

view MoneyScreen() at "/money" in Shell {
  live me = await Server.account.me()
  live balances = await Server.money.balances()
  live debts = await Server.money.debts()

  <title>{translate("Money")}</title>
  <header>
    <hgroup>
      <h1>{translate("Money")}</h1>
      if @me.is_mediator {
        <p>{translate("Every family's shares")}</p>
      } else {
        <p>{translate("Your family's shares")}</p>
      }
    </hgroup>
  </header>
  <dl class="stats">
    <div>
      <dt>{translate("Awaiting payout")}</dt><dd>{pounds(@balances.sum(it => it.expected))}</dd>
    </div>
    <div><dt>{translate("Owed")}</dt><dd>{pounds(@balances.sum(it => it.owed))}</dd></div>
    <div><dt>{translate("Received")}</dt><dd>{pounds(@balances.sum(it => it.received))}</dd></div>
  </dl>
  <Debts debts={@debts}/>
  if @me.is_mediator { <Balances balances={@balances}/> }
}

view Debts(debts: List<Debt>) {
  live title = translate("Still to be handed over")
  live columns = [
    data_table.column("number", translate("Lot")),
    data_table.column("payout_number", translate("Payout")),
    data_table.column("payer", translate("From")),
    data_table.column("payee", translate("To")),
    data_table.column("amount", translate("Amount")),
  ]
  live table =
    data_table.table(debts, debt => "{debt.number} {debt.payout_number} {debt.payee}", @columns)

  <section class="debts">
    <h2>{@title}</h2>
    <data_table.Table table={@table} label={@title} empty={translate("Nothing is owed.")}>
      view cell(debt, field) {
        match field {
          "number" => <a class="row-link" href="/lots/{debt.number}">{lot_title(debt.number)}</a>
          "payout_number" => "{payout_title(debt.payout_number)}"
          "amount" => "{pounds(debt.amount)}"
          else => "{@table.cell_text(debt, field)}"
        }
      }
    </data_table.Table>
    if @table.page_count > 1 { <data_table.Footer table={@table}/> }
  </section>
}

view Balances(balances: List<Balance>) {
  live title = translate("By family")
  live columns = [
    data_table.column("family", translate("Family")),
    data_table.column("expected", translate("Awaiting payout")),
    data_table.column("owed", translate("Owed")),
    data_table.column("received", translate("Received")),
  ]
  live table = data_table.table(balances, balance => balance.family, @columns)

  <section class="balances">
    <h2>{@title}</h2>
    <data_table.Table table={@table} label={@title} empty={translate("Nothing has been sold yet.")}>
      view cell(balance, field) {
        match field {
          "expected" => "{pounds(balance.expected)}"
          "owed" => "{pounds(balance.owed)}"
          "received" => "{pounds(balance.received)}"
          else => "{balance.family}"
        }
      }
    </data_table.Table>
    if @table.page_count > 1 { <data_table.Footer table={@table}/> }
  </section>
}
