// A lot's sales and payouts. Each sale is in just one place: it's waiting, it's in the payout that
// paid it, or it has been withdrawn.
import json { Json }
import server/store
import ../share/amounts { Amount, Kilos, Pounds, Price, Weight }
import ../share/sale_limits { max_sales }
import ../share/stages { PerStage, Stage }
import ./lot_record { Label, Remark }

// What the seller enters, and may correct.
pub data Deal { buyer: Label, weight: Weight, price: Price }

// A sale is `entered_by_mediator` once a mediator has recorded or corrected it. The default is for
// the sales of earlier releases, which didn't save that, and so count as the pellet makers'.
pub data Sale { key number: Int, deal: Deal, entered_by_mediator: Bool = false }

// Saved books and open pages know the field by its first name.
pub Sale is store.Row { entered_by_mediator as "is_mediators" }
pub Sale is Json { entered_by_mediator as "is_mediators" }

pub type Sales = List<Sale> where it.size <= max_sales

// `agreed` is what the terms give each family, `taken` is what a deduction really takes from that,
// and `shares` is what each family gets in the end.
pub data Division { agreed: PerStage<Amount>, taken: PerStage<Amount>, shares: PerStage<Amount> }

// The division is saved as it stood, so that no later version of the sums can change it.
pub data Payout {
  sales: Sales,
  division: Division,
  has_confirmed: PerStage<Bool> = PerStage { sorting: false, washing: false, pelleting: false },
}

// Each has at least one sale.
pub type Payouts = List<Payout> where it.size <= max_sales

pub data Withdrawal { sale: Sale, reason: Remark }

// A payout's number is its place in the list, counting from 1.
pub data Ledger {
  last_sale_number: Int = 0,
  waiting: Sales = [],
  payouts: Payouts = [],
  withdrawals: List<Withdrawal> = [],
}

// Enough to tell whether a screen has a lot's latest sales, since one that has stopped waiting
// never changes. Any number can be withdrawn, so a request couldn't always hold them all.
pub data Snapshot { last_sale_number: Int, waiting: Sales }

pub fn Ledger.snapshot(self) -> Snapshot {
  Snapshot { last_sale_number: @last_sale_number, waiting: @waiting }
}

// To the nearest piastre, with a half going up. A weight's units are tenths of a kilogram.
pub fn Deal.price_per_kilo(self) -> Pounds {
  claim -@weight.units < 2 * (result.units * @weight.units - @price.units * 10) <= @weight.units

  Pounds.units((@price.units * 20 + @weight.units) / (@weight.units * 2))
}

pub fn weight_of(sales: Sales) -> Kilos { Kilos.units(sales.sum(it => it.deal.weight.units)) }
pub fn price_of(sales: Sales) -> Pounds { Pounds.units(sales.sum(it => it.deal.price.units)) }

// Every sale that counts. The rules share the three totals below, so each claims to cover just
// these.
pub spec fn Ledger.standing(self) -> [Sale] { @payouts.flat_map(it => it.sales) + @waiting }

pub fn Ledger.sale_count(self) -> Int {
  claim result == @standing().size

  @payouts.sum(it => it.sales.size) + @waiting.size
}

pub fn Ledger.weight_sold(self) -> Kilos {
  claim result.units == @standing().sum(sale => sale.deal.weight.units)

  Kilos.units(@payouts.sum(it => weight_of(it.sales).units)) + weight_of(@waiting)
}

pub fn Ledger.takings(self) -> Pounds {
  claim result.units == @standing().sum(sale => sale.deal.price.units)

  Pounds.units(@payouts.sum(it => price_of(it.sales).units)) + price_of(@waiting)
}

// What the payouts so far have deducted from one family.
pub fn Ledger.deducted(self, stage: Stage) -> Pounds {
  Pounds.units(@payouts.sum(it => it.division.taken.at(stage).units))
}

// Where that sale is among those that are waiting, if it's one of them.
pub fn Ledger.place_of(self, sale_number: Int) -> Int? {
  claim if result is some(place) { @waiting[place].number == sale_number }

  @waiting.find_where(it => it.number == sale_number)
}

pub fn Ledger.was_entered_by_mediator(self, sale_number: Int) -> Bool {
  @place_of(sale_number) is some(place) and @waiting[place].entered_by_mediator
}

// The mutations and the history's rules both make their edits with these methods, so each one's
// claims say all that it does.
pub fn Ledger.record(edit self, sale: Sale) {
  proved require sale.number == @last_sale_number + 1
  claim @waiting == old @waiting + [sale]
  claim identical(self, Ledger { ..old self, last_sale_number: sale.number, waiting: @waiting })

  @last_sale_number = sale.number
  @waiting = Sales(@waiting + [sale])
}

pub fn Ledger.correct(edit self, place: Int, sale: Sale) {
  proved require sale.number == @waiting[place].number
  claim @waiting.size == (old @waiting).size
  claim every i, was in old @waiting {
    @waiting[i] == if i == place { sale } else { was }
  }

  claim identical(self, Ledger { ..old self, waiting: @waiting })

  @waiting[place] = sale
}

pub fn Ledger.withdraw(edit self, place: Int, reason: Remark) {
  claim @waiting == (old @waiting).without(place)
  claim @withdrawals == old @withdrawals + [Withdrawal { sale: (old @waiting)[place], reason }]
  claim identical(self, Ledger { ..old self, waiting: @waiting, withdrawals: @withdrawals })

  @withdrawals.push(Withdrawal { sale: @waiting[place], reason })
  @waiting = Sales(@waiting[..place] + @waiting[place + 1..])
}

// Pays out all the sales that are waiting.
pub fn Ledger.release(edit self, division: Division) {
  claim identical(@payouts, old @payouts + [Payout { sales: old @waiting, division }])
  claim identical(self, Ledger { ..old self, waiting: [], payouts: @payouts })
  claim @weight_sold() == old @weight_sold()
  claim every stage: Stage {
    @deducted(stage) == old @deducted(stage) + division.taken.at(stage)
  }

  @payouts = Payouts(@payouts + [Payout { sales: @waiting, division }])
  @waiting = []
}

pub fn Ledger.payout(self, number: Int) -> read Payout? {
  if 1 <= number <= @payouts.size { @payouts[number - 1] } else { none }
}

pub fn Ledger.confirm(edit self, payout_number: Int, stage: Stage) {
  claim identical(self, Ledger { ..old self, payouts: @payouts })
  claim every i, was in old @payouts {
    every other: Stage {
      @payouts[i].has_confirmed.at(other)
        == (was.has_confirmed.at(other) or (i + 1 == payout_number and other == stage))
    }
  }

  claim @weight_sold() == old @weight_sold()

  @payouts[payout_number - 1].has_confirmed.set(stage, true)
}

// The pellet makers hold the proceeds, so their own share is theirs as soon as it's released. A
// share of zero leaves nothing to hand over.
pub fn Payout.is_owed(self, stage: Stage) -> Bool {
  stage is not :pelleting and @division.shares.at(stage) > 0 and not @has_confirmed.at(stage)
}
