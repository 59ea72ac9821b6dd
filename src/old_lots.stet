// Lots as they were saved while each had just one sale, with no weight.
import server/store
import ../share/agreement { Terms }
import ../share/amounts { Amount }
import ../share/stages { PerStage }
import ./ledger { Deal, Division, Ledger, Payout, Sale, Withdrawal }
import ./losses
import ./lot_record { Label, Lot, Plastic, Remark, Rulings, Settlement, Weights, WholeSale }
import ./lot_rules
import ./shares

pub type OutcomeV1 = open | paid(shares: PerStage<Amount>) | canceled(reason: Remark)

pub data LotV1 {
  plastic: Plastic,
  description: Label,
  opened_at: Moment,
  terms: Terms,
  families: PerStage<Text>,
  weights: Weights,
  rulings: Rulings = Rulings {},
  settlements: PerStage<Settlement?> = PerStage { sorting: none, washing: none, pelleting: none },
  sale: WholeSale? = none,
  outcome: OutcomeV1 = :open,
  has_received: PerStage<Bool> = PerStage { sorting: false, washing: false, pelleting: false },
}
  // No release took a sale before the pellets were weighed.
  where sale is none or weights.pelleting_out is not none

pub LotV1 is store.Row

// The sale becomes one of all the lot's pellets, and keeps the shares that were paid for it.
pub fn upgraded(was: LotV1) -> Lot {
  claim never panics

  // The rules only see changes, so these start an old lot off within them.
  claim losses.pellets_left(result) >= 0 and lot_rules.deducts_no_more_than_was_set(result)
  claim (result.outcome is :open) == (was.outcome is :open)
  claim result.outcome is :open or result.ledger.waiting.is_empty()

  claim if was.sale is some(sale) and was.outcome is not :canceled(_) {
    result.ledger.takings() == sale.price and losses.pellets_left(result) == 0
  }

  claim if was.sale is not none and was.outcome is :paid(paid) {
    result.ledger.payouts.map(it => it.division.shares) == [paid]
  }

  LotV1 { plastic, description, opened_at, terms, families, weights, rulings, settlements, .. } =
    was
  var lot = Lot { plastic, description, opened_at, terms, families, weights, rulings, settlements }
  lot.outcome = match was.outcome {
    :open => :open
    :paid(_) => :paid
    :canceled(reason) => :canceled(reason)
  }

  WholeSale { price, buyer } = was.sale else return lot
  weighed = weights.pelleting_out else panic("only weighed pellets were sold")
  sale = Sale {
    number: 1,
    deal: Deal { buyer, weight: rulings.pellets?.weight else weighed, price },
  }

  lot.ledger = match was.outcome {
    :open => Ledger { last_sale_number: 1, waiting: [sale] }
    :paid(paid) => {
      agreed = shares.agreed(price, terms)
      division = Division { agreed, taken: shares.taken(lot, agreed), shares: paid }
      payout = Payout { sales: [sale], division, has_confirmed: was.has_received }
      Ledger { last_sale_number: 1, payouts: [payout] }
    }
    :canceled(reason) => Ledger { last_sale_number: 1, withdrawals: [Withdrawal { sale, reason }] }
  }

  lot
}
