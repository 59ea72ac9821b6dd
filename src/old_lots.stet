// Lots as they were saved while each had just one sale, with no weight.
import server/store
import ../share/agreement { Terms }
import ../share/amounts { Amount }
import ../share/stages { PerStage }
import ./ledger { Deal, Division, Ledger, Payout, Sale, Withdrawal }
import ./lot_record { Label, Lot, Plastic, Remark, Rulings, Settlement, Weights, WholeSale }
import ./shares

pub type OutcomeV1 = open | paid(shares: PerStage<Amount>) | canceled(reason: Remark)

pub data LotV1 {
  plastic: Plastic,
  description: Label,
  opened_at: Moment,
  terms: Terms,
  families: PerStage<Text>,
  weights: Weights,
  rulings: Rulings = Rulings {},
  settlements: PerStage<Settlement?> = PerStage { sorting: none, washing: none, pelleting: none },
  sale: WholeSale? = none,
  outcome: OutcomeV1 = :open,
  has_received: PerStage<Bool> = PerStage { sorting: false, washing: false, pelleting: false },
}
  // No release took a sale before the pellets were weighed.
  where sale is none or weights.pelleting_out is not none

pub LotV1 is store.Row

// The sale becomes one of all the lot's pellets, and keeps the shares that were paid for it.
pub fn upgraded(was: LotV1) -> Lot {
  claim never panics

  LotV1 { plastic, description, opened_at, terms, families, weights, rulings, settlements, .. } =
    was
  var lot = Lot { plastic, description, opened_at, terms, families, weights, rulings, settlements }
  lot.outcome = match was.outcome {
    :open => :open
    :paid(_) => :paid
    :canceled(reason) => :canceled(reason)
  }

  WholeSale { price, buyer } = was.sale else return lot
  weighed = weights.pelleting_out else panic("only weighed pellets were sold")
  sale = Sale {
    number: 1,
    deal: Deal { buyer, weight: rulings.pellets?.weight else weighed, price },
  }

  lot.ledger = match was.outcome {
    :open => Ledger { last_sale_number: 1, waiting: [sale] }
    :paid(paid) => {
      agreed = shares.agreed(price, terms)
      division = Division { agreed, taken: shares.taken(lot, agreed), shares: paid }
      payout = Payout { sales: [sale], division, has_confirmed: was.has_received }
      Ledger { last_sale_number: 1, payouts: [payout] }
    }
    :canceled(reason) => Ledger { last_sale_number: 1, withdrawals: [Withdrawal { sale, reason }] }
  }

  lot
}
