// Dividing a payout among the three families. The sums are done in piastres, and a percentage's
// units are thousandths.
import ../share/agreement { Terms }
import ../share/amounts { Amount, Pounds, Price }
import ../share/stages { PerStage, Stage }
import ./ledger { Division }
import ./losses
import ./lot_record { Lot, Settlement }

fn piastres(count: Int) -> Amount { Amount(Pounds.units(count)) }

// Each stage's part of the price, before any deduction.
pub fn agreed(price: Price, terms: Terms) -> PerStage<Amount> {
  claim never panics
  claim result.sorting + result.washing + result.pelleting == price

  // Rounding costs nobody as much as a piastre.
  claim every stage: Stage {
    -1000 < result.at(stage).units * 1000 - price.units * terms.stages.at(stage).share.units < 1000
  }

  // An odd piastre goes up the chain.
  claim result.sorting.units * 1000 >= price.units * terms.stages.sorting.share.units
  claim result.pelleting.units * 1000 <= price.units * terms.stages.pelleting.share.units

  PerStage { washing, pelleting, .. } = terms.stages
  last = price.units * pelleting.share.units / 1000
  last_two = price.units * (washing.share.units + pelleting.share.units) / 1000
  PerStage {
    sorting: piastres(price.units - last_two),
    washing: piastres(last_two - last),
    pelleting: piastres(last),
  }
}

// What a payout really takes from each family: what remains of its deduction, up to its agreed
// part.
pub fn taken(lot: Lot, shares: PerStage<Amount>) -> PerStage<Amount> {
  claim every stage: Stage { result.at(stage) <= shares.at(stage) }
  claim every stage: Stage {
    result.at(stage).units == deducted(lot, stage, lot.settlements.at(stage), shares.at(stage))
  }

  PerStage {
    sorting: min(still_to_deduct(lot, :sorting), shares.sorting),
    washing: min(still_to_deduct(lot, :washing), shares.washing),
    pelleting: min(still_to_deduct(lot, :pelleting), shares.pelleting),
  }
}

// Each deduction goes to the other two families in halves.
fn after_deductions(shares: PerStage<Amount>, deductions: PerStage<Amount>) -> PerStage<Amount> {
  require shares.sorting + shares.washing + shares.pelleting <= 100_000_000
  require Stage.all.all(stage => deductions.at(stage) <= shares.at(stage))
  claim never panics
  claim result.sorting + result.washing + result.pelleting
    == shares.sorting + shares.washing + shares.pelleting

  // No family loses more than was deducted from it, so one with no deduction loses nothing.
  claim every stage: Stage { result.at(stage) >= shares.at(stage) - deductions.at(stage) }

  (sorting, washing, pelleting) =
    (deductions.sorting.units, deductions.washing.units, deductions.pelleting.units)
  PerStage {
    sorting: piastres(shares.sorting.units - sorting + (washing + 1) / 2 + (pelleting + 1) / 2),
    washing: piastres(shares.washing.units - washing + (sorting + 1) / 2 + pelleting / 2),
    pelleting: piastres(shares.pelleting.units - pelleting + sorting / 2 + washing / 2),
  }
}

// How the sales that are waiting would be divided as the lot stands, or none if there aren't any.
pub fn due(lot: Lot) -> Division? {
  spec price = lot.ledger.waiting.sum(sale => sale.deal.price.units)

  claim (result is none) == lot.ledger.waiting.is_empty()
  claim if result?.shares is some(shares) {
    shares.sorting.units + shares.washing.units + shares.pelleting.units == price
  }

  claim if result is some(division) {
    division.agreed == agreed(Price(Pounds.units(price)), lot.terms)
      and is_divided_by_rule(lot, division.agreed, division.shares)
  }

  // A family that has had nothing settled gets at least its agreed part.
  claim every stage: Stage {
    if result is some(division) and lot.settlements.at(stage) is none {
      division.shares.at(stage) >= division.agreed.at(stage)
    }
  }

  if lot.ledger.waiting.is_empty() { return none }
  parts = agreed(Price(ledger.price_of(lot.ledger.waiting)), lot.terms)
  deductions = taken(lot, parts)
  Division { agreed: parts, taken: deductions, shares: after_deductions(parts, deductions) }
}

// One family's shares of all the lot's sales, whether or not they've been paid out.
pub fn total(lot: Lot, stage: Stage) -> Pounds {
  paid = Pounds.units(lot.ledger.payouts.sum(payout => payout.division.shares.at(stage).units))
  paid + (due(lot)?.shares.at(stage) else 0)
}

// A deduction is taken once over the whole lot, so this is what its payouts have left of it.
pub fn still_to_deduct(lot: Lot, stage: Stage) -> Amount {
  settlement = losses.settlement(lot, stage) else return 0
  Amount(settlement.deduction - lot.ledger.deducted(stage))
}

// NOTES.md's rule, stated apart from the code. A family gets its agreed part, less what's deducted
// from it, plus half of what's deducted from each of the others. The earlier gets the larger half.
spec fn is_divided_by_rule(lot: Lot, parts: PerStage<Amount>, shares: PerStage<Amount>) -> Bool {
  opaque
  first = deducted(lot, :sorting, lot.settlements.sorting, parts.sorting)
  second = deducted(lot, :washing, lot.settlements.washing, parts.washing)
  third = deducted(lot, :pelleting, lot.settlements.pelleting, parts.pelleting)
  shares.sorting.units == parts.sorting.units - first + larger_half(second) + larger_half(third)
    and shares.washing.units == parts.washing.units - second + larger_half(first) + third / 2
    and shares.pelleting.units == parts.pelleting.units - third + first / 2 + second / 2
}

spec fn deducted(lot: Lot, stage: Stage, settlement: Settlement?, part: Amount) -> Int {
  settled = settlement else return 0
  if losses.at(lot, stage) != settled.loss { return 0 }
  earlier = lot.ledger.payouts.sum(payout => payout.division.taken.at(stage).units)
  min(settled.deduction.units - earlier, part.units)
}

spec fn larger_half(count: Int) -> Int { count - count / 2 }
