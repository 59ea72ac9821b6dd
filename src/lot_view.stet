// A lot as one person may see it. Every screen draws from this, so none works out a rule itself.
import fields
import json { Json }
import ../share/agreement { StageTerms }
import ../share/amounts { Amount, Kilos, Percent, Portion, Pounds, Price, Weight }
import ../share/checkpoints { Checkpoint, Reading }
import ../share/stages { PerStage, Stage }
import ../share/verdicts { Loss, Verdict }
import ./access
import ./actions { Action }
import ./families
import ./ledger { Division, Ledger, Sale, Snapshot }
import ./losses
import ./lot_record { Lot, Plastic, Remark, Ruling, Settlement, WriteOff }
import ./shares
import ./state { Actor, State }

pub type Status =
  | held
  | with_sorters
  | with_washers
  | with_pellet_makers
  | for_sale
  | sold
  | partly_sold
  | paid
  | canceled

// `left_to_relative` is a weight that's due from this person's family, and that they can't record.
pub data LotView {
  key number: Int,
  plastic: Plastic,
  description: Text,
  opened_at: Moment,
  status: Status,
  tolerance: Portion,
  checkpoints: List<CheckpointView>,
  stages: List<StageView>,
  sales: List<SaleView>,
  snapshot: Snapshot,
  sold: Kilos,
  left: Kilos,
  write_off: WriteOff?,
  due: Due?,
  payouts: List<PayoutView>,
  allowed: List<Action>,
  left_to_relative: Reading?,
}

pub data CheckpointView {
  key checkpoint: Checkpoint,
  readings: List<ReadingView>,
  counted: Weight?,
  is_disputed: Bool,
  ruling: Ruling?,
}

// A weight that `is_sealed` has been recorded, but isn't shown to this person yet.
pub data ReadingView { key reading: Reading, family: Text, weight: Weight?, is_sealed: Bool }

// `deducted` is what the payouts so far have taken from this family, and `to_deduct` is the rest of
// its deduction.
pub data StageView {
  key stage: Stage,
  family_id: Text,
  family: Text,
  is_mine: Bool,
  terms: StageTerms,
  loss: LossView?,
  deducted: Pounds,
  to_deduct: Amount,
}

pub data LossView {
  weights: Loss,
  percent: Percent,
  verdict: Verdict,
  is_questioned: Bool,
  settlement: Settlement?,
}

pub type Fate = waiting | paid(payout_number: Int) | withdrawn(reason: Remark)

pub data SaleView {
  key number: Int,
  buyer: Text,
  weight: Weight,
  price: Price,
  price_per_kilo: Pounds,
  entered_by_mediator: Bool,
  fate: Fate,
}

pub SaleView is fields.Fields
pub SaleView is Json { entered_by_mediator as "is_mediators" }  // As for `Sale`.

// The next payout, as it stands. It closes the lot if no pellets are `left`.
pub data Due { sales: Snapshot, price: Pounds, left: Kilos, division: Division }

pub data PayoutView {
  key number: Int,
  sale_numbers: List<Int>,
  price: Pounds,
  division: Division,
  is_owed: PerStage<Bool>,
}

pub fn of(db: State, actor: Actor, own_readings: [Reading], number: Int, lot: Lot) -> LotView {
  LotView {
    number,
    plastic: lot.plastic,
    description: lot.description,
    opened_at: lot.opened_at,
    status: status(lot),
    tolerance: lot.terms.tolerance,
    checkpoints: Checkpoint.all.map(checkpoint => of_checkpoint(db, actor, lot, checkpoint)),
    stages: Stage.all.map(stage => of_stage(db, actor, lot, stage)),
    sales: of_sales(lot.ledger),
    snapshot: lot.ledger.snapshot(),
    sold: lot.ledger.weight_sold(),
    left: if lot.outcome is :written_off(_) { 0 } else { losses.pellets_left(lot) },
    write_off: if lot.outcome is :written_off(rest) { rest } else { none },
    due: due(lot),
    payouts: of_payouts(lot.ledger),
    allowed: actions.all(lot.ledger.waiting)
      .filter(action => access.refusal(actor, own_readings, lot, action) is none),
    left_to_relative: Reading.all.first_where(
      it => access.needs_relative(actor, own_readings, lot, it)
    ),
  }
}

pub fn status(lot: Lot) -> Status {
  if lot.outcome is :paid | :written_off(_) { return :paid }
  if lot.outcome is :canceled(_) { return :canceled }
  if losses.is_held(lot) { return :held }
  match lot.next_checkpoint() {
    some(:intake) | some(:to_washers) => :with_sorters
    some(:to_pellet_makers) => :with_washers
    some(:pellets) => :with_pellet_makers
    none if not lot.ledger.waiting.is_empty() => :sold
    none => if lot.ledger.payouts.is_empty() { :for_sale } else { :partly_sold }
  }
}

pub fn of_checkpoint(db: State, actor: Actor, lot: Lot, checkpoint: Checkpoint) -> CheckpointView {
  readings = Reading.all.filter(reading => reading.checkpoint == checkpoint)
  CheckpointView {
    checkpoint,
    readings: readings.map(reading => of_reading(db, actor, lot, reading)),
    counted: losses.counted(lot, checkpoint),
    is_disputed: losses.is_disputed(lot, checkpoint),
    ruling: lot.rulings.at(checkpoint),
  }
}

pub fn of_reading(db: State, actor: Actor, lot: Lot, reading: Reading) -> ReadingView {
  weight = lot.weights.at(reading)
  is_sealed = weight is not none and not access.may_see_weight(actor, lot, reading)
  ReadingView {
    reading,
    family: families.name_of(db, lot.families.at(reading.stage)),
    weight: if is_sealed { none } else { weight },
    is_sealed,
  }
}

pub fn of_stage(db: State, actor: Actor, lot: Lot, stage: Stage) -> StageView {
  StageView {
    stage,
    family_id: lot.families.at(stage),
    family: families.name_of(db, lot.families.at(stage)),
    is_mine: access.works_on(actor, lot, stage),
    terms: lot.terms.stages.at(stage),
    loss: of_loss(lot, stage),
    deducted: lot.ledger.deducted(stage),
    to_deduct: if lot.outcome is :open { shares.still_to_deduct(lot, stage) } else { 0 },
  }
}

pub fn of_loss(lot: Lot, stage: Stage) -> LossView? {
  (loss, terms) = (try losses.at(lot, stage), lot.terms.stages.at(stage))
  LossView {
    weights: loss,
    percent: verdicts.percent(loss, terms),
    verdict: verdicts.verdict(loss, terms),
    is_questioned: losses.is_questioned(lot, stage),
    settlement: losses.settlement(lot, stage),
  }
}

// In the order that they were recorded.
pub fn of_sales(lot_ledger: Ledger) -> List<SaleView> {
  var shown = lot_ledger.waiting.map(sale => of_sale(sale, :waiting))
  for i, payout in lot_ledger.payouts {
    shown += payout.sales.map(sale => of_sale(sale, :paid(i + 1)))
  }

  shown += lot_ledger.withdrawals.map(it => of_sale(it.sale, :withdrawn(it.reason)))
  shown.sorted_by(sale => sale.number)
}

fn of_sale(sale: Sale, fate: Fate) -> SaleView {
  Sale { number, deal, entered_by_mediator } = sale
  SaleView {
    number,
    buyer: deal.buyer,
    weight: deal.weight,
    price: deal.price,
    price_per_kilo: deal.price_per_kilo(),
    entered_by_mediator,
    fate,
  }
}

pub fn due(lot: Lot) -> Due? {
  claim result?.division == shares.due(lot)

  division = try shares.due(lot)
  Due {
    sales: lot.ledger.snapshot(),
    price: ledger.price_of(lot.ledger.waiting),
    left: losses.pellets_left(lot),
    division,
  }
}

pub fn of_payouts(lot_ledger: Ledger) -> List<PayoutView> {
  // The shares that are shown are those that were paid.
  claim result.size == lot_ledger.payouts.size
  claim every i in 0..result.size {
    result[i].number == i + 1 and result[i].division == lot_ledger.payouts[i].division
  }

  var shown = List<PayoutView>()
  for i, payout in lot_ledger.payouts {
    shown.push(PayoutView {
      number: i + 1,
      sale_numbers: payout.sales.map(sale => sale.number),
      price: ledger.price_of(payout.sales),
      division: payout.division,
      is_owed: PerStage {
        sorting: payout.is_owed(:sorting),
        washing: payout.is_owed(:washing),
        pelleting: payout.is_owed(:pelleting),
      },
    })
  }

  shown
}
