// What can be done to a lot, and when. access.stet says by whom.
import calls { CallError }
import ../share/checkpoints { Checkpoint, Reading }
import ../share/sale_limits { max_sales, max_takings }
import ../share/stages { Stage }
import ./ledger { Sale }
import ./losses
import ./lot_record { Lot }

pub type Action =
  | weigh(Reading)
  | rule(Checkpoint)
  | settle(Stage)
  | sell
  | correct_sale(number: Int)
  | withdraw_sale
  | pay_out
  | confirm(Stage)
  | write_off
  | reassign(Stage)
  | cancel

pub fn all(waiting: [Sale]) -> List<Action> {
  var listed: List<Action> = [:sell, :withdraw_sale, :pay_out, :write_off, :cancel]
  for sale in waiting { listed.push(:correct_sale(sale.number)) }
  for reading in Reading.all { listed.push(:weigh(reading)) }
  for checkpoint in Checkpoint.all { listed.push(:rule(checkpoint)) }
  for stage in Stage.all {
    listed.extend([:settle(stage), :confirm(stage), :reassign(stage)])
  }

  listed
}

// Returns why the lot isn't in a state for this, or none if it is.
pub fn refusal(lot: Lot, action: Action) -> CallError? {
  // The rules would all hold if no lot were ever paid, so this says exactly when one can be.
  claim if action is :pay_out {
    (result is none)
      == (lot.outcome is :open and lot.ledger.waiting.size > 0 and losses.is_clear(lot))
  }

  match action {
    :confirm(stage) => receipt_refusal(lot, stage)
    _ if lot.outcome is :paid | :written_off(_) =>
      calls.invalid("This lot has been paid out, so it can't change.")
    _ if lot.outcome is :canceled(_) => calls.invalid("This lot has been canceled.")
    :weigh(_) | :rule(_) | :settle(_) if not lot.ledger.payouts.is_empty() => calls.invalid(
      "This lot has had a payout, so its weights and the mediator's decisions are final."
    )
    :weigh(reading) => weighing_refusal(lot, reading)
    :rule(checkpoint) => ruling_refusal(lot, checkpoint)
    :settle(stage) => settling_refusal(lot, stage)
    :sell => sale_refusal(lot)
    :correct_sale(_) | :withdraw_sale => if lot.ledger.waiting.is_empty() {
      no_such_sale()
    } else {
      none
    }
    :pay_out => payout_refusal(lot)
    :write_off => write_off_refusal(lot)
    :reassign(stage) => reassigning_refusal(lot, stage)
    :cancel => canceling_refusal(lot)
  }
}

// Nobody is sent to a mediator who couldn't help them.
pub proof fn the_mediator_can_help(lot: Lot, reading: Reading) {
  claim if refusal(lot, :weigh(reading)) is some(it) and it.message.contains("ask the mediator") {
    refusal(lot, :rule(reading.checkpoint)) is none
  }
}

pub fn check(lot: Lot, action: Action) {
  if refusal(lot, action) is some(reason) { fail reason }
}

// Nothing is worked out from the first weight until the first handover, so it's open until then.
fn is_final(lot: Lot, checkpoint: Checkpoint) -> Bool {
  lot.is_weighed(if checkpoint is :intake { :to_washers } else { checkpoint })
}

fn weighing_refusal(lot: Lot, reading: Reading) -> CallError? {
  if is_final(lot, reading.checkpoint) {
    if ruling_refusal(lot, reading.checkpoint) is none {
      return calls.invalid("That weight is final. If it's wrong, ask the mediator.")
    }

    return calls.invalid(
      "That weight is final. The two families' weights agree, so nobody can change it."
    )
  }

  if reading is :sorting_in or lot.next_checkpoint() == reading.checkpoint { return none }
  calls.invalid("Both families have to weigh the earlier handover first.")
}

fn ruling_refusal(lot: Lot, checkpoint: Checkpoint) -> CallError? {
  if not is_final(lot, checkpoint) {
    return calls.invalid("The families have to finish weighing first.")
  }

  // Only one family gives the first weight or the last, so the mediator is the check on those.
  if checkpoint is :intake | :pellets { return none }
  if losses.is_disputed(lot, checkpoint) or lot.rulings.at(checkpoint) is not none { return none }
  calls.invalid(
    "The two families' weights agree, so the mediator can't change the one that counts."
  )
}

fn settling_refusal(lot: Lot, stage: Stage) -> CallError? {
  if losses.is_questioned(lot, stage) or losses.settlement(lot, stage) is not none { return none }
  calls.invalid("That stage has no unusual loss to settle.")
}

fn sale_refusal(lot: Lot) -> CallError? {
  if not lot.is_weighed(:pellets) {
    return calls.invalid("The pellets have to be weighed first.")
  }

  if losses.pellets_left(lot) <= 0 { return calls.invalid("All the pellets have been sold.") }
  if lot.ledger.sale_count() >= max_sales {
    return calls.invalid("A lot can't have more than 100 sales.")
  }

  if lot.ledger.takings() < max_takings { return none }
  too_dear()
}

// The forms for a sale and for a ruling both have this field.
pub fn too_heavy() -> CallError {
  calls.invalid("The lot's sales would weigh more than its pellets.", field: "weight")
}

// There's no `field` to blame once the lot has no room for any price.
pub fn too_dear(field: Str? = none) -> CallError {
  calls.invalid("A lot's sales can't come to more than EGP 100,000,000.", field: field)
}

pub fn no_such_sale() -> CallError {
  calls.invalid("Only a sale that's awaiting its payout can be changed.")
}

fn payout_refusal(lot: Lot) -> CallError? {
  if lot.ledger.waiting.is_empty() {
    if lot.ledger.payouts.is_empty() { return calls.invalid("The pellets haven't been sold yet.") }
    return calls.invalid("Every sale has already been paid out.")
  }

  if losses.is_clear(lot) { return none }
  calls.invalid("The mediator has to settle this lot first.")
}

fn receipt_refusal(lot: Lot, stage: Stage) -> CallError? {
  if lot.ledger.payouts.is_empty() { return calls.invalid("This lot hasn't been paid out.") }
  if lot.ledger.payouts.any(it => it.is_owed(stage)) { return none }
  nothing_owed()
}

pub fn nothing_owed() -> CallError { calls.invalid("Your family already has its share.") }

fn write_off_refusal(lot: Lot) -> CallError? {
  if lot.ledger.waiting.is_empty() and not lot.ledger.payouts.is_empty() { return none }
  calls.invalid("The rest can only be written off after a payout, with no sale waiting.")
}

fn reassigning_refusal(lot: Lot, stage: Stage) -> CallError? {
  has_begun = Reading.all.any(it => it.stage == stage and lot.weights.at(it) is not none)
  if has_begun { calls.invalid("That family has already weighed this lot.") } else { none }
}

fn canceling_refusal(lot: Lot) -> CallError? {
  if lot.ledger.waiting.is_empty() and lot.ledger.payouts.is_empty() { return none }
  calls.invalid("This lot has sold, so it can't be canceled. Its shares have to be paid out.")
}
