// How a saved lot may change. `State.rules` asks these of every change. They don't use access.stet
// or actions.stet, so that a mistake there can't loosen them too.
import ../share/checkpoints { Checkpoint, Reading }
import ../share/stages { Stage }
import ../share/verdicts
import ./ledger { Ledger, Payout, Sale }
import ./losses
import ./lot_record { Lot, Weights }
import ./shares
import ./state { Actor }

pub data Change { was: Lot, now: Lot }

// A new lot is judged as a change from one on which nothing had been recorded. That takes its terms
// and its families as given, so state.stet tests those against the rest of the book.
pub fn opening(lot: Lot) -> Change {
  Lot { plastic, description, opened_at, terms, families, .. } = lot
  blank = Lot { plastic, description, opened_at, terms, families, weights: Weights {} }
  Change { was: blank, now: lot }
}

// Returns the name of the first rule that's broken, if any. The methods below are in this order.
pub fn Change.broken_rule(self, actor: Actor) -> Literal? {
  is_mediator = actor is :mediator

  // Its terms, its families and their weights
  if not @keeps_terms() { return "a lot keeps its terms" }
  if not @keeps_workers() { return "a family that has weighed a lot stays on it" }
  if not @is_own_weight(actor) { return "only its own family records a weight" }
  if not @keeps_final_weights() { return "a weight is final once both are in" }
  if not @weighs_in_order() { return "a lot is weighed in order" }

  // The mediator's decisions
  if not (is_mediator or @decides_nothing()) { return "only a mediator decides" }
  if not @rules_only_on_disputes() {
    return "a handover's first ruling is for weights that disagree"
  }

  if not @settles_only_unusual() { return "only an unusual loss is settled" }
  if not @keeps_grounds() {
    return "the first payout makes the weights and decisions final"
  }

  // Sales
  if not (is_mediator or @is_own_sale(actor)) {
    return "only the seller or a mediator records a sale"
  }

  if not @sells_only_its_pellets() { return "a lot's sales weigh no more than its pellets" }
  if not (is_mediator or @keeps_mediators_sales()) { return "no family changes a mediator's sale" }
  if not @marks_sales(is_mediator) { return "a sale says whether a mediator entered it" }

  // Payouts and their receipts
  if not @keeps_payouts() { return "a payout never changes" }
  if not @pays_only_if_clear() { return "nothing unsettled is paid out" }
  if not @pays_each_sale_once() { return "a payout takes just the sales that were waiting" }
  if not @pays_whole_price() { return "the shares add up to the price" }
  if not @shorts_nobody() { return "only a settlement lowers a family's share" }
  if not @deducts_once() { return "no more is deducted than the mediator set" }
  if not @pays_what_is_due() { return "each family is paid what it's due" }
  if not @is_own_receipt(actor) { return "only its own family confirms a share" }

  // Closing the lot
  if not @stays_closed() { return "a closed lot never changes" }
  if not @keeps_what_is_owed() {
    return "a sale waits on an open lot until it's paid out or withdrawn"
  }

  if not @closes_when_nothing_is_left() { return "a payout closes a lot if it leaves no pellets" }
  if not @writes_off_all_the_rest() { return "a write-off is of all the pellets that are left" }

  none
}

// Its terms, its families and their weights

fn Change.keeps_terms(self) -> Bool { @was.terms == @now.terms }

// Otherwise its weights would pass for another family's, who would get its share.
fn Change.keeps_workers(self) -> Bool {
  Reading.all.all(reading => {
    @was.weights.at(reading) is none
      or @was.families.at(reading.stage) == @now.families.at(reading.stage)
  })
}

fn Change.is_own_weight(self, actor: Actor) -> Bool {
  Reading.all.all(reading => {
    @was.weights.at(reading) == @now.weights.at(reading)
      or actor == :family(@was.families.at(reading.stage))
  })
}

// Otherwise two families could make an unusual loss go away without the mediator.
fn Change.keeps_final_weights(self) -> Bool {
  Reading.all.all(reading => {
    is_final =
      @was.is_weighed(if reading is :sorting_in { :to_washers } else { reading.checkpoint })
    @was.weights.at(reading) == @now.weights.at(reading) or not is_final
  })
}

fn Change.weighs_in_order(self) -> Bool {
  if @was.weights == @now.weights { return true }
  Reading.all.all(reading => {
    @was.weights.at(reading) == @now.weights.at(reading)
      or reading is :sorting_in
      or @was.next_checkpoint() == reading.checkpoint
  })
}

// The mediator's decisions

fn Change.decides_nothing(self) -> Bool {
  @was.rulings == @now.rulings
    and @was.settlements == @now.settlements
    and @was.families == @now.families
    and @was.outcome == @now.outcome
    and @was.ledger.payouts.size == @now.ledger.payouts.size
    and @was.ledger.withdrawals == @now.ledger.withdrawals
}

// Otherwise the mediator alone could turn a normal loss into one to deduct for.
fn Change.rules_only_on_disputes(self) -> Bool {
  [Checkpoint.to_washers, :to_pellet_makers].all(handover => {
    @was.rulings.at(handover) is not none
      or @now.rulings.at(handover) is none
      or losses.is_disputed(@was, handover)
  })
}

// Otherwise a deduction could take the share of a family whose loss was normal. A loss that has
// been settled once may be settled again.
fn Change.settles_only_unusual(self) -> Bool {
  Stage.all.all(stage => {
    loss = @now.settlements.at(stage)?.loss else return true
    @was.settlements.at(stage)?.loss == loss
      or (losses.at(@was, stage) == loss
        and verdicts.verdict(loss, @was.terms.stages.at(stage)) is not :normal)
  })
}

// What the earlier payouts went by has to hold for the later ones.
fn Change.keeps_grounds(self) -> Bool {
  @now.ledger.payouts.is_empty()
    or (@was.weights == @now.weights
      and @was.rulings == @now.rulings
      and @was.settlements == @now.settlements)
}

// Sales

fn Change.is_own_sale(self, actor: Actor) -> Bool {
  @was.ledger.waiting == @now.ledger.waiting or actor == :family(@was.families.pelleting)
}

// A proof starts from any lot at all, so this says that no change is the first to break the rule.
fn Change.sells_only_its_pellets(self) -> Bool {
  losses.pellets_left(@now) >= 0 or losses.pellets_left(@was) < 0
}

// The mediator is the check on a sale, so the pellet makers can't have the last word.
fn Change.keeps_mediators_sales(self) -> Bool {
  @was.ledger.waiting.all(sale => not sale.entered_by_mediator or @now.ledger.waiting.has(sale))
}

fn Change.marks_sales(self, is_mediator: Bool) -> Bool {
  @now.ledger.waiting.all(
    sale => sale.entered_by_mediator == is_mediator or @was.ledger.waiting.has(sale)
  )
}

// Payouts and their receipts

// The payout that this change releases, if any.
pub fn Change.released(self) -> read Payout? { @now.ledger.payouts.get(@was.ledger.payouts.size) }

fn Change.keeps_payouts(self) -> Bool {
  (earlier, later) = (@was.ledger.payouts, @now.ledger.payouts)
  if later.size < earlier.size { return false }
  for i, payout in earlier {
    if later[i].sales != payout.sales or later[i].division != payout.division { return false }
  }

  true
}

fn Change.pays_only_if_clear(self) -> Bool { @released() is none or losses.is_clear(@now) }

fn Change.pays_each_sale_once(self) -> Bool {
  payout = @released() else return true
  @now.ledger.payouts.size == @was.ledger.payouts.size + 1
    and not payout.sales.is_empty()
    and payout.sales == @was.ledger.waiting
    and @now.ledger.waiting.is_empty()
}

pub fn Change.pays_whole_price(self) -> Bool {
  payout = @released() else return true
  amounts = payout.division.shares
  amounts.sorting + amounts.washing + amounts.pelleting == ledger.price_of(payout.sales)
}

// Whatever `shares.due` says, no family is short by a piastre more than the payout says it took,
// and nothing is taken from one that has had no loss settled.
pub fn Change.shorts_nobody(self) -> Bool {
  Payout { sales, division, .. } = @released() else return true
  Stage.all.all(stage => {
    thousandths = ledger.price_of(sales).units * @now.terms.stages.at(stage).share.units
    (division.shares.at(stage).units + division.taken.at(stage).units + 1) * 1000 > thousandths
      and (@now.settlements.at(stage) is not none or division.taken.at(stage) == 0)
  })
}

// This adds up all the lot's payouts. `keeps_grounds` stops a deduction from being lowered later.
pub fn Change.deducts_once(self) -> Bool {
  payout = @released() else return true
  Stage.all.all(stage => {
    payout.division.taken.at(stage) == 0
      or @now.ledger.deducted(stage) <= (@now.settlements.at(stage)?.deduction else 0)
  })
}

// The claims on `shares.due` say what each family is due.
pub fn Change.pays_what_is_due(self) -> Bool {
  payout = @released() else return true
  shares.due(@was) == payout.division
}

fn Change.is_own_receipt(self, actor: Actor) -> Bool {
  for i, payout in @now.ledger.payouts {
    is_own = Stage.all.all(stage => {
      had_confirmed = @was.ledger.payouts.get(i)?.has_confirmed.at(stage) == true
      had_confirmed == payout.has_confirmed.at(stage) or actor == :family(@was.families.at(stage))
    })

    if not is_own { return false }
  }

  true
}

// Closing the lot

// Its shares may still be confirmed. `keeps_payouts` covers the rest of each payout.
fn Change.stays_closed(self) -> Bool {
  if @was.outcome is :open { return true }
  confirmed = Ledger { ..@was.ledger, payouts: @now.ledger.payouts }
  @released() is none and @now == Lot { ..@was, ledger: confirmed }
}

// Otherwise the pellet makers would hold money that the book says nobody is owed.
fn Change.keeps_what_is_owed(self) -> Bool {
  (earlier, later) = (@was.ledger, @now.ledger)
  withdrawn = later.withdrawals.size - earlier.withdrawals.size
  if later.waiting.size + withdrawn < earlier.waiting.size and @released() is none { return false }
  @now.outcome == @was.outcome
    or (later.waiting.is_empty() and later.payouts.is_empty() == (@now.outcome is :canceled(_)))
}

fn Change.closes_when_nothing_is_left(self) -> Bool {
  is_last_payout = @released() is not none and losses.pellets_left(@now) == 0
  @was.outcome is not :open or (@now.outcome is :paid) == is_last_payout
}

fn Change.writes_off_all_the_rest(self) -> Bool {
  :written_off(rest) = @now.outcome else return true
  @was.outcome == @now.outcome or rest.weight == losses.pellets_left(@now)
}

// What follows from the rules

// The rules and the mutations share `at` and the table of readings. This names the saved fields
// instead, so that a slip in those can't hand one family's weight to another.
pub proof fn each_family_keeps_its_weights(change: Change, actor: Actor) {
  require change.broken_rule(actor) is none

  spec was = change.was.weights
  spec now = change.now.weights

  claim if actor != :family(change.was.families.sorting) {
    was.sorting_in == now.sorting_in and was.sorting_out == now.sorting_out
  }

  claim if actor != :family(change.was.families.washing) {
    was.washing_in == now.washing_in and was.washing_out == now.washing_out
  }

  claim if actor != :family(change.was.families.pelleting) {
    was.pelleting_in == now.pelleting_in and was.pelleting_out == now.pelleting_out
  }
}

// Once a handover has a weight that counts without a ruling, no change of any kind can move it.
pub proof fn an_agreed_weight_keeps_counting(change: Change, actor: Actor, handover: Checkpoint) {
  require change.broken_rule(actor) is none, handover is :to_washers | :to_pellet_makers

  claim if change.was.rulings.at(handover) is none
      and losses.counted(change.was, handover) is some(agreed) {
    change.now.rulings.at(handover) is none and losses.counted(change.now, handover) == agreed
  }
}

// What a mediator has put in a sale is still there after any later change by anyone else.
pub proof fn a_mediators_sale_stands(entry: Change, sale: Sale, later: Change, actor: Actor) {
  require entry.broken_rule(:mediator) is none
  require entry.now.ledger.waiting.has(sale) and not entry.was.ledger.waiting.has(sale)
  require later.broken_rule(actor) is none, actor is not :mediator

  claim if later.was.ledger.waiting.has(sale) { later.now.ledger.waiting.has(sale) }
}

// Over all of a lot's payouts, no more is taken from my family than the
// deduction that the mediator set.
pub spec fn deducts_no_more_than_was_set(lot: Lot) -> Bool {
  every stage: Stage {
    lot.ledger.payouts.sum(payout => payout.division.taken.at(stage).units)
      <= (lot.settlements.at(stage)?.deduction.units else 0)
  }
}

// No change of any kind is the first to take too much, whether by a payout or by a new settlement.
pub proof fn no_change_takes_too_much(change: Change, actor: Actor) {
  require change.broken_rule(actor) is none, deducts_no_more_than_was_set(change.was)

  claim deducts_no_more_than_was_set(change.now)
}
