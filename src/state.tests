// These tests break each rule in `State.rules` on purpose. The mutations never do, so nothing else
// would notice if a rule were weakened or removed.
import ../share/amounts { Amount, Weight }
import ../share/checkpoints { Checkpoint, Reading }
import ../share/stages { PerStage }
import ../share/verdicts { Loss }
import ./account
import ./book
import ./ledger { Division, Sale }
import ./lot_record { Event, Outcome, Ruling, Settlement, WholeSale, WriteOff }
import ./samples {
  Turn, handover_turns, lossy_washing_weights, lot_with, normal_weights, plainly, sale_of, three,
}

const first_edition = Edition {
  terms: agreement.suggested,
  user_id: "mediator",
  at: Moment.epoch(),
}

// Each stage has a family with one member, and the stage's name is the id of both.
fn sample_state() -> State {
  var sample = State {}
  sample.editions.insert(1, first_edition)
  for trade in Stage.all {
    sample.families.insert(trade.name, Family { name: trade.name, trade })
    sample.memberships.insert(trade.name, trade.name)
  }

  sample.families.insert("cousins", Family { name: "cousins", trade: :pelleting })
  sample
}

// Returns the name of the rule that this edit breaks, if any. The user "mediator" is one.
fn broken_rule(user_id: Str, before: State = sample_state(), make_edit: fn(edit State)) -> Text? {
  role = if user_id == "mediator" { Role.mediator } else { Role.member }
  var after = copy before, tx = saved_state.fake_tx(user_id, Moment.epoch(), role.rank())
  make_edit(edit after)
  saved_state.run_rules(before, after, edit tx)
  tx.broken_rule.map(rule => "{rule.text()}")
}

fn force_save(edit db: State, user_id: Str, lot: Lot, event: Event = :weighed(:sorting_in, 1000)) {
  book.save(edit db, saved_state.fake_tx(user_id, Moment.epoch()), 1, lot, event)
}

fn state_with(lot: Lot) -> State {
  var sample = sample_state()
  force_save(edit sample, "sorting", lot)
  sample
}

// The same as `broken_rule`, for an edit of a saved lot. `told` replaces its true line of history.
fn broken_by(user_id: Str, lot: Lot, told: Event? = none, make_edit: fn(edit Lot)) -> Text? {
  var changed = copy lot
  make_edit(edit changed)
  event = told else true_event(lot, changed)
  broken_rule(user_id, state_with(lot), db => force_save(edit db, user_id, changed, event))
}

fn true_event(was: Lot, now: Lot) -> Event {
  for reading in Reading.all {
    weight = now.weights.at(reading) else continue
    if was.weights.at(reading) != weight { return :weighed(reading, weight) }
  }

  for checkpoint in Checkpoint.all {
    ruling = now.rulings.at(checkpoint) else continue
    if was.rulings.at(checkpoint) != ruling { return :ruled(checkpoint, ruling) }
  }

  for stage in Stage.all {
    (old_name, new_name) = (was.families.at(stage), now.families.at(stage))
    if old_name != new_name { return :reassigned(stage, old_name, new_name) }
    settlement = now.settlements.at(stage) else continue
    if was.settlements.at(stage) != settlement { return :settled(stage, settlement) }
  }

  for i, payout in now.ledger.payouts {
    earlier =
      was.ledger.payouts.get(i) else return :payout_released(i + 1, ledger.price_of(payout.sales))
    for stage in Stage.all {
      if earlier.has_confirmed.at(stage) != payout.has_confirmed.at(stage) {
        return :share_received(i + 1, stage)
      }
    }
  }

  if now.ledger.withdrawals.get(was.ledger.withdrawals.size) is some(it) {
    return :sale_withdrawn(it.sale.number, it.reason)
  }

  for sale in now.ledger.waiting {
    if sale.number > was.ledger.last_sale_number { return :sale_recorded(sale) }
    if not was.ledger.waiting.has(sale) { return :sale_corrected(sale) }
  }

  match now.outcome {
    :canceled(reason) => :canceled(reason)
    :written_off(rest) => :written_off(rest)
    :open | :paid => :noted("Nothing has happened")
  }
}

test "only a mediator can set someone else's name" {
  expect broken_rule(each("ann", "mediator"), db => account.set_name(edit db, "ann", "Ann")) is none
  expect broken_rule("bo", db => account.set_name(edit db, "ann", "Ann")) is not none
}

test "a name comes with a number, which never changes and is no other account's" {
  rule = "a name comes with a number, which never changes"
  var before = sample_state()
  account.set_name(edit before, "ann", "Ann")
  expect broken_rule("mediator", before, db => db.names.put("bo", "Ann")) == rule
  expect broken_rule("mediator", before, db => db.account_numbers.put("ann", 2)) == rule
  expect broken_rule("mediator", before, db => db.names.remove("ann")) is none
  expect broken_rule("mediator", before, db => db.account_numbers.remove("ann")) == rule
  expect before.account_numbers.has_conflict("bo", 1)
}

test "only a mediator adds or renames a family, which keeps its trade and is never removed" {
  hanna = Family { name: "Hanna", trade: :sorting }
  id = each("sorting", "new")
  expect broken_rule("mediator", db => db.families.put(id, hanna)) is none
  expect broken_rule("ann", db => db.families.put(id, hanna)) is not none
  expect broken_rule("mediator", db => db.families.put("washing", hanna)) is not none
  expect broken_rule("mediator", db => db.families.remove("washing")) is not none
}

test "only a mediator says who is in a family" {
  expect broken_rule("mediator", db => db.memberships.put("sorting", "washing")) is none
  expect broken_rule("sorting", db => db.memberships.put("sorting", "washing")) is not none
  expect broken_rule("sorting", db => db.memberships.remove("washing")) is not none
}

test "nobody is both a mediator and in a family" {
  role = each(Role.member, :mediator, :admin)
  var tx = saved_state.fake_tx("admin", Moment.epoch(), Role.admin.rank())
  ann = members.add_account(edit tx, "ann", members.no_password(), database)
  members.set_role(edit tx, ann.id, role.rank(), members.allowed_by_app(), database)

  (was_placed, rule) = each(
    (true, "nobody in a family is made a mediator"),
    (false, "a mediator isn't placed in a family"),
  )
  var before = sample_state()
  if was_placed { before.memberships.put(ann.id, "sorting") }
  var after = copy before
  after.memberships.put(ann.id, "sorting")
  saved_state.run_rules(before, after, edit tx)
  expect tx.broken_rule.map(it => "{it.text()}")
    == if role is :member { none } else { some(Text(rule)) }
}

test "only a mediator sets terms, and earlier ones stay" {
  expect broken_rule("mediator", db => db.editions.put(2, first_edition)) is none
  expect broken_rule("sorting", db => db.editions.put(2, first_edition)) is not none
  expect broken_rule("mediator", db => db.editions.remove(1)) is not none
  expect broken_rule("mediator", db => db.editions.put(each(0, 3), first_edition)) is not none
  forged = each(
    Edition { ..first_edition, user_id: "ann" },
    Edition { ..first_edition, at: Moment.epoch() - 1h },
  )
  expect broken_rule("mediator", db => db.editions.put(2, forged)) is not none
}

test "only its own family records a weight" {
  (lot, rule) = (lot_with([1000, 900]), "only its own family records a weight")
  other = each("washing", "mediator", "stranger")
  expect broken_by("sorting", lot, it => { it.weights.sorting_out = 910 }) is none
  expect broken_by(other, lot, it => { it.weights.sorting_out = 910 }) == rule
  expect broken_by(other, lot, it => { it.weights.sorting_out = none }) == rule
  expect broken_by("sorting", lot, it => { it.weights.washing_in = 900 }) == rule
  expect broken_rule("sorting", db => force_save(edit db, "sorting", lot_with([1000, 900, 900])))
    == rule
}

test "a weight is final once both are in" {
  (lot, rule) = (lot_with([1000, 900, 900]), "a weight is final once both are in")
  expect broken_by("washing", lot, it => { it.weights.washing_in = 890 }) == rule
  expect broken_by("sorting", lot, it => { it.weights.sorting_in = 990 }) == rule
  expect broken_by("sorting", lot_with([1000, 900]), it => { it.weights.sorting_in = 990 }) is none
}

test "a family that has weighed a lot stays on it" {
  expect broken_by("mediator", lot_with([1000, 900, 900]), it => {
    it.families.washing = "cousins"
  }) == "a family that has weighed a lot stays on it"
}

test "only a mediator decides" {
  (lot, user) = (lot_with([1000, 700, 700]), each("mediator", "sorting"))
  rule: Text? = if user == "mediator" { none } else { "only a mediator decides" }
  ruling = Ruling { weight: 800, reason: "A slip" }
  settlement = Settlement {
    loss: Loss { weight_in: 1000, weight_out: 700 },
    deduction: 0,
    reason: "Mud",
  }

  expect broken_by(user, lot, it => { it.rulings.intake = ruling }) == rule
  expect broken_by(user, lot, it => { it.settlements.sorting = settlement }) == rule
  expect broken_by(user, lot, it => { it.families.pelleting = "cousins" }) == rule
  expect broken_by(user, lot, it => { it.outcome = :canceled("Burned") }) == rule
}

test "no rank lets someone in a family decide" {
  lot = lot_with([1000, 700, 700])
  var before = state_with(lot), excused = copy lot
  before.memberships.put("mediator", each("sorting", "cousins"))
  excused.settlements.sorting = deducting_ten(1000, 700)
  event = true_event(lot, excused)
  expect broken_rule("mediator", before, db => force_save(edit db, "mediator", excused, event))
    == "only a mediator decides"
}

test "a handover's first ruling is for weights that disagree" {
  rule = "a handover's first ruling is for weights that disagree"
  (handover, ruling) =
    (each(Checkpoint.to_washers, :to_pellet_makers), Ruling { weight: 700, reason: "A slip" })
  (agreed, disputed) = (lot_with([1000, 900, 891, 830, 830]), lot_with([1000, 900, 890, 830, 820]))
  expect broken_by("mediator", disputed, it => it.rulings.set(handover, ruling)) is none

  // A ruling that's made too early would count even if the weights then agreed.
  for lot in [copy agreed, lot_with([1000, 900])] {
    expect broken_by("mediator", lot, it => it.rulings.set(handover, ruling)) == rule
  }

  // An earlier release could rule on weights that agree.
  var overruled = copy agreed
  overruled.rulings.set(handover, Ruling { ..ruling, weight: 650 })
  expect broken_by("mediator", overruled, it => it.rulings.set(handover, ruling)) is none
}

// All its pellets have sold for 100.
fn sold(weights: [Weight]) -> Lot {
  var lot = lot_with(weights)
  lot.ledger.record(sale_of(1, weights[weights.size - 1], 100))
  lot
}

// Releases the last payout of such a lot, with these shares.
fn pay(edit lot: Lot, shares: PerStage<Amount>, taken: PerStage<Amount> = three(0, 0, 0)) {
  lot.ledger.release(Division { agreed: three(40, 25, 35), taken, shares })
  lot.outcome = :paid
}

fn paid_lot() -> Lot {
  var lot = sold(normal_weights)
  pay(edit lot, three(40, 25, 35))
  lot
}

fn as_mediator(sale: Sale) -> Sale { Sale { ..sale, entered_by_mediator: true } }

test "only the seller or a mediator records a sale" {
  (lot, rule) = (sold(normal_weights), "only the seller or a mediator records a sale")
  corrected = sale_of(1, 800, 90)
  expect broken_by("pelleting", lot, it => it.ledger.correct(0, corrected)) is none
  expect broken_by("mediator", lot, it => it.ledger.correct(0, as_mediator(corrected))) is none
  expect broken_by("washing", lot, it => it.ledger.correct(0, corrected)) == rule
  expect broken_by("washing", lot, it => { it.ledger.waiting = [] }) == rule
}

test "no family changes a mediator's sale" {
  rule = "no family changes a mediator's sale"
  var lot = lot_with(normal_weights)
  lot.ledger.record(as_mediator(sale_of(1, 300, 100)))
  lot.ledger.record(sale_of(2, 200, 100))
  sale = each(sale_of(1, 300, 10), as_mediator(sale_of(1, 300, 10)), sale_of(1, 300, 100))
  expect broken_by("pelleting", lot, it => it.ledger.correct(0, sale)) == rule
  expect broken_by("pelleting", lot, it => it.ledger.correct(1, Sale {
    number: 2,
    deal: sale.deal,
  })) is none

  expect broken_by("mediator", lot, it => it.ledger.correct(0, as_mediator(sale))) is none
}

test "a sale says whether a mediator entered it" {
  rule = "a sale says whether a mediator entered it"
  var lot = lot_with(normal_weights)
  lot.ledger.record(sale_of(1, 300, 100))
  (user, sale) =
    each(("mediator", sale_of(1, 200, 100)), ("pelleting", as_mediator(sale_of(1, 200, 100))))
  expect broken_by(user, lot, it => it.ledger.correct(0, sale)) == rule
  expect broken_by(user, lot, it => it.ledger.record(Sale { ..sale, number: 2 })) == rule
}

test "only a mediator withdraws a sale" {
  lot = sold(normal_weights)
  expect broken_by("mediator", lot, it => it.ledger.withdraw(0, "Returned")) is none
  expect broken_by("pelleting", lot, it => it.ledger.withdraw(0, "Returned"))
    == "only a mediator decides"
}

test "a lot's sales weigh no more than its pellets" {
  (lot, rule) = (sold(normal_weights), "a lot's sales weigh no more than its pellets")
  lower = Ruling { weight: 799.9, reason: "A slip" }
  expect broken_by("mediator", lot, it => it.ledger.record(sale_of(2, 0.1, 1))) == rule
  expect broken_by("mediator", lot, it => it.ledger.correct(0, sale_of(1, 800.1, 1))) == rule
  expect broken_by("mediator", lot, it => { it.rulings.pellets = lower }) == rule
  expect broken_by("mediator", lot_with([1000]), it => it.ledger.record(sale_of(1, 1, 1))) == rule
}

test "a sale takes the next number, and keeps it" {
  var lot = lot_with(normal_weights)
  lot.ledger.record(sale_of(1, 1, 1))
  sale = sale_of(each(0, 1, 3), 2, 2)
  expect broken_by("pelleting", lot, told: :sale_recorded(sale), it => {
    it.ledger.record(Sale { ..sale, number: 2 })
    it.ledger.waiting[1].number = sale.number
  }) == untrue

  expect broken_by("pelleting", lot, it => { it.ledger.waiting[0].number = 0 }) == untrue
}

test "a payout never changes" {
  rule = "a payout never changes"
  expect broken_by("mediator", paid_lot(), it => { it.ledger.payouts = [] }) == rule
  expect broken_by("pelleting", paid_lot(), it => { it.ledger.payouts[0].sales[0].deal.price = 90 })
    == rule
  expect broken_by("mediator", paid_lot(), it => {
    it.ledger.payouts[0].division = plainly(three(35, 25, 40))
  }) == rule
}

test "a payout takes just the sales that were waiting" {
  // Only half is sold, so that counting the sale twice doesn't also outweigh the pellets.
  var lot = lot_with(normal_weights)
  lot.ledger.record(sale_of(1, 400, 100))
  slip = each(0..3)
  expect broken_by("mediator", lot, it => {
    pay(edit it, three(40, 25, 35))
    match slip {
      0 => it.ledger.waiting = lot.ledger.waiting
      1 => it.ledger.payouts[0].sales[0].deal.buyer = "Someone else"
      else => it.ledger.payouts.push(copy it.ledger.payouts[0])
    }
  }) == "a payout takes just the sales that were waiting"
}

test "nothing unsettled is paid out" {
  unusual = sold([1000, 900, 900, 830, 830, 500])
  disputed = sold([1000, 920, 880, 830, 830, 800])
  lot = each(unusual, disputed, sold([1000, 900]))
  expect broken_by("mediator", lot, it => pay(edit it, three(40, 25, 35)))
    == "nothing unsettled is paid out"
}

test "the shares add up to the price" {
  lot = sold(normal_weights)
  wrong = each(three(40, 25, 34.99), three(40.01, 25, 35))
  expect broken_by("mediator", lot, it => pay(edit it, three(40, 25, 35))) is none
  expect broken_by("mediator", lot, it => pay(edit it, wrong)) == "the shares add up to the price"
}

test "only a settlement lowers a family's share" {
  lot = sold(normal_weights)
  unfair = each(
    three(100, 0, 0),
    three(39.99, 25, 35.01),
    three(40.01, 24.99, 35),
    three(40, 25.01, 34.99),
  )
  expect broken_by("mediator", lot, it => pay(edit it, unfair))
    == "only a settlement lowers a family's share"
}

fn deducting_ten(weight_in: Weight, weight_out: Weight) -> Settlement {
  Settlement { loss: Loss { weight_in, weight_out }, deduction: 10, reason: "A sack is missing" }
}

test "each family is paid what it's due" {
  var lot = sold(lossy_washing_weights)
  lot.settlements.washing = deducting_ten(900, 700)
  expect broken_by("mediator", lot, it => pay(edit it, three(45, 15, 40), three(0, 10, 0))) is none

  // The deduction is forgotten, or given to one family.
  wrong = each(three(40, 25, 35), three(50, 15, 35))
  expect broken_by("mediator", lot, it => pay(edit it, wrong, three(0, 10, 0)))
    == "each family is paid what it's due"

  // It's doubled, and the payout says so, or doesn't.
  expect broken_by("mediator", lot, it => pay(edit it, three(50, 5, 45), three(0, 20, 0)))
    == "no more is deducted than the mediator set"
  expect broken_by("mediator", lot, it => pay(edit it, three(50, 5, 45), three(0, 10, 0)))
    == "only a settlement lowers a family's share"
}

// Half its pellets have been sold for 100 and paid out, which took the washers' whole deduction.
fn partly_sold() -> Lot {
  var lot = lot_with(lossy_washing_weights)
  lot.settlements.washing = deducting_ten(900, 700)
  lot.ledger.record(sale_of(1, 340, 100))
  lot.ledger.release(Division { ..plainly(three(45, 15, 40)), taken: three(0, 10, 0) })
  lot
}

test "no more is deducted than the mediator set" {
  var lot = partly_sold()
  lot.ledger.record(sale_of(2, 340, 100))
  expect broken_by("mediator", lot, it => pay(edit it, three(40, 25, 35))) is none
  expect broken_by("mediator", lot, it => pay(edit it, three(40.01, 24.99, 35), three(0, 0.01, 0)))
    == "no more is deducted than the mediator set"
}

test "the first payout makes the weights and decisions final" {
  rule = "the first payout makes the weights and decisions final"
  (ruling, lower) = (
    Ruling { weight: 990, reason: "A slip" },
    Settlement { ..deducting_ten(900, 700), deduction: 5 },
  )
  expect broken_by("mediator", partly_sold(), it => { it.rulings.intake = ruling }) == rule
  expect broken_by("mediator", partly_sold(), it => { it.settlements.washing = lower }) == rule
}

test "only an unusual loss is settled" {
  (lot, rule) = (lot_with([1000, 900, 900, 700, 700]), "only an unusual loss is settled")
  (unusual, normal) = (deducting_ten(900, 700), deducting_ten(1000, 900))
  expect broken_by("mediator", lot, it => { it.settlements.washing = unusual }) is none
  expect broken_by("mediator", lot, it => { it.settlements.sorting = each(normal, unusual) })
    == rule
  expect broken_by("mediator", lot, it => { it.settlements.pelleting = unusual }) == rule
}

test "a closed lot never changes" {
  rule = "a closed lot never changes"
  expect broken_by("mediator", paid_lot(), it => { it.outcome = :open }) == rule
  expect broken_by("mediator", paid_lot(), it => { it.description = "Crates" }) == rule
}

test "a sale waits on an open lot until it's paid out or withdrawn" {
  lot = sold(normal_weights)
  rule = "a sale waits on an open lot until it's paid out or withdrawn"
  closed = each(Outcome.canceled("Entered twice"), :paid)
  expect broken_by("mediator", lot, it => { it.outcome = closed }) == rule
  expect broken_by(each("mediator", "pelleting"), lot, it => { it.ledger.waiting = [] }) == rule
  expect broken_by("mediator", partly_sold(), it => { it.outcome = :canceled("Burned") }) == rule

  // An earlier release could cancel a sold lot, and its families may still write about it.
  canceled = Lot { ..lot, outcome: :canceled("Entered twice") }
  expect broken_by("washing", canceled, told: :noted("Where's our share?"), _ => {}) is none
}

test "a payout closes a lot if it leaves no pellets, and only then" {
  rule = "a payout closes a lot if it leaves no pellets"
  var lot = sold(normal_weights)
  expect broken_by("mediator", lot, it => it.ledger.release(plainly(three(40, 25, 35)))) == rule
  lot.ledger.correct(0, sale_of(1, 799.9, 100))
  expect broken_by("mediator", lot, it => it.ledger.release(plainly(three(40, 25, 35)))) is none
  expect broken_by("mediator", lot, it => pay(edit it, three(40, 25, 35))) == rule
  expect broken_by("mediator", partly_sold(), it => { it.outcome = :paid }) == rule
}

fn writing_off(weight: Weight) -> Outcome { :written_off(WriteOff { weight, reason: "Dust" }) }

test "a write-off is the mediator's, of all the pellets that are left once every sale is paid" {
  var lot = partly_sold()
  expect broken_by("mediator", lot, it => { it.outcome = writing_off(340) }) is none
  expect broken_by("pelleting", lot, it => { it.outcome = writing_off(340) })
    == "only a mediator decides"
  expect broken_by("mediator", lot, it => { it.outcome = writing_off(339.9) })
    == "a write-off is of all the pellets that are left"

  lot.ledger.record(sale_of(2, 40, 100))
  unsold = lot_with([1000, 900, 900, 320, 320, 300])
  expect broken_by("mediator", each(lot, unsold), it => { it.outcome = writing_off(300) })
    == "a sale waits on an open lot until it's paid out or withdrawn"
}

test "only its own family confirms a share" {
  other = each("pelleting", "mediator")
  expect broken_by("washing", paid_lot(), it => {
    it.ledger.payouts[0].has_confirmed.washing = true
  }) is none

  expect broken_by(other, paid_lot(), it => { it.ledger.payouts[0].has_confirmed.washing = true })
    == "only its own family confirms a share"
}

test "a lot keeps its terms, and is never removed" {
  lot = lot_with([1000])
  expect broken_by("mediator", lot, it => { it.terms.tolerance = 9 }) == "a lot keeps its terms"
  expect broken_rule("mediator", state_with(lot), db => db.lots.remove(1)) is not none
}

test "a lot is weighed in order" {
  (count, early) = each((2, Reading.washing_out), (2, :pelleting_in), (4, :pelleting_out))
  lot = lot_with(normal_weights[..count])
  expect broken_by(early.stage.name, lot, it => it.weights.set(early, 800))
    == "a lot is weighed in order"
}

// The same as `broken_rule`, for a lot that the sorters open.
fn broken_by_opening(lot: Lot, before: State = sample_state()) -> Text? {
  broken_rule("sorting", before, db => force_save(edit db, "sorting", lot))
}

test "its sorters open a lot, under the terms in force" {
  (lot, rule) = (lot_with([1000]), "its sorters open a lot, under the terms in force")
  lax = Lot { ..lot, terms: Terms { ..lot.terms, tolerance: 50 } }
  expect broken_by_opening(lot) is none and broken_by_opening(lax) == rule
  expect broken_by_opening(Lot { ..lot, opened_at: lot.opened_at - 1h }) == rule

  var (revised, unset) = (sample_state(), sample_state())
  revised.editions.put(2, Edition { ..first_edition, terms: lax.terms })
  expect broken_by_opening(lot, revised) == rule and broken_by_opening(lax, revised) is none
  unset.editions.remove(1)
  expect broken_by_opening(lot, unset) == rule

  user = each("sorting", "washing", "mediator")
  expect broken_rule(user, db => force_save(edit db, user, lot_with([]), :noted("Unweighed")))
    == rule
}

test "no family is on both sides of a handover, or does another's trade" {
  rule = "each stage is done by a family of that trade"
  (stage, family_id) =
    each((Stage.washing, "sorting"), (:washing, "pelleting"), (:pelleting, "washing"))
  var lot = lot_with([1000])
  expect broken_by("mediator", lot, it => it.families.set(stage, family_id)) == rule
  lot.families.set(stage, each(family_id, "nobody"))
  expect broken_by_opening(lot) == rule

  var own = lot_with([1000])
  own.families.sorting = "washing"
  expect broken_rule("washing", db => force_save(edit db, "washing", own)) == rule
}

test "every change stays in the history" {
  (before, rule) = (state_with(lot_with([1000])), "every change stays in the history")
  expect broken_rule("mediator", before, db => db.history.remove((1, 0))) == rule
  weighed = Private(book_owner, lot_with([1000, 900]))
  expect broken_rule("sorting", before, db => db.lots.put(1, weighed)) == rule
}

test "a new line comes last, with its author and its time" {
  before = state_with(lot_with([1000]))
  note = Entry { event: :noted("It's wet"), user_id: "washing", at: Moment.epoch() }
  expect broken_rule("washing", before, db => db.history.put((1, 1), Private(book_owner, note)))
    is none

  (line, forged) = each(
    (1, Entry { ..note, user_id: "sorting" }),
    (1, Entry { ..note, at: note.at - 1h }),
    (-1, note),
    (2, note),
  )
  expect broken_rule(
    "washing",
    before,
    db => db.history.put((1, line), Private(book_owner, forged)),
  ) == "a new line comes last, with its author and its time"
}

const untrue = "a new line tells just what changed"

test "a line can't tell of another change, or of half of one" {
  lot = lot_with([1000])
  other = each(Event.weighed(:sorting_out, 901), :weighed(:washing_in, 900), :noted("Hello"))
  expect broken_by("sorting", lot, told: other, it => { it.weights.sorting_out = 900 }) == untrue
  expect broken_by("sorting", lot, it => {
    it.weights.sorting_out = 900
    it.plastic = :pvc
  }) == untrue

  misnamed = each(
    Event.reassigned(:pelleting, "pelleting", "Rizk"),
    :reassigned(:pelleting, "Rizk", "cousins"),
  )
  expect broken_by("mediator", lot, told: misnamed, it => { it.families.pelleting = "cousins" })
    == untrue
  expect broken_by("mediator", lot, told: :payout_released(1, 0), it => {
    it.outcome = :canceled("Burned")
  }) == untrue
}

test "a line can't tell of something that didn't happen" {
  lot = lot_with([1000, 700, 700])
  made_up = each(
    Event.weighed(:washing_out, 650),
    :ruled(:intake, Ruling { weight: 800, reason: "A slip" }),
    :settled(:sorting, deducting_ten(1000, 700)),
    :sale_recorded(sale_of(1, 1, 100)),
    :sale_corrected(sale_of(1, 1, 100)),
    :sold(WholeSale { price: 100, buyer: "Nile Pipes" }),
    :sale_withdrawn(1, "Returned"),
    :payout_released(1, 0),
    :share_received(1, :sorting),
    :written_off(WriteOff { weight: 1, reason: "Dust" }),
    :paid_out,
    :received(:sorting),
    :reassigned(:pelleting, "pelleting", "cousins"),
    :canceled("Burned"),
  )
  expect broken_by("mediator", lot, told: made_up, _ => {}) == untrue
  repeated = each(Event.payout_released(1, 100), :share_received(1, :pelleting), :paid_out)
  expect broken_by("mediator", paid_lot(), told: repeated, _ => {}) == untrue
}

test "a line can't give a payout another number or price" {
  wrong = each(Event.payout_released(2, 100), :payout_released(1, 99))
  lot = sold(normal_weights)
  expect broken_by("mediator", lot, told: wrong, it => pay(edit it, three(40, 25, 35))) == untrue
}

test "no account records both weights of a handover" {
  Turn { count, first, second } = each(handover_turns)
  var lot = lot_with(normal_weights[..count]), before = state_with(lot)
  lot.weights.set(first, 850)
  force_save(edit before, "ann", lot, :weighed(first, 850))

  // A relative's correction doesn't wipe out her part in that weight.
  force_save(edit before, first.stage.name, lot, :weighed(first, 850))
  before.memberships.put("ann", second.stage.name)
  lot.weights.set(second, 850)
  user = each("ann", second.stage.name)
  expect broken_rule(user, before, db => force_save(edit db, user, lot, :weighed(second, 850)))
    == if user == "ann" { some("no account records both weights of a handover") } else { none }
}
