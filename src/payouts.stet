// The mediator releases a payout, and each family says that its share came.
import calls { Seen }
import server/backend { Tx, User }
import ../share/stages { Stage }
import ./access
import ./actions
import ./book
import ./ledger
import ./losses
import ./lot_record { Lot }
import ./lot_rules { Change }
import ./lot_view { Due }
import ./sales
import ./shares
import ./state { State }

// The mediator pays out the very sales and shares that their screen showed, or nothing.
export mutation release(user: User, edit db: State, edit tx: Tx, number: Int, seen: Seen<Due?>) {
  claim if succeeds { book.is_fair_edit(old db, db, user, tx, number) }
  claim if succeeds {
    seen.value is some(shown) and sales.was_shown(old db, number, shown.sales)
  }

  lot = access.lot_as_seen(db, user, number, :pay_out, seen, lot_view.due)
  (payout_number, price) = (lot.ledger.payouts.size + 1, ledger.price_of(lot.ledger.waiting))
  book.save(edit db, tx, number, paid_out(lot), :payout_released(payout_number, price))
}

fn paid_out(lot: Lot) -> Lot {
  spec change = Change { was: lot, now: result }

  claim losses.is_clear(result) == losses.is_clear(lot)
  claim losses.pellets_left(result) == losses.pellets_left(lot)
  claim change.pays_whole_price()
  claim change.shorts_nobody()
  claim change.deducts_once()
  claim change.pays_what_is_due()
  claim if lot.outcome is :open and losses.is_clear(lot) { change.broken_rule(:mediator) is none }

  var paid = lot
  paid.ledger.release(shares.due(lot) else panic("a payout needs a sale"))
  if losses.pellets_left(lot) == 0 { paid.outcome = :paid }
  paid
}

export mutation confirm(
  user: User,
  edit db: State,
  edit tx: Tx,
  number: Int,
  payout_number: Int,
  stage: Stage,
) {
  claim if succeeds { book.is_fair_edit(old db, db, user, tx, number) }

  var lot = access.lot_for(db, user, number, :confirm(stage))
  payout = lot.ledger.payout(payout_number) else fail calls.invalid("There's no such payout.")
  if not payout.is_owed(stage) { fail actions.nothing_owed() }
  lot.ledger.confirm(payout_number, stage)
  book.save(edit db, tx, number, lot, :share_received(payout_number, stage))
}
