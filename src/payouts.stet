// The mediator releases a payout, and each family says that its share came.
import calls { Seen }
import server/backend { Tx, User }
import ../share/stages { Stage }
import ./access
import ./actions
import ./book
import ./ledger
import ./losses
import ./lot_record { Lot }
import ./lot_view { Due }
import ./shares
import ./state { State }

// The mediator pays out the very sales and shares that their screen showed, or nothing.
export mutation release(user: User, edit db: State, edit tx: Tx, number: Int, seen: Seen<Due?>) {
  claim if succeeds { book.is_fair_edit(old db, db, user, tx, number) }

  seen.check_unchanged(lot_view.due(access.lot_entrusted_to(db, user, number, :pay_out)))
  lot = access.lot_for(db, user, number, :pay_out)
  (payout_number, price) = (lot.ledger.payouts.size + 1, ledger.price_of(lot.ledger.waiting))
  book.save(edit db, tx, number, paid_out(lot), :payout_released(payout_number, price))
}

fn paid_out(take lot: Lot) -> Lot {
  if losses.pellets_left(lot) == 0 { lot.outcome = :paid }
  lot.ledger.release(shares.due(lot) else panic("a payout needs a sale"))
  lot
}

export mutation confirm(
  user: User,
  edit db: State,
  edit tx: Tx,
  number: Int,
  payout_number: Int,
  stage: Stage,
) {
  claim if succeeds { book.is_fair_edit(old db, db, user, tx, number) }

  var lot = access.lot_for(db, user, number, :confirm(stage))
  payout = lot.ledger.payout(payout_number) else fail calls.invalid("There's no such payout.")
  if not payout.is_owed(stage) { fail actions.nothing_owed() }
  lot.ledger.confirm(payout_number, stage)
  book.save(edit db, tx, number, lot, :share_received(payout_number, stage))
}
