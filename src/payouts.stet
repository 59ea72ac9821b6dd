// The mediator releases the payout, and each family says that its share came.
import calls { Seen }
import server/backend { Tx, User }
import ../share/stages { Stage }
import ./access
import ./book
import ./lot_record { Lot }
import ./lot_view { Proceeds }
import ./shares
import ./state { State }

// The mediator pays out the very price and shares that their screen showed, or nothing.
export mutation release(
  user: User,
  edit db: State,
  edit tx: Tx,
  number: Int,
  seen: Seen<Proceeds?>,
) {
  claim if succeeds { book.is_fair_edit(old db, db, user, tx, number) }

  lot = access.lot_for(db, user, number, :pay_out)
  seen.check_unchanged(lot_view.proceeds(lot))
  book.save(edit db, tx, number, paid_out(lot), :paid_out)
}

fn paid_out(take lot: Lot) -> Lot {
  lot.ledger.release(shares.due(lot) else panic("only a sold lot may be paid out"))
  lot.outcome = :paid
  lot
}

export mutation confirm(user: User, edit db: State, edit tx: Tx, number: Int, stage: Stage) {
  claim if succeeds { book.is_fair_edit(old db, db, user, tx, number) }

  var lot = access.lot_for(db, user, number, :confirm(stage))
  lot.ledger.payouts[0].has_confirmed.set(stage, true)
  book.save(edit db, tx, number, lot, :received(stage))
}
