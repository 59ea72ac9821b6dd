// The pellets sell, the mediator releases the payout, and each family says that its share came.
import calls { Seen }
import server/backend { Tx, User }
import ../share/stages { Stage }
import ./access
import ./book
import ./lot_record { Lot, Sale }
import ./lot_view { Proceeds }
import ./shares
import ./state { State }
import ./losses

// Records the sale, or corrects the one that was `seen`.
export mutation sell(
  user: User,
  edit db: State,
  edit tx: Tx,
  number: Int,
  seen: Seen<Sale?>,
  sale: Sale,
) {
  var lot = access.lot_for(db, user, number, :sell)
  seen.check_unchanged(lot.sale)
  lot.sale = sale
  book.save(edit db, tx, number, lot, :sold(sale))
}

// The mediator pays out the very price and shares that their screen showed, or nothing.
export mutation release(
  user: User,
  edit db: State,
  edit tx: Tx,
  number: Int,
  seen: Seen<Proceeds?>,
) {
  lot = access.lot_for(db, user, number, :pay_out)
  seen.check_unchanged(lot_view.proceeds(lot))
  book.save(edit db, tx, number, paid_out(lot), :paid_out)
}

// The shares are saved as they stand, so that no later version of the sums can change them.
fn paid_out(lot: Lot) -> Lot {
  claim losses.is_clear(result) == losses.is_clear(lot)

  Lot { ..lot, outcome: :paid(shares.due(lot) else panic("only a sold lot may be paid out")) }
}

export mutation confirm(user: User, edit db: State, edit tx: Tx, number: Int, stage: Stage) {
  var lot = access.lot_for(db, user, number, :confirm(stage))
  lot.has_received.set(stage, true)
  book.save(edit db, tx, number, lot, :received(stage))
}
