// The pellets sell, the mediator releases the payout, and each family says that its share came.
import calls { Seen }
import server/backend { Tx, User }
import ../share/stages { Stage }
import ./access
import ./book
import ./lot_record { Lot, Sale }
import ./lot_rules { Change }
import ./lot_view { Proceeds }
import ./shares
import ./state { State }
import ./losses

// Records the sale, or corrects the one that was `seen`.
export mutation sell(
  user: User,
  edit db: State,
  edit tx: Tx,
  number: Int,
  seen: Seen<Sale?>,
  sale: Sale,
) {
  claim if succeeds { book.is_fair_edit(old db, db, user, tx, number) }
  claim if succeeds {
    (old db).saved_lot(number) is some(was) and was.sale == seen.value
  }

  var lot = access.lot_for(db, user, number, :sell)
  seen.check_unchanged(lot.sale)
  lot.sale = sale
  book.save(edit db, tx, number, lot, :sold(sale))
}

// The mediator pays out the very price and shares that their screen showed, or nothing.
export mutation release(
  user: User,
  edit db: State,
  edit tx: Tx,
  number: Int,
  seen: Seen<Proceeds?>,
) {
  claim if succeeds { book.is_fair_edit(old db, db, user, tx, number) }

  lot = access.lot_for(db, user, number, :pay_out)
  seen.check_unchanged(lot_view.proceeds(lot))
  book.save(edit db, tx, number, paid_out(lot), :paid_out)
}

// The shares are saved as they stand, so that no later version of the sums can change them.
fn paid_out(lot: Lot) -> Lot {
  claim losses.is_clear(result) == losses.is_clear(lot)
  claim result.outcome is :paid(_) and identical(result, Lot { ..lot, outcome: result.outcome })
  claim Change { was: lot, now: result }.pays_whole_price()
  claim Change { was: lot, now: result }.shorts_nobody()
  claim Change { was: lot, now: result }.pays_what_is_due()

  Lot { ..lot, outcome: :paid(shares.due(lot) else panic("only a sold lot may be paid out")) }
}

export mutation confirm(user: User, edit db: State, edit tx: Tx, number: Int, stage: Stage) {
  claim if succeeds { book.is_fair_edit(old db, db, user, tx, number) }

  var lot = access.lot_for(db, user, number, :confirm(stage))
  lot.has_received.set(stage, true)
  book.save(edit db, tx, number, lot, :received(stage))
}
