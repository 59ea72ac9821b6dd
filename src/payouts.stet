// The pellets sell, the mediator releases the payout, and each family says that its share came.
import calls { Seen }
import server/backend { Tx, User }
import ../share/stages { Stage }
import ./access
import ./book
import ./ledger { Deal }
import ./lot_record { Lot, WholeSale }
import ./lot_view { Proceeds }
import ./shares
import ./state { State }
import ./losses

// Records the sale, or corrects the one that was `seen`.
export mutation sell(
  user: User,
  edit db: State,
  edit tx: Tx,
  number: Int,
  seen: Seen<WholeSale?>,
  sale: WholeSale,
) {
  claim if succeeds { book.is_fair_edit(old db, db, user, tx, number) }
  claim if succeeds {
    (old db).saved_lot(number) is some(was) and lot_view.proceeds(was)?.sale == seen.value
  }

  var lot = access.lot_for(db, user, number, :sell)
  seen.check_unchanged(lot_view.proceeds(lot).map(it => it.sale))
  weight = losses.counted(lot, :pellets) else panic("only weighed pellets may be sold")
  deal = Deal { buyer: sale.buyer, weight, price: sale.price }
  if lot.ledger.waiting.is_empty() {
    _ = lot.ledger.record(deal)
  } else {
    lot.ledger.correct(0, deal)
  }

  book.save(edit db, tx, number, lot, :sold(sale))
}

// The mediator pays out the very price and shares that their screen showed, or nothing.
export mutation release(
  user: User,
  edit db: State,
  edit tx: Tx,
  number: Int,
  seen: Seen<Proceeds?>,
) {
  claim if succeeds { book.is_fair_edit(old db, db, user, tx, number) }

  lot = access.lot_for(db, user, number, :pay_out)
  seen.check_unchanged(lot_view.proceeds(lot))
  book.save(edit db, tx, number, paid_out(lot), :paid_out)
}

fn paid_out(take lot: Lot) -> Lot {
  lot.ledger.release(shares.due(lot) else panic("only a sold lot may be paid out"))
  lot.outcome = :paid
  lot
}

export mutation confirm(user: User, edit db: State, edit tx: Tx, number: Int, stage: Stage) {
  claim if succeeds { book.is_fair_edit(old db, db, user, tx, number) }

  var lot = access.lot_for(db, user, number, :confirm(stage))
  lot.ledger.payouts[0].has_confirmed.set(stage, true)
  book.save(edit db, tx, number, lot, :received(stage))
}
