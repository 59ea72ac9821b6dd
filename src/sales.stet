// The pellets go to several buyers, a part at a time, and some may never sell.
import calls { Seen }
import server/backend { Tx, User }
import ../share/amounts { Kilos, Pounds, Weight }
import ../share/sale_limits { max_takings }
import ./access
import ./actions
import ./book
import ./ledger { Deal, Sale, Snapshot }
import ./losses
import ./lot_record { Lot, Remark, WriteOff }
import ./state { State }

export mutation record(
  user: User,
  edit db: State,
  edit tx: Tx,
  number: Int,
  seen: Seen<Snapshot>,
  deal: Deal,
) {
  claim if succeeds { book.is_fair_edit(old db, db, user, tx, number) }
  claim if succeeds { was_shown(old db, number, seen.value) }

  var lot = access.lot_as_seen(db, user, number, :sell, seen, snapshot_of)
  check_room(lot, deal.weight, deal.price)
  sale = entered_by(db, user, lot.ledger.last_sale_number + 1, deal)
  lot.ledger.record(sale)
  book.save(edit db, tx, number, lot, :sale_recorded(sale))
}

export mutation correct(
  user: User,
  edit db: State,
  edit tx: Tx,
  number: Int,
  sale_number: Int,
  seen: Seen<Snapshot>,
  deal: Deal,
) {
  claim if succeeds { book.is_fair_edit(old db, db, user, tx, number) }
  claim if succeeds { was_shown(old db, number, seen.value) }

  // The rules can't see a correction that changes no figure, and that makes it the mediator's too.
  claim if succeeds and (old db).actor(user.id, user.role) is :mediator {
    db.saved_lot(number) is some(now)
      and now.ledger.waiting.has(Sale { number: sale_number, deal, entered_by_mediator: true })
  }

  var lot = access.lot_as_seen(db, user, number, :correct_sale(sale_number), seen, snapshot_of)
  place = waiting_place(lot, sale_number)
  earlier = lot.ledger.waiting[place].deal
  check_room(lot, deal.weight - earlier.weight, deal.price - earlier.price)
  sale = entered_by(db, user, sale_number, deal)
  lot.ledger.correct(place, sale)
  book.save(edit db, tx, number, lot, :sale_corrected(sale))
}

export mutation withdraw(
  user: User,
  edit db: State,
  edit tx: Tx,
  number: Int,
  sale_number: Int,
  seen: Seen<Snapshot>,
  reason: Remark,
) {
  claim if succeeds { book.is_fair_edit(old db, db, user, tx, number) }
  claim if succeeds { was_shown(old db, number, seen.value) }

  var lot = access.lot_as_seen(db, user, number, :withdraw_sale, seen, snapshot_of)
  lot.ledger.withdraw(waiting_place(lot, sale_number), reason)
  book.save(edit db, tx, number, lot, :sale_withdrawn(sale_number, reason))
}

// Closes the lot. No later payout can then take what remains of a deduction.
export mutation write_off(
  user: User,
  edit db: State,
  edit tx: Tx,
  number: Int,
  seen: Seen<Snapshot>,
  reason: Remark,
) {
  claim if succeeds { book.is_fair_edit(old db, db, user, tx, number) }
  claim if succeeds { was_shown(old db, number, seen.value) }

  var lot = access.lot_as_seen(db, user, number, :write_off, seen, snapshot_of)
  weight =
    Weight.of(losses.pellets_left(lot)) else panic("a payout that leaves none closes its lot")
  lot.outcome = :written_off(WriteOff { weight, reason })
  book.save(edit db, tx, number, lot, :written_off(WriteOff { weight, reason }))
}

fn snapshot_of(lot: Lot) -> Snapshot { lot.ledger.snapshot() }

pub spec fn was_shown(before: State, number: Int, shown: Snapshot) -> Bool {
  before.saved_lot(number) is some(was)
    and was.ledger.last_sale_number == shown.last_sale_number
    and was.ledger.waiting == shown.waiting
}

fn entered_by(db: State, user: User, sale_number: Int, deal: Deal) -> Sale {
  Sale { number: sale_number, deal, entered_by_mediator: access.is_mediator(db, user) }
}

fn waiting_place(lot: Lot, sale_number: Int) -> Int {
  lot.ledger.place_of(sale_number) else fail actions.no_such_sale()
}

fn check_room(lot: Lot, added_weight: Kilos, added_price: Pounds) {
  if added_weight > losses.pellets_left(lot) { fail actions.too_heavy() }
  if lot.ledger.takings() + added_price > max_takings { fail actions.too_dear(field: "price") }
}
