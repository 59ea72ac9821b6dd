// A server that refused everything would keep every rule. So this proves that a lot can always be
// weighed, sold and paid out in its turn. Nothing calls this code.
import calls { Seen }
import server/backend { Tx, User }
import ../share/amounts { Weight }
import ../share/checkpoints { Reading }
import ./history_rules
import ./ledger { Deal, Snapshot }
import ./losses
import ./lot_record { Lot }
import ./lot_view
import ./payouts
import ./sales
import ./state { State }
import ./weighing

pub fn weight_is_taken(
  user: User,
  edit db: State,
  edit tx: Tx,
  number: Int,
  reading: Reading,
  weight: Weight,
) -> ProofOnly<Bool> fails nothing {
  claim result

  spec is_due = db.saved_lot(number) is some(lot)
    and is_in_family(db, user, lot.families.at(reading.stage))
    and is_awaited(lot, reading)
    and history_rules.keeps_to_one_side(user.id, reading, db.saved_history(number))

  weighing.record(user, edit db, edit tx, number, reading, Seen.of(none), weight) catch _ {
    return proof_only(not is_due)
  }

  proof_only(db.saved_lot(number)?.weights.at(reading) == weight)
}

pub fn sale_is_taken(
  user: User,
  edit db: State,
  edit tx: Tx,
  number: Int,
  seen: Seen<Snapshot>,
  deal: Deal,
) -> ProofOnly<Bool> fails nothing {
  claim result

  spec is_due = db.saved_lot(number) is some(lot)
    and is_in_family(db, user, lot.families.pelleting)
    and lot.outcome is :open
    and lot.weights.pelleting_out is not none
    and sales.was_shown(db, number, seen.value)
    and lot.ledger.sale_count() < 100
    and lot.ledger.takings() + deal.price <= 100_000_000
    and losses.counted(lot, :pellets) is some(pellets)
    and lot.ledger.weight_sold() + deal.weight <= pellets

  sales.record(user, edit db, edit tx, number, seen, deal) catch _ { return proof_only(not is_due) }
  proof_only(db.saved_lot(number)?.ledger.waiting.last()?.deal == deal)
}

// The shares that are saved are the very ones that the mediator was shown.
pub fn payout_is_released(
  user: User,
  edit db: State,
  edit tx: Tx,
  number: Int,
  seen: Seen<lot_view.Due?>,
) -> ProofOnly<Bool> fails nothing {
  claim result

  spec is_due = db.saved_lot(number) is some(lot)
    and user.role >= 1
    and db.memberships.row(user.id) is none
    and lot.outcome is :open
    and lot.ledger.waiting.size > 0
    and losses.is_clear(lot)
    and if lot_view.due(lot) returns due { seen.value == due }

  payouts.release(user, edit db, edit tx, number, seen) catch _ { return proof_only(not is_due) }
  proof_only(
    seen.value is some(shown)
      and db.saved_lot(number)?.ledger.payouts.last()?.division == shown.division
  )
}

spec fn is_in_family(db: State, user: User, family_id: Str) -> Bool {
  user.role == 0 and db.memberships.row(user.id) == family_id
}

// The first weight is never awaited, since a lot is opened with it. No weight is awaited after a
// payout, which needs all six.
spec fn is_awaited(lot: Lot, reading: Reading) -> Bool {
  lot.outcome is :open
    and lot.ledger.payouts.is_empty()
    and reading is not :sorting_in
    and lot.weights.at(reading) is none
    and every other: Reading {
      if Int(other.checkpoint) < Int(reading.checkpoint) { lot.weights.at(other) is not none }
    }
}
