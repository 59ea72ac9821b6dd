// The mediator's decisions about weights and losses. Either can be made again until a payout.
import calls { Seen }
import server/backend { Tx, User }
import ../share/amounts { Amount }
import ../share/checkpoints { Checkpoint }
import ../share/stages { Stage }
import ./access
import ./actions
import ./book
import ./lot_record { Remark, Ruling, Settlement }
import ./lot_view { LossView }
import ./state { State }

// Says which weight counts, where two disagree, or the first or the last was a slip.
export mutation rule(
  user: User,
  edit db: State,
  edit tx: Tx,
  number: Int,
  checkpoint: Checkpoint,
  seen: Seen<Ruling?>,
  ruling: Ruling,
) {
  claim if succeeds { book.is_fair_edit(old db, db, user, tx, number) }
  claim if succeeds {
    (old db).saved_lot(number) is some(was) and was.rulings.at(checkpoint) == seen.value
  }

  var lot = access.lot_for(db, user, number, :rule(checkpoint))
  seen.check_unchanged(lot.rulings.at(checkpoint))
  if checkpoint is :pellets and ruling.weight < lot.ledger.weight_sold() {
    fail actions.too_heavy()
  }

  lot.rulings.set(checkpoint, ruling)
  book.save(edit db, tx, number, lot, :ruled(checkpoint, ruling))
}

export mutation settle(
  user: User,
  edit db: State,
  edit tx: Tx,
  number: Int,
  stage: Stage,
  seen: Seen<LossView>,
  deduction: Amount,
  reason: Remark,
) {
  claim if succeeds { book.is_fair_edit(old db, db, user, tx, number) }
  claim if succeeds {
    (old db).saved_lot(number) is some(was) and lot_view.of_loss(was, stage) == seen.value
  }

  var lot = access.lot_for(db, user, number, :settle(stage))
  loss = lot_view.of_loss(lot, stage) else panic("only a known loss may be settled")
  seen.check_unchanged(loss)
  settlement = Settlement { loss: loss.weights, deduction, reason }
  lot.settlements.set(stage, settlement)
  book.save(edit db, tx, number, lot, :settled(stage, settlement))
}
