// The mediator's decisions about weights and losses. Either can be made again until the payout.
import calls { Seen }
import server/backend { Tx, User }
import ../share/amounts { Amount }
import ../share/checkpoints { Checkpoint }
import ../share/stages { Stage }
import ./access
import ./book
import ./history_rules
import ./lot_record { Lot, Remark, Ruling, Settlement }
import ./lot_rules { Change }
import ./lot_view { LossView }
import ./state { State }

// Says which weight counts, where two disagree or a final one was a slip.
export mutation rule(
  user: User,
  edit db: State,
  edit tx: Tx,
  number: Int,
  checkpoint: Checkpoint,
  seen: Seen<Ruling?>,
  ruling: Ruling,
) {
  var lot = access.lot_for(db, user, number, :rule(checkpoint))
  seen.check_unchanged(lot.rulings.at(checkpoint))
  lot.rulings.set(checkpoint, ruling)
  book.save(edit db, tx, number, lot, :ruled(checkpoint, ruling))
}

export mutation settle(
  user: User,
  edit db: State,
  edit tx: Tx,
  number: Int,
  stage: Stage,
  seen: Seen<LossView>,
  deduction: Amount,
  reason: Remark,
) {
  // The proof of `State.rules` goes by this claim, and so needn't follow the sums.
  claim if succeeds {
    book.change(old db, db, tx, number) is some(change)
      and (old db).actor(user.id, user.role) is :mediator
      and change.was.outcome is :open
      and identical(change.now, Lot { ..change.was, settlements: change.now.settlements })
      and change.settles_only_unusual()
  }

  var lot = access.lot_for(db, user, number, :settle(stage))
  spec was = lot
  prove identical(db.saved_lot(number), some(was))
  loss = lot_view.of_loss(lot, stage) else panic("only a known loss may be settled")
  seen.check_unchanged(loss)
  settlement = Settlement { loss: loss.weights, deduction, reason }
  lot.settlements.set(stage, settlement)
  prove Change { was, now: lot }.settles_only_unusual()
  prove history_rules.tells(:settled(stage, settlement), Change { was, now: lot }, db.families)
  book.save(edit db, tx, number, lot, :settled(stage, settlement))
  prove identical(book.change(old db, db, tx, number), some(Change { was, now: lot }))
}
