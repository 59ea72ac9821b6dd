// Opening a lot, reading it, and what the mediator can do if it's stuck.
import calls { Seen }
import server/backend { Tx, User }
import ../share/amounts { Weight }
import ../share/stages { PerStage, Stage }
import ./access
import ./book
import ./families
import ./lot_record { Label, Lot, Plastic, Remark, Weights }
import ./lot_view { LotView }
import ./state { State }

pub data NewLot {
  plastic: Plastic,
  description: Label,
  weight: Weight,
  washers_id: Text,
  pellet_makers_id: Text,
}

// Returns the lot's number, which is short enough to write on its sacks.
export mutation open(user: User, edit db: State, edit tx: Tx, new: NewLot) -> Int {
  sorters_id = access.sorters(db, user)
  terms = db.current_terms() else fail calls.invalid("The mediator hasn't set the terms yet.")
  families.check_trade(db, new.washers_id, :washing)
  families.check_trade(db, new.pellet_makers_id, :pelleting)
  lot = Lot {
    plastic: new.plastic,
    description: new.description,
    opened_at: tx.now,
    terms,
    families: PerStage {
      sorting: sorters_id,
      washing: new.washers_id,
      pelleting: new.pellet_makers_id,
    },
    weights: Weights { sorting_in: new.weight },
  }

  number = db.lots.size() + 1
  if db.lots.has(number) { panic("lots are numbered in order, and none is removed") }
  book.save(edit db, tx, number, lot, :weighed(:sorting_in, new.weight))
  number
}

export query one(user: User, db: State, number: Int) -> LotView {
  actor = access.insider(db, user)
  lot_view.of(
    db,
    actor,
    access.readings_by(db, user, number),
    number,
    access.lot(db, actor, number),
  )
}

// Gives a stage to another family. `seen` is the id of the one that the mediator's screen showed.
export mutation reassign(
  user: User,
  edit db: State,
  edit tx: Tx,
  number: Int,
  stage: Stage,
  seen: Seen<Text>,
  family_id: Text,
) {
  claim if succeeds { book.is_fair_edit(old db, db, user, tx, number) }
  claim if succeeds {
    (old db).saved_lot(number) is some(was) and was.families.at(stage) == seen.value
  }

  var lot = access.lot_for(db, user, number, :reassign(stage))
  previous = families.name_of(db, lot.families.at(stage))
  seen.check_unchanged(lot.families.at(stage))
  families.check_trade(db, family_id, stage)
  lot.families.set(stage, family_id)
  book.save(edit db, tx, number, lot, :reassigned(stage, previous, families.name_of(db, family_id)))
}

// It needs nothing that was seen, since a lot that has sold in the meantime is refused.
export mutation cancel(user: User, edit db: State, edit tx: Tx, number: Int, reason: Remark) {
  claim if succeeds { book.is_fair_edit(old db, db, user, tx, number) }

  var lot = access.lot_for(db, user, number, :cancel)
  lot.outcome = :canceled(reason)
  book.save(edit db, tx, number, lot, :canceled(reason))
}
