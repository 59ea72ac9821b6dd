// Opening a lot, and reading it.
import calls
import server/backend { Tx, User }
import ../share/amounts { Weight }
import ../share/stages { PerStage }
import ./access
import ./book
import ./families
import ./lot_record { Label, Lot, Plastic, Weights }
import ./lot_view { LotView }
import ./state { State }

pub data NewLot {
  plastic: Plastic,
  description: Label,
  weight: Weight,
  washers_id: Text,
  pellet_makers_id: Text,
}

// Returns the lot's number, which is short enough to write on its sacks.
export mutation open(user: User, edit db: State, edit tx: Tx, new: NewLot) -> Int {
  sorters_id = access.sorters(db, user)
  terms = db.current_terms() else fail calls.invalid("The mediator hasn't set the terms yet.")
  families.check_trade(db, new.washers_id, :washing)
  families.check_trade(db, new.pellet_makers_id, :pelleting)
  lot = Lot {
    plastic: new.plastic,
    description: new.description,
    opened_at: tx.now,
    terms,
    families: PerStage {
      sorting: sorters_id,
      washing: new.washers_id,
      pelleting: new.pellet_makers_id,
    },
    weights: Weights { sorting_in: new.weight },
  }

  number = db.lots.size() + 1
  if db.lots.has(number) { panic("lots are numbered in order, and none is removed") }
  book.save(edit db, tx, number, lot, :weighed(:sorting_in, new.weight))
  number
}

export query one(user: User, db: State, number: Int) -> LotView {
  actor = access.insider(db, user)
  lot_view.of(db, actor, number, access.lot(db, actor, number))
}
