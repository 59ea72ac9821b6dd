// A family records its weight, or corrects it.
import calls { Seen }
import server/backend { Tx, User }
import ../share/amounts { Weight }
import ../share/checkpoints { Reading }
import ./access
import ./book
import ./losses
import ./state { State }

// `seen` is the weight that their screen had, so that two relatives can't overwrite each other.
export mutation record(
  user: User,
  edit db: State,
  edit tx: Tx,
  number: Int,
  reading: Reading,
  seen: Seen<Weight?>,
  weight: Weight,
) {
  claim if succeeds { book.is_fair_edit(old db, db, user, tx, number) }
  claim if succeeds {
    (old db).saved_lot(number) is some(was) and was.weights.at(reading) == seen.value
  }

  var lot = access.lot_for(db, user, number, :weigh(reading))
  seen.check_unchanged(lot.weights.at(reading))
  spec was_left = losses.pellets_left(lot)
  lot.weights.set(reading, weight)
  prove losses.pellets_left(lot) >= was_left
  book.save(edit db, tx, number, lot, :weighed(reading, weight))
}
