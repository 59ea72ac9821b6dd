// The one way in which a lot is saved, so that its history misses nothing.
import server/backend { Tx }
import server/private_rows { Private }
import ./lot_record { Entry, Event, Lot }
import ./state { book_owner, State }

pub fn save(edit db: State, tx: Tx, number: Int, lot: Lot, event: Event) {
  db.lots.put(number, Private(book_owner, lot))
  entry = Entry { event, user_id: tx.user_id, at: tx.now }
  db.history.insert((number, db.history.count_under(number)), Private(book_owner, entry))
}
