// The one way in which a lot is saved, so that its history misses nothing.
import server/backend { Tx }
import server/private_rows { Private }
import ./history_rules
import ./lot_record { Entry, Event, Lot }
import ./lot_rules { Change }
import ./state { book_owner, State }

pub fn save(edit db: State, tx: Tx, number: Int, lot: Lot, event: Event) {
  db.lots.put(number, Private(book_owner, lot))
  entry = Entry { event, user_id: tx.user_id, at: tx.now }
  db.history.insert((number, db.history.count_under(number)), Private(book_owner, entry))
}

// For claims. Returns how a lot was edited, if that and a true line about it were all that was
// saved.
pub spec fn change(before: State, after: State, tx: Tx, number: Int) -> Change? {
  line = (number, before.history.count_in(:under(number)))
  entry = try after.saved_line(line)
  edited = Change { was: try before.saved_lot(number), now: try after.saved_lot(number) }
  is_saved = after.lots.differs_only_at(before.lots, number)
    and after.history.differs_only_at(before.history, line)
    and before.history.row(line) is none
    and after.history.count_in(:under(number)) > line.1
    and entry.user_id == tx.user_id
    and entry.at == tx.now
    and history_rules.tells(entry.event, edited, after.families)
  if is_saved { edited } else { none }
}
