// The one way in which a lot is saved, so that its history misses nothing.
import server/backend { Tx, User }
import server/private_rows { Private }
import ../share/stages { Stage }
import ./history_rules
import ./lot_record { Entry, Event, Lot }
import ./lot_rules { Change }
import ./state { book_owner, State }

pub fn save(edit db: State, tx: Tx, number: Int, lot: Lot, event: Event) {
  claim has_saved_only(old db, db, number) and identical(db.saved_lot(number), some(lot))
  claim identical(
    db.saved_line((number, (old db).history.count_in(:under(number)))),
    some(Entry { event, user_id: tx.user_id, at: tx.now }),
  )

  db.lots.put(number, Private(book_owner, lot))
  entry = Entry { event, user_id: tx.user_id, at: tx.now }
  db.history.insert((number, db.history.count_under(number)), Private(book_owner, entry))
}

// Each mutation that edits a lot claims this: it saved one change that the rules allow, and a true
// line about it. The proof of `State.rules` goes by those claims, which keeps it short and steady.
pub spec fn is_fair_edit(before: State, after: State, user: User, tx: Tx, number: Int) -> Bool {
  line = (number, before.history.count_in(:under(number)))
  (some(was), some(now)) = (before.saved_lot(number), after.saved_lot(number)) else return false
  entry = after.saved_line(line) else return false
  Change { was, now }.broken_rule(before.actor(user.id, user.role)) is none
    and history_rules.tells(entry.event, Change { was, now }, after.families)
    and every stage: Stage {
      now.families.at(stage) == was.families.at(stage)
        or after.families.row(now.families.at(stage))?.trade == stage
    }
    and if entry.event is :weighed(reading, _) {
      history_rules.keeps_to_one_side(user.id, reading, before.saved_history(number))
    }
    and entry.user_id == tx.user_id
    and entry.at == tx.now
    and has_saved_only(before, after, number)
}

spec fn has_saved_only(before: State, after: State, number: Int) -> Bool {
  count = before.history.count_in(:under(number))
  after.lots.differs_only_at(before.lots, number)
    and after.history.differs_only_at(before.history, (number, count))
    and before.history.row((number, count)) is none
    and after.history.count_in(:under(number)) > count
}
