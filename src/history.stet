// A lot's history, and the notes that its families and the mediator add to it.
import server/backend { Tx, User }
import ../share/checkpoints { Reading }
import ../share/stages { Stage }
import ./access
import ./account { NameTag }
import ./book
import ./lot_record { Event, Lot, Remark }
import ./state { Actor, State }

pub type Told = whole(Event) | sealed(Reading)

pub data Line { told: Told, author: NameTag, at: Moment }

// The oldest is first.
export query lines(user: User, db: State, number: Int) -> List<Line> {
  actor = access.insider(db, user)
  lot = access.lot(db, actor, number)
  access.read_history(db, actor, number).map(entry => Line {
    told: told(actor, lot, entry.event),
    author: account.name_tag(db, entry.user_id),
    at: entry.at,
  })
}

fn told(actor: Actor, lot: Lot, event: Event) -> Told {
  if event is :weighed(reading, _) and not access.may_see_weight(actor, lot, reading) {
    return :sealed(reading)
  }

  :whole(event)
}

export mutation add_note(user: User, edit db: State, edit tx: Tx, number: Int, text: Remark) {
  claim if succeeds { book.is_fair_edit(old db, db, user, tx, number) }

  // A note changes nothing in the lot, so none of its rules would stop an outsider's.
  claim if succeeds and (old db).saved_lot(number) is some(saved) {
    match (old db).actor(user.id, user.role) {
      :mediator => true
      :family(id) => any stage: Stage { saved.families.at(stage) == id }
      :newcomer => false
    }
  }

  lot = access.lot(db, access.insider(db, user), number)
  book.save(edit db, tx, number, lot, :noted(text))
}
