// The terms that new lots are opened under, and those that came before.
import calls { Edit }
import server/backend { Staff, Tx, User }
import ../share/agreement { Terms }
import ./access
import ./account
import ./state { State }

pub data Edition { key number: Int, terms: Terms, set_by: Text, set_at: Moment }

// The first is the one in force.
export query editions(user: User, db: State) -> List<Edition> {
  _ = access.insider(db, user)
  db.editions.all().reversed().map(row => {
    state.Edition { terms, user_id, at } = row.value()
    Edition { number: row.key(), terms, set_by: account.name_of(db, user_id), set_at: at }
  })
}

export mutation set(_: Staff, edit db: State, edit tx: Tx, change: Edit<Terms>) -> Terms {
  current = db.current_terms()
  terms = change.over(current else agreement.suggested)
  if current != terms {
    edition = state.Edition { terms, user_id: tx.user_id, at: tx.now }
    db.editions.insert(db.editions.size() + 1, edition)
  }

  terms
}
