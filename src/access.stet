// Who may see and do what. Queries and mutations get their rows from these functions, and don't
// test the user themselves.
import calls
import server/backend { User }
import ./state { Actor, State }

// Anyone can create an account, so that alone opens nothing.
pub fn insider(db: State, user: User) -> Actor {
  actor = db.actor(user.id, user.role)
  if actor is :newcomer {
    fail calls.forbidden("A mediator has to place you in a family first.")
  }

  actor
}
