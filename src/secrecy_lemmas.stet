// The steps of the proof in secrecy.stet. `a` is a lot in the book `here`, and `b` is that lot
// `there`.
import server/backend { User }
import ../share/checkpoints { Checkpoint, Reading }
import ../share/stages { Stage }
import ./access
import ./actions { Action }
import ./history
import ./losses
import ./lot_record { Lot }
import ./lot_view
import ./lots
import ./secrecy { are_alike, books_are_alike, lots_are_alike }
import ./state { Actor, State }

pub proof fn same_sums(actor: Actor, a: Lot, b: Lot) {
  require are_alike(actor, a, b)

  claim every it: Checkpoint { a.is_weighed(it) == b.is_weighed(it) }
  claim every it: Checkpoint { losses.counted(a, it) == losses.counted(b, it) }
  claim every it: Stage { identical(losses.at(a, it), losses.at(b, it)) }
  claim every it: Stage {
    identical(losses.settlement(a, it), losses.settlement(b, it))
  }

  claim every it: Stage { losses.is_questioned(a, it) == losses.is_questioned(b, it) }
  claim every it: Stage { identical(lot_view.of_loss(a, it), lot_view.of_loss(b, it)) }
  claim a.next_checkpoint() == b.next_checkpoint()
  claim losses.is_held(a) == losses.is_held(b)
  claim losses.is_clear(a) == losses.is_clear(b)
  claim losses.pellets_left(a) == losses.pellets_left(b)
  claim lot_view.status(a) == lot_view.status(b)
  claim identical(lot_view.due(a), lot_view.due(b))
}

pub proof fn same_refusal(actor: Actor, own: [Reading], a: Lot, b: Lot, action: Action) {
  require are_alike(actor, a, b)

  claim identical(access.refusal(actor, own, a, action), access.refusal(actor, own, b, action))
  claim identical(actions.refusal(a, action), actions.refusal(b, action))

  same_sums(actor, a, b)
}

proof fn same_reading(here: State, there: State, actor: Actor, a: Lot, b: Lot, it: Reading) {
  require are_alike(actor, a, b), identical(here.families, there.families)

  claim if lot_view.of_reading(here, actor, a, it) returns x
      and lot_view.of_reading(there, actor, b, it) returns y {
    identical(x, y)
  }
}

proof fn same_stage(here: State, there: State, actor: Actor, a: Lot, b: Lot, it: Stage) {
  require are_alike(actor, a, b), identical(here.families, there.families)

  claim if lot_view.of_stage(here, actor, a, it) returns x
      and lot_view.of_stage(there, actor, b, it) returns y {
    identical(x, y)
  }

  same_sums(actor, a, b)
}

proof fn same_checkpoint(
  here: State,
  there: State,
  actor: Actor,
  a: Lot,
  b: Lot,
  checkpoint: Checkpoint,
) {
  require are_alike(actor, a, b), identical(here.families, there.families)

  claim if lot_view.of_checkpoint(here, actor, a, checkpoint) returns x
      and lot_view.of_checkpoint(there, actor, b, checkpoint) returns y {
    identical(x, y)
  }

  same_sums(actor, a, b)
  prove every it: Reading {
    if lot_view.of_reading(here, actor, a, it) returns x
        and lot_view.of_reading(there, actor, b, it) returns y {
      identical(x, y)
    }
  } by {
    same_reading(here, there, actor, a, b, it)
  }
}

pub proof fn same_view(
  here: State,
  there: State,
  actor: Actor,
  own: [Reading],
  number: Int,
  a: Lot,
  b: Lot,
) {
  require are_alike(actor, a, b), identical(here.families, there.families)

  claim if lot_view.of(here, actor, own, number, a) returns x
      and lot_view.of(there, actor, own, number, b) returns y {
    identical(x, y)
  }

  same_sums(actor, a, b)
  prove every action: Action {
    identical(access.refusal(actor, own, a, action), access.refusal(actor, own, b, action))
  } by {
    same_refusal(actor, own, a, b, action)
  }

  if lot_view.of(here, actor, own, number, a) returns x
      and lot_view.of(there, actor, own, number, b) returns y {
    prove x.stages.size == 3 and y.stages.size == 3
    prove every i in 0..3 { identical(x.stages[i], y.stages[i]) } by {
      same_stage(here, there, actor, a, b, Stage.all[i])
    }

    prove identical(x.stages, y.stages)
    prove every i in 0..4 { identical(x.checkpoints[i], y.checkpoints[i]) } by {
      same_checkpoint(here, there, actor, a, b, Checkpoint.all[i])
    }

    prove identical(x.checkpoints, y.checkpoints)
    filter_same(
      actions.all(a.ledger.waiting),
      it => access.refusal(actor, own, a, it) is none,
      it => access.refusal(actor, own, b, it) is none,
    )
    prove identical(x.allowed, y.allowed)
  }
}

pub proof fn same_lot(here: State, there: State, actor: Actor, number: Int) {
  require books_are_alike(actor, here, there)

  claim lots_are_alike(
    actor,
    access.read_lot(here, actor, number),
    access.read_lot(there, actor, number),
  )
  prove lots_are_alike(actor, here.saved_lot(number), there.saved_lot(number))
}

pub proof fn same_readings_by(user: User, here: State, there: State, number: Int) {
  spec actor = here.actor(user.id, user.role)

  require books_are_alike(actor, here, there)

  claim if access.readings_by(here, user, number) returns x
      and access.readings_by(there, user, number) returns y {
    identical(x, y)
  }

  same_lot(here, there, actor, number)
  prove secrecy.histories_are_alike(actor, here, there, number)
  same_results(
    access.read_history(here, actor, number),
    it => access.reading_by(user, it),
    access.read_history(there, actor, number),
    it => access.reading_by(user, it),
  )
}

pub proof fn same_one(user: User, here: State, there: State, number: Int) {
  spec actor = here.actor(user.id, user.role)

  require books_are_alike(actor, here, there)

  claim (access.read_lot(here, actor, number) is none)
    == (access.read_lot(there, actor, number) is none)
  claim if lots.one(user, here, number) returns x and lots.one(user, there, number) returns y {
    identical(x, y)
  }

  same_lot(here, there, actor, number)
  if here.saved_lot(number) is some(a) and there.saved_lot(number) is some(b) {
    same_readings_by(user, here, there, number)
    same_view(here, there, actor, access.readings_by(here, user, number), number, a, b)
  }
}

pub proof fn same_lines(user: User, here: State, there: State, number: Int) {
  spec actor = here.actor(user.id, user.role)

  require books_are_alike(actor, here, there)

  claim (access.read_lot(here, actor, number) is none)
    == (access.read_lot(there, actor, number) is none)
  claim if history.lines(user, here, number) returns x
      and history.lines(user, there, number) returns y {
    identical(x, y)
  }

  same_lot(here, there, actor, number)
  prove secrecy.histories_are_alike(actor, here, there, number)
  if history.lines(user, here, number) returns x and history.lines(user, there, number) returns y {
    prove x.size == y.size
    prove every i in 0..x.size { identical(x[i], y[i]) }
  }
}

// All that a mutation looks at before it refuses.
pub proof fn same_grounds(user: User, here: State, there: State, number: Int) {
  spec actor = here.actor(user.id, user.role)
  spec own = access.readings_by(here, user, number)

  require books_are_alike(actor, here, there)

  claim identical(own, access.readings_by(there, user, number))
  claim lots_are_alike(
    actor,
    access.read_lot(here, actor, number),
    access.read_lot(there, actor, number),
  )
  claim if access.read_lot(here, actor, number) is some(a)
      and access.read_lot(there, actor, number) is some(b) {
    identical(lot_view.due(a), lot_view.due(b))
      and losses.pellets_left(a) == losses.pellets_left(b)
      and every it: Action { identical(actions.refusal(a, it), actions.refusal(b, it)) }
      and every it: Stage { identical(lot_view.of_loss(a, it), lot_view.of_loss(b, it)) }
      and every it: Action {
        identical(access.refusal(actor, own, a, it), access.refusal(actor, own, b, it))
      }
  }

  same_readings_by(user, here, there, number)
  same_lot(here, there, actor, number)
  if access.read_lot(here, actor, number) is some(a)
      and access.read_lot(there, actor, number) is some(b) {
    same_sums(actor, a, b)
    prove every it: Action {
      identical(access.refusal(actor, own, a, it), access.refusal(actor, own, b, it))
        and identical(actions.refusal(a, it), actions.refusal(b, it))
    } by {
      same_refusal(actor, own, a, b, it)
    }
  }
}

pub proof fn same_results<T: Exact, U: Exact>(xs: [T], f: fn(T) -> U?, ys: [T], g: fn(T) -> U?) {
  require xs.size == ys.size, every i in 0..xs.size { identical(f(xs[i]), g(ys[i])) }

  claim identical(xs.filter_map(f), ys.filter_map(g))
  prove identical(xs.map(f), ys.map(g))
}
