// The steps of the proof in secrecy.stet for the queries that go through many lots.
import extra/data_table
import server/backend { Now, User }
import ./access
import ./lot_lists
import ./lot_record { Lot }
import ./money
import ./report
import ./secrecy { are_alike, books_are_alike }
import ./secrecy_lemmas { same_lot, same_readings_by, same_results, same_sums, same_view }
import ./state { Actor, State }

spec fn lists_are_alike(actor: Actor, xs: [(Int, Lot)], ys: [(Int, Lot)]) -> Bool {
  xs.size == ys.size
    and every i in 0..xs.size { xs[i].0 == ys[i].0 and are_alike(actor, xs[i].1, ys[i].1) }
}

proof fn same_lots_among(here: State, there: State, actor: Actor, numbers: [Int]) {
  require books_are_alike(actor, here, there)

  claim lists_are_alike(
    actor,
    numbers.filter_map(number => some((number, try access.read_lot(here, actor, number)))),
    numbers.filter_map(number => some((number, try access.read_lot(there, actor, number)))),
  )

  if numbers.last() is some(last) {
    same_lots_among(here, there, actor, numbers[..numbers.size - 1])
    same_lot(here, there, actor, last)
  }
}

proof fn same_lots(here: State, there: State, actor: Actor) {
  require books_are_alike(actor, here, there)
  require here.lots.all().keys() == there.lots.all().keys()

  claim if access.lots(here, actor) returns xs and access.lots(there, actor) returns ys {
    lists_are_alike(actor, xs, ys)
  }

  same_lots_among(here, there, actor, here.lots.all().keys())
}

proof fn same_unfinished_among(actor: Actor, xs: [(Int, Lot)], ys: [(Int, Lot)]) {
  require lists_are_alike(actor, xs, ys)

  claim lists_are_alike(actor, unfinished_among(actor, xs), unfinished_among(actor, ys))

  if xs.size > 0 {
    last = xs.size - 1
    same_unfinished_among(actor, xs[..last], ys[..last])
    prove are_alike(actor, xs[last].1, ys[last].1)
    prove lot_lists.awaits_receipt(actor, xs[last].1) == lot_lists.awaits_receipt(actor, ys[last].1)
  }
}

spec fn unfinished_among(actor: Actor, lots: [(Int, Lot)]) -> [(Int, Lot)] {
  lots.filter(((_, lot)) => lot.outcome is :open or lot_lists.awaits_receipt(actor, lot))
}

pub proof fn same_unfinished(user: User, here: State, there: State) {
  spec actor = here.actor(user.id, user.role)

  require books_are_alike(actor, here, there)

  claim if lot_lists.unfinished(user, here) returns x
      and lot_lists.unfinished(user, there) returns y {
    identical(x, y)
  }

  if lot_lists.unfinished(user, here) returns x and lot_lists.unfinished(user, there) returns y {
    same_lots(here, there, actor)
    (xs, ys) = (access.lots(here, actor), access.lots(there, actor))
    prove lists_are_alike(actor, xs, ys)
    same_unfinished_among(actor, xs, ys)
    (left, right) = (unfinished_among(actor, xs), unfinished_among(actor, ys))
    prove x.size == left.size and y.size == right.size
    prove every i in 0..x.size { identical(x[i], y[i]) } by {
      same_readings_by(user, here, there, left[i].0)
      own = access.readings_by(here, user, left[i].0)
      same_view(here, there, actor, own, left[i].0, left[i].1, right[i].1)
    }
  }
}

proof fn same_row(here: State, there: State, actor: Actor, number: Int, a: Lot, b: Lot) {
  require are_alike(actor, a, b), identical(here.families, there.families)

  claim if lot_lists.row_of(here, actor, number, a) returns x
      and lot_lists.row_of(there, actor, number, b) returns y {
    identical(x, y)
  }

  same_sums(actor, a, b)
}

pub proof fn same_page(user: User, here: State, there: State, query: data_table.Query) {
  spec actor = here.actor(user.id, user.role)

  require books_are_alike(actor, here, there)

  claim if lot_lists.page(user, here, query) returns x
      and lot_lists.page(user, there, query) returns y {
    identical(x, y)
  }

  if lot_lists.page(user, here, query) returns _ and lot_lists.page(user, there, query) returns _ {
    same_lots(here, there, actor)
    (xs, ys) = (access.lots(here, actor), access.lots(there, actor))
    prove lists_are_alike(actor, xs, ys)
    prove every i in 0..xs.size {
      identical(
        lot_lists.row_of(here, actor, xs[i].0, xs[i].1),
        lot_lists.row_of(there, actor, ys[i].0, ys[i].1),
      )
    } by {
      same_row(here, there, actor, xs[i].0, xs[i].1, ys[i].1)
    }

    prove identical(
      xs.map(((number, lot)) => lot_lists.row_of(here, actor, number, lot)),
      ys.map(((number, lot)) => lot_lists.row_of(there, actor, number, lot)),
    )
  }
}

proof fn same_shares(here: State, there: State, actor: Actor, a: Lot, b: Lot) {
  require are_alike(actor, a, b), identical(here.families, there.families)

  claim if money.shares_of(here, actor, a) returns x
      and money.shares_of(there, actor, b) returns y {
    identical(x, y)
  }

  same_sums(actor, a, b)
}

pub proof fn same_balances(user: User, here: State, there: State) {
  spec actor = here.actor(user.id, user.role)

  require books_are_alike(actor, here, there)

  claim if money.balances(user, here) returns x and money.balances(user, there) returns y {
    identical(x, y)
  }

  if money.balances(user, here) returns _ and money.balances(user, there) returns _ {
    same_lots(here, there, actor)
    (xs, ys) = (access.lots(here, actor), access.lots(there, actor))
    prove lists_are_alike(actor, xs, ys)
    prove every i in 0..xs.size {
      identical(money.shares_of(here, actor, xs[i].1), money.shares_of(there, actor, ys[i].1))
    } by {
      same_shares(here, there, actor, xs[i].1, ys[i].1)
    }

    flat_map_same(
      xs,
      ((_, lot)) => money.shares_of(here, actor, lot),
      ys,
      ((_, lot)) => money.shares_of(there, actor, lot),
    )
  }
}

proof fn same_debts_of(here: State, there: State, actor: Actor, number: Int, a: Lot, b: Lot) {
  require are_alike(actor, a, b), identical(here.families, there.families)

  claim if money.debts_of(here, actor, number, a) returns x
      and money.debts_of(there, actor, number, b) returns y {
    identical(x, y)
  }

  same_sums(actor, a, b)
}

pub proof fn same_debts(user: User, here: State, there: State) {
  spec actor = here.actor(user.id, user.role)

  require books_are_alike(actor, here, there)

  claim if money.debts(user, here) returns x and money.debts(user, there) returns y {
    identical(x, y)
  }

  if money.debts(user, here) returns _ and money.debts(user, there) returns _ {
    same_lots(here, there, actor)
    (xs, ys) = (access.lots(here, actor), access.lots(there, actor))
    prove lists_are_alike(actor, xs, ys)
    prove every i in 0..xs.size {
      identical(
        money.debts_of(here, actor, xs[i].0, xs[i].1),
        money.debts_of(there, actor, ys[i].0, ys[i].1),
      )
    } by {
      same_debts_of(here, there, actor, xs[i].0, xs[i].1, ys[i].1)
    }

    flat_map_same(
      xs,
      ((number, lot)) => money.debts_of(here, actor, number, lot),
      ys,
      ((number, lot)) => money.debts_of(there, actor, number, lot),
    )
  }
}

proof fn same_figures(
  here: State,
  there: State,
  actor: Actor,
  start: Moment,
  number: Int,
  a: Lot,
  b: Lot,
) {
  require are_alike(actor, a, b), identical(here.families, there.families)

  claim if report.figures_of(here, start, number, a) returns x
      and report.figures_of(there, start, number, b) returns y {
    identical(x, y)
  }

  same_sums(actor, a, b)
}

pub proof fn same_report(user: User, here: State, there: State, now: Now, period: report.Period) {
  spec actor = here.actor(user.id, user.role)

  require books_are_alike(actor, here, there)

  claim if report.over(user, here, now, period) returns x
      and report.over(user, there, now, period) returns y {
    identical(x, y)
  }

  if report.over(user, here, now, period) returns _
      and report.over(user, there, now, period) returns _ {
    same_lots(here, there, actor)
    (xs, ys) = (access.lots(here, actor), access.lots(there, actor))
    prove lists_are_alike(actor, xs, ys)
    start = now - 24h * report.days(period)
    prove every i in 0..xs.size {
      identical(
        report.figures_of(here, start, xs[i].0, xs[i].1),
        report.figures_of(there, start, ys[i].0, ys[i].1),
      )
    } by {
      same_figures(here, there, actor, start, xs[i].0, xs[i].1, ys[i].1)
    }

    same_results(
      xs,
      ((number, lot)) => report.figures_of(here, start, number, lot),
      ys,
      ((number, lot)) => report.figures_of(there, start, number, lot),
    )
  }
}
