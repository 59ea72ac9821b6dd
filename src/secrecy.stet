// Proves that no reply gives away a weight that's waiting for the other family's. It compares two
// books that differ only in such figures. Nothing calls this code.
import calls { CallError }
import error
import extra/data_table
import server/backend { Now, User }
import ../share/checkpoints { Reading }
import ./history
import ./lot_lists
import ./lot_record { Entry, Lot }
import ./lot_view { LotView }
import ./lots
import ./money
import ./report
import ./secrecy_lemmas
import ./secrecy_lists
import ./state { Actor, State }

pub proof fn no_query_tells(user: User, here: State, there: State, query: Query) {
  require books_are_alike(here.actor(user.id, user.role), here, there)

  claim if outcome(user, here, query) returns x and outcome(user, there, query) returns y {
    identical(x, y)
  }

  if query is :lot(number) { secrecy_lemmas.same_one(user, here, there, number) }
  if query is :history(number) { secrecy_lemmas.same_lines(user, here, there, number) }
  if query is :unfinished { secrecy_lists.same_unfinished(user, here, there) }
  if query is :page(wanted) { secrecy_lists.same_page(user, here, there, wanted) }
  if query is :balances { secrecy_lists.same_balances(user, here, there) }
  if query is :debts { secrecy_lists.same_debts(user, here, there) }
  if query is :report(now, period) { secrecy_lists.same_report(user, here, there, now, period) }
}

// Every query that reads a lot.
pub type Query =
  | lot(number: Int)
  | history(number: Int)
  | unfinished
  | page(data_table.Query)
  | balances
  | debts
  | report(now: Now, period: report.Period)

type Outcome =
  | lot(LotView)
  | history(List<history.Line>)
  | unfinished(List<LotView>)
  | page(data_table.ServerPage<lot_lists.Row>)
  | balances(List<money.Balance>)
  | debts(List<money.Debt>)
  | report(report.Report)
  | refused(CallError)
  | failed(error.Error)

fn outcome(user: User, db: State, query: Query) -> Outcome fails nothing {
  reply(user, db, query) catch problem {
    match problem {
      CallError(refusal) => :refused(refusal)
      error.Error(failure) => :failed(failure)
    }
  }
}

fn reply(user: User, db: State, query: Query) -> Outcome {
  match query {
    :lot(number) => :lot(lots.one(user, db, number))
    :history(number) => :history(history.lines(user, db, number))
    :unfinished => :unfinished(lot_lists.unfinished(user, db))
    :page(wanted) => :page(lot_lists.page(user, db, wanted))
    :balances => :balances(money.balances(user, db))
    :debts => :debts(money.debts(user, db))
    :report(now, period) => :report(report.over(user, db, now, period))
  }
}

// NOTES.md's rule, stated apart from access.stet.
pub spec fn is_secret(actor: Actor, lot: Lot, reading: Reading) -> Bool {
  Lot { weights, families, .. } = lot
  match reading {
    :sorting_out => weights.washing_in is none and actor != :family(families.sorting)
    :washing_in => weights.sorting_out is none and actor != :family(families.washing)
    :washing_out => weights.pelleting_in is none and actor != :family(families.washing)
    :pelleting_in => weights.washing_out is none and actor != :family(families.pelleting)
    :sorting_in | :pelleting_out => false
  }
}

pub spec fn are_alike(actor: Actor, a: Lot, b: Lot) -> Bool {
  identical(b, Lot { ..a, weights: b.weights }) and every reading: Reading {
    if is_secret(actor, a, reading) {
      (a.weights.at(reading) is none) == (b.weights.at(reading) is none)
    } else {
      a.weights.at(reading) == b.weights.at(reading)
    }
  }
}

// A corrected figure stays in the history, and is as secret as the one that replaced it.
pub spec fn lines_are_alike(actor: Actor, lot: Lot, a: Entry, b: Entry) -> Bool {
  if a.event is :weighed(reading, _) and is_secret(actor, lot, reading) {
    b.event is :weighed(other, _)
      and other == reading
      and identical(b, Entry { ..a, event: b.event })
  } else {
    identical(a, b)
  }
}

pub spec fn books_are_alike(actor: Actor, here: State, there: State) -> Bool {
  identical(here.names, there.names)
    and identical(here.account_numbers, there.account_numbers)
    and identical(here.families, there.families)
    and identical(here.memberships, there.memberships)
    and identical(here.editions, there.editions)
    and here.lots.all().keys() == there.lots.all().keys()
    and every number: Int {
      lots_are_alike(actor, here.saved_lot(number), there.saved_lot(number))
    }
    and every number: Int { histories_are_alike(actor, here, there, number) }
}

pub spec fn lots_are_alike(actor: Actor, first: Lot?, second: Lot?) -> Bool {
  (some(a), some(b)) = (first, second) else return first is none and second is none
  are_alike(actor, a, b)
}

pub spec fn histories_are_alike(actor: Actor, here: State, there: State, number: Int) -> Bool {
  opaque
  lot = here.saved_lot(number) else return true
  (xs, ys) = (here.saved_history(number), there.saved_history(number))
  xs.size == ys.size and every i in 0..xs.size { lines_are_alike(actor, lot, xs[i], ys[i]) }
}
