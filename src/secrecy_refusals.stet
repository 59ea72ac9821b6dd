// Proves that a waiting weight can't be guessed at through a mutation: whether one is refused, and
// what it says then, is the same in two books that are alike. Nothing calls this code.
import calls { CallError, Seen }
import error
import server/backend { Tx, User }
import ../share/amounts { Amount, Weight }
import ../share/checkpoints { Checkpoint, Reading }
import ../share/stages { Stage }
import ./history
import ./ledger { Deal, Snapshot }
import ./lot_record { Remark, Ruling }
import ./lot_view { Due, LossView }
import ./lots
import ./mediation
import ./payouts
import ./sales
import ./secrecy { books_are_alike }
import ./secrecy_lemmas { same_grounds }
import ./state { State }
import ./weighing

pub fn no_refusal_tells(
  user: User,
  edit here: State,
  edit there: State,
  edit tx: Tx,
  number: Int,
  request: Request,
) -> ProofOnly<Bool> fails nothing {
  proved require books_are_alike(here.actor(user.id, user.role), here, there)
  claim result

  // One proof for every mutation would be too long a search.
  match request {
    :record(_, _, _) | :rule(_, _, _) | :settle(_, _, _, _) =>
      same_for_weights(user, edit here, edit there, edit tx, number, request)
    :sell(_, _) | :correct(_, _, _) =>
      same_for_new_sales(user, edit here, edit there, edit tx, number, request)
    :withdraw(_, _, _) | :write_off(_, _) =>
      same_for_unsold_pellets(user, edit here, edit there, edit tx, number, request)
    :release(_) => same_for_payouts(user, edit here, edit there, edit tx, number, request)
    :confirm(_, _) => same_for_receipts(user, edit here, edit there, edit tx, number, request)
    :reassign(_, _, _) | :cancel(_) | :add_note(_) =>
      same_for_the_lot(user, edit here, edit there, edit tx, number, request)
  }
}

// Every mutation that reads a lot. None of them has a result.
pub type Request =
  | record(reading: Reading, seen: Seen<Weight?>, weight: Weight)
  | rule(checkpoint: Checkpoint, seen: Seen<Ruling?>, ruling: Ruling)
  | settle(stage: Stage, seen: Seen<LossView>, deduction: Amount, reason: Remark)
  | sell(seen: Seen<Snapshot>, deal: Deal)
  | correct(sale_number: Int, seen: Seen<Snapshot>, deal: Deal)
  | withdraw(sale_number: Int, seen: Seen<Snapshot>, reason: Remark)
  | write_off(seen: Seen<Snapshot>, reason: Remark)
  | release(seen: Seen<Due?>)
  | confirm(payout_number: Int, stage: Stage)
  | reassign(stage: Stage, seen: Seen<Text>, family_id: Text)
  | cancel(reason: Remark)
  | add_note(text: Remark)

type Outcome = saved | refused(CallError) | failed(error.Error)

fn outcome(user: User, edit db: State, edit tx: Tx, number: Int, request: Request) -> Outcome {
  send(user, edit db, edit tx, number, request) catch problem {
    match problem {
      CallError(refusal) => return :refused(refusal)
      error.Error(failure) => return :failed(failure)
    }
  }

  :saved
}

fn send(user: User, edit db: State, edit tx: Tx, number: Int, request: Request) {
  match request {
    :record(reading, seen, weight) =>
      weighing.record(user, edit db, edit tx, number, reading, seen, weight)
    :rule(checkpoint, seen, ruling) =>
      mediation.rule(user, edit db, edit tx, number, checkpoint, seen, ruling)
    :settle(stage, seen, deduction, reason) =>
      mediation.settle(user, edit db, edit tx, number, stage, seen, deduction, reason)
    :sell(seen, deal) => sales.record(user, edit db, edit tx, number, seen, deal)
    :correct(sale_number, seen, deal) =>
      sales.correct(user, edit db, edit tx, number, sale_number, seen, deal)
    :withdraw(sale_number, seen, reason) =>
      sales.withdraw(user, edit db, edit tx, number, sale_number, seen, reason)
    :write_off(seen, reason) => sales.write_off(user, edit db, edit tx, number, seen, reason)
    :release(seen) => payouts.release(user, edit db, edit tx, number, seen)
    :confirm(payout_number, stage) =>
      payouts.confirm(user, edit db, edit tx, number, payout_number, stage)
    :reassign(stage, seen, id) => lots.reassign(user, edit db, edit tx, number, stage, seen, id)
    :cancel(reason) => lots.cancel(user, edit db, edit tx, number, reason)
    :add_note(text) => history.add_note(user, edit db, edit tx, number, text)
  }
}

fn same_for_weights(
  user: User,
  edit here: State,
  edit there: State,
  edit tx: Tx,
  number: Int,
  request: Request,
) -> ProofOnly<Bool> fails nothing {
  proved require books_are_alike(here.actor(user.id, user.role), here, there)
  proved require request is :record(_, _, _) | :rule(_, _, _) | :settle(_, _, _, _)
  claim result

  proof same_grounds(user, here, there, number)
  first = outcome(user, edit here, edit tx, number, request)
  second = outcome(user, edit there, edit tx, number, request)
  proof_only(identical(first, second))
}

fn same_for_new_sales(
  user: User,
  edit here: State,
  edit there: State,
  edit tx: Tx,
  number: Int,
  request: Request,
) -> ProofOnly<Bool> fails nothing {
  proved require books_are_alike(here.actor(user.id, user.role), here, there)
  proved require request is :sell(_, _) | :correct(_, _, _)
  claim result

  proof same_grounds(user, here, there, number)
  first = outcome(user, edit here, edit tx, number, request)
  second = outcome(user, edit there, edit tx, number, request)
  proof_only(identical(first, second))
}

fn same_for_unsold_pellets(
  user: User,
  edit here: State,
  edit there: State,
  edit tx: Tx,
  number: Int,
  request: Request,
) -> ProofOnly<Bool> fails nothing {
  proved require books_are_alike(here.actor(user.id, user.role), here, there)
  proved require request is :withdraw(_, _, _) | :write_off(_, _)
  claim result

  proof same_grounds(user, here, there, number)
  first = outcome(user, edit here, edit tx, number, request)
  second = outcome(user, edit there, edit tx, number, request)
  proof_only(identical(first, second))
}

fn same_for_payouts(
  user: User,
  edit here: State,
  edit there: State,
  edit tx: Tx,
  number: Int,
  request: Request,
) -> ProofOnly<Bool> fails nothing {
  proved require books_are_alike(here.actor(user.id, user.role), here, there)
  proved require request is :release(_)
  claim result

  proof same_grounds(user, here, there, number)
  first = outcome(user, edit here, edit tx, number, request)
  second = outcome(user, edit there, edit tx, number, request)
  proof_only(identical(first, second))
}

fn same_for_receipts(
  user: User,
  edit here: State,
  edit there: State,
  edit tx: Tx,
  number: Int,
  request: Request,
) -> ProofOnly<Bool> fails nothing {
  proved require books_are_alike(here.actor(user.id, user.role), here, there)
  proved require request is :confirm(_, _)
  claim result

  proof same_grounds(user, here, there, number)
  first = outcome(user, edit here, edit tx, number, request)
  second = outcome(user, edit there, edit tx, number, request)
  proof_only(identical(first, second))
}

fn same_for_the_lot(
  user: User,
  edit here: State,
  edit there: State,
  edit tx: Tx,
  number: Int,
  request: Request,
) -> ProofOnly<Bool> fails nothing {
  proved require books_are_alike(here.actor(user.id, user.role), here, there)
  proved require request is :reassign(_, _, _) | :cancel(_) | :add_note(_)
  claim result

  proof same_grounds(user, here, there, number)
  first = outcome(user, edit here, edit tx, number, request)
  second = outcome(user, edit there, edit tx, number, request)
  proof_only(identical(first, second))
}
