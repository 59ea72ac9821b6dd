// Who may see and do what. Queries and mutations get their rows from these functions, and don't
// test the user themselves.
import calls { CallError, Seen }
import server/backend { User }
import server/private_rows
import ../share/checkpoints { Reading }
import ../share/stages { Stage }
import ./actions { Action }
import ./lot_record { Entry, Lot }
import ./state { Actor, State }

// Anyone can create an account, so that alone opens nothing.
pub fn insider(db: State, user: User) -> Actor {
  actor = db.actor(user.id, user.role)
  if actor is :newcomer {
    fail calls.forbidden("A mediator has to place you in a family first.")
  }

  actor
}

pub fn is_mediator(db: State, user: User) -> Bool { db.actor(user.id, user.role) is :mediator }

// Returns none unless the actor is a mediator, or in one of the lot's three families.
pub fn read_lot(db: State, actor: Actor, number: Int) -> Lot? {
  claim if result is some(found) {
    actor is :mediator or any stage: Stage { actor == :family(found.families.at(stage)) }
  }

  stored = try db.lots.get(number)
  saved = try stored.read(private_rows.read_as(state.book_owner))
  match actor {
    :mediator => saved
    :family(id) if saved.involves(id) => saved
    :family(_) | :newcomer => none
  }
}

pub fn lot(db: State, actor: Actor, number: Int) -> Lot {
  read_lot(db, actor, number) else fail calls.not_found("There's no such lot in your book.")
}

// Every lot that the actor may see, with its number. The oldest is first.
pub fn lots(db: State, actor: Actor) -> List<(Int, Lot)> {
  db.lots.all().keys().filter_map(number => some((number, try read_lot(db, actor, number))))
}

pub fn read_history(db: State, actor: Actor, number: Int) -> List<Entry> {
  claim if read_lot(db, actor, number) is none { result.is_empty() }
  claim if read_lot(db, actor, number) is not none { identical(result, db.saved_history(number)) }

  if read_lot(db, actor, number) is none { return [] }
  db.lines(number, private_rows.read_as(state.book_owner))
}

// The weights of a lot that this account has recorded or corrected, for whichever family. They no
// longer matter once all six are in, so a long list of finished lots doesn't read their histories.
pub fn readings_by(db: State, user: User, number: Int) -> List<Reading> {
  actor = db.actor(user.id, user.role)
  if read_lot(db, actor, number)?.next_checkpoint() is none { return [] }
  read_history(db, actor, number).filter_map(entry => reading_by(user, entry))
}

pub fn reading_by(user: User, entry: Entry) -> Reading? {
  if entry.user_id == user.id and entry.event is :weighed(reading, _) { reading } else { none }
}

// Returns the id of the family that would open a lot.
pub fn sorters(db: State, user: User) -> Text {
  if insider(db, user) is :family(id) and db.families.get(id)?.trade == :sorting { return id }
  fail calls.forbidden("Only a sorting family can open a lot.")
}

// Returns the lot if the user may do this to it now. Otherwise the page shows why they may not.
pub fn lot_for(db: State, user: User, number: Int, action: Action) -> Lot {
  claim if succeeds { is_granted(db, user, number, action, result) }

  (actor, saved) = lot_entrusted_to(db, user, number, action)
  if turn_refusal(actor, readings_by(db, user, number), saved, action) is some(reason) {
    fail reason
  }

  saved
}

// The same for a request about a lot's sales, whose screen has to have seen what `shown` gives now.
// An old screen is told so before any other reason but who is asking, since "Nothing is left to
// sell" wouldn't tell someone that a relative has entered the same sale.
pub fn lot_as_seen<T: Equal>(
  db: State,
  user: User,
  number: Int,
  action: Action,
  seen: Seen<T>,
  shown: fn(Lot) -> T,
) -> Lot {
  proved require action is not :weigh(_)
  claim if succeeds { is_granted(db, user, number, action, result) }

  (_, saved) = lot_entrusted_to(db, user, number, action)
  seen.check_unchanged(shown(saved))
  actions.check(saved, action)
  saved
}

spec fn is_granted(db: State, user: User, number: Int, action: Action, granted: Lot) -> Bool {
  identical(db.saved_lot(number), some(granted))
    and actor_refusal(db.actor(user.id, user.role), granted, action) is none
    and actions.refusal(granted, action) is none
}

// Fails unless it's for this user to do this to the lot, whether or not the time is right.
fn lot_entrusted_to(db: State, user: User, number: Int, action: Action) -> (Actor, Lot) {
  actor = insider(db, user)
  saved = lot(db, actor, number)
  if actor_refusal(actor, saved, action) is some(reason) { fail reason }
  (actor, saved)
}

// The page is sent these answers too, so it offers only what the server would allow.
pub fn refusal(actor: Actor, own_readings: [Reading], saved: Lot, action: Action) -> CallError? {
  if actor_refusal(actor, saved, action) is some(reason) { return reason }
  turn_refusal(actor, own_readings, saved, action)
}

// Why someone can't do this now, though it's for their family or their role to do.
fn turn_refusal(actor: Actor, own_readings: [Reading], saved: Lot, action: Action) -> CallError? {
  if action is :weigh(reading) and needs_relative(actor, own_readings, saved, reading) {
    return calls.forbidden(
      "You recorded the other family's weight at this handover, so a relative has to record this one."
    )
  }

  actions.refusal(saved, action)
}

// Whether their family may record this weight now, but they can't, since they gave the other side's
// before they were moved to it.
pub fn needs_relative(actor: Actor, own_readings: [Reading], saved: Lot, reading: Reading) -> Bool {
  own_readings.any(own => own.checkpoint == reading.checkpoint and own != reading)
    and works_on(actor, saved, reading.stage)
    and actions.refusal(saved, :weigh(reading)) is none
}

fn actor_refusal(actor: Actor, saved: Lot, action: Action) -> CallError? {
  match action {
    :weigh(reading) if works_on(actor, saved, reading.stage) => none
    :weigh(_) => calls.forbidden("Only that family can record its own weight.")
    :confirm(stage) if works_on(actor, saved, stage) => none
    :confirm(_) => calls.forbidden("Only that family can say that its share came.")
    :correct_sale(number)
      if actor is not :mediator and saved.ledger.was_entered_by_mediator(number) =>
        calls.forbidden("A mediator entered this sale, so only a mediator can correct it.")
    :sell | :correct_sale(_) if actor is :mediator or works_on(actor, saved, :pelleting) => none
    :sell | :correct_sale(_) =>
      calls.forbidden("Only the pellet makers or a mediator can record the sale.")
    :rule(_) | :settle(_) | :withdraw_sale | :pay_out | :write_off | :reassign(_) | :cancel =>
      unless_mediator(actor)
  }
}

fn unless_mediator(actor: Actor) -> CallError? {
  if actor is :mediator { none } else { calls.forbidden("Only a mediator can do that.") }
}

pub fn works_on(actor: Actor, saved: Lot, stage: Stage) -> Bool {
  actor == :family(saved.families.at(stage))
}

// Whether this stage's share counts toward the totals that the actor is shown.
pub fn follows(actor: Actor, saved: Lot, stage: Stage) -> Bool {
  actor is :mediator or works_on(actor, saved, stage)
}

// Two weights are only worth more than one if the second wasn't copied from the first.
pub fn may_see_weight(actor: Actor, saved: Lot, reading: Reading) -> Bool {
  saved.is_weighed(reading.checkpoint) or works_on(actor, saved, reading.stage)
}
