// What the server saves, and the rules that it follows. Rows are held in memory, and each change is
// synced to a log on disk before the reply is sent.
import server/members
import server/private_rows { Private, Reader }
import server/saved_state
import server/store
import ../share/agreement { Terms }
import ../share/stages { Stage }
import ./history_rules
import ./lot_record { Entry, Lot }
import ./lot_rules { Change }
import ./roles { Role }

// A form shows the message that follows each `where`.
pub type UserName = Text
  where not it.is_blank() and it.char_count() <= 100, "Enter a name of up to 100 characters."

pub type FamilyName = Text
  where not it.is_blank() and it.char_count() <= 40, "Enter a name of up to 40 characters."

pub data Family { name: FamilyName, trade: Stage }

pub data Edition { terms: Terms, user_id: Text, at: Moment }

// Whom someone acts for. A newcomer has an account, but no family yet.
pub type Actor = mediator | family(id: Text) | newcomer

pub type State {
  // By user id. Show these to others, and not email addresses.
  pub names: store.Table<Text, UserName> = store.Table(),
  // By user id. A row outlasts its account, so that its number isn't given to another.
  pub account_numbers: store.Table<Text, Int, store.InMemory, NumberIndexes> = store.Table(),
  pub families: store.Table<Text, Family> = store.Table(),  // by id
  pub memberships: store.Table<Text, Text> = store.Table(),  // a family's id, by user id
  pub editions: store.Table<Int, Edition> = store.Table(),  // of the terms, counting from 1
  pub lots: store.Table<Int, Private<Lot>> = store.Table(),  // by number
  pub history: store.Table<(Int, Int), Private<Entry>> = store.Table(),  // by lot and line
}

// Three families share each lot, so none of them owns its rows. access.stet decides who reads them.
pub const book_owner = "book"

pub State is store.Tables

pub data NumberIndexes { number: store.Index<Int> }

pub NumberIndexes is store.Indexes<Text, Int> {
  fn add_keys(edit self, _user_id: Text, number: Int) { @number.add_unique(number) }
}

pub fn State.actor(self, user_id: Str, rank: Int) -> Actor {
  // The rules and the mutations both call this, so only these claims would notice a mistake in it.
  claim (result is :mediator) == (rank >= 1 and @memberships.row(user_id) is none)
  claim if result is :family(family_id) { @memberships.row(user_id) == family_id }

  // The family comes first, so that no rank lets anyone settle their own family's loss.
  if @memberships.get(user_id) is some(id) { return :family(id) }
  if roles.mediates(rank) { :mediator } else { :newcomer }
}

pub fn State.current_terms(self) -> Terms? {
  // The rules call this too. They number the editions in order, so this is the newest.
  claim result == @editions.row(@editions.count_in(:all))?.terms

  @editions.get(@editions.size())?.terms
}

// A lot's history, oldest first.
pub fn State.lines(self, number: Int, reader: Reader) -> List<Entry> {
  @history.all().under(number).values().filter_map(stored => some(copy try stored.read(reader)))
}

// For claims, which have to say what's saved whoever is asking.
pub spec fn State.saved_lot(self, number: Int) -> Lot? {
  @lots.row(number)?.read(private_rows.read_as(book_owner))
}

pub spec fn State.saved_line(self, key: (Int, Int)) -> Entry? {
  @history.row(key)?.read(private_rows.read_as(book_owner))
}

pub spec fn State.saved_history(self, number: Int) -> List<Entry> {
  reader = private_rows.read_as(book_owner)
  @history.all().under(number).values().filter_map(stored => some(copy try stored.read(reader)))
}

pub const database = saved_state.Database<State>.new()

// Users sign in with an email address that they've shown is theirs. Their session is in a cookie.
pub const store_options: saved_state.Options = saved_state.Options {
  members: members.Options {
    token_transport: :cookie,
    names: :confirmed_emails,
    // So that an admin who leaves can be removed by another. Any admin can then demote or disable
    // the rest, so say that in your README.
    top_role: Role.admin.rank(),
  },
}

pub State is saved_state.Stored {
  keeps_members = true
  keeps_jobs = true
  staff_role = Role.mediator.rank()  // The lowest rank for an export that takes `Staff`.

  // This runs after every change, and nothing is saved if a rule is broken. Each `proved require`
  // also has `stet prove` show that no mutation can break that rule.
  fn rules(before: State, after: State, edit tx: saved_state.Tx) {
    State { names, account_numbers, families, memberships, editions, lots, history } = after
    (author, time, is_mediator) = (copy tx.user_id, tx.now, roles.mediates(tx.role))

    only_own_name = names.all_changes(before.names, (user_id, _, _) => user_id == tx.user_id)
    tx.guard_rule("only a mediator can set someone else's name", only_own_name or is_mediator)

    numbers_last = account_numbers.all_old_rows(before.account_numbers, _ => false)
      and names.all_changes(before.names, (user_id, _, name) => {
        name is none or account_numbers.has(user_id)
      })

    kept_numbers = tx.keeps_rule("a name comes with a number, which never changes", numbers_last)
    proved require kept_numbers

    families_last = families.all_changes(before.families, (_, was, now) => {
      is_mediator and now is not none and (was is none or was?.trade == now?.trade)
    })

    kept_families =
      tx.keeps_rule("only a mediator changes a family, and never its trade", families_last)
    proved require kept_families

    placed_fairly = memberships.all_changes(before.memberships, (_, _, _) => is_mediator)
    kept_places = tx.keeps_rule("only a mediator says who is in a family", placed_fairly)
    proved require kept_places

    // Roles are saved with the accounts, so either that table or this one could break the rule.
    places_no_mediator = memberships.all_changes(before.memberships, (user_id, _, family_id) => {
      family_id is none or not (tx.members.get(user_id) is some(it) and roles.mediates(it.role))
    })

    kept_unplaced = tx.keeps_rule("a mediator isn't placed in a family", places_no_mediator)
    proved require kept_unplaced

    promotes_no_relative =
      tx.members.new_roles().all(it => not roles.mediates(it.role) or not memberships.has(it.id))

    // This is only checked, since a proof doesn't know which roles the library has set.
    tx.guard_rule("nobody in a family is made a mediator", promotes_no_relative)

    only_added = editions.all_changes(before.editions, (number, was, now) => {
      is_next = was is none and number == before.editions.size() + 1
      is_mediator and is_next and now?.user_id == author and now?.at == time
    })

    kept_terms = tx.keeps_rule("only a mediator sets terms, and earlier ones stay", only_added)
    proved require kept_terms

    actor = before.actor(tx.user_id, tx.role)
    reader = private_rows.read_as(book_owner)

    lots_follow_rules = lots.all_changes(before.lots, (_, old_row, new_row) => {
      change_of(old_row, new_row, reader) is some(change) and change.broken_rule(actor) is none
    })

    if not lots_follow_rules { name_broken_rule(before, after, reader, actor, edit tx) }
    kept_lots = tx.keeps_rule("a lot is never removed, and follows its rules", lots_follow_rules)
    proved require kept_lots

    openings = lots.all_changes(before.lots, (_, old_row, new_row) => {
      if old_row is not none { return true }
      lot = new_row?.read(reader) else return false
      actor == :family(lot.families.sorting)
        and lot.weights.sorting_in is not none
        and before.current_terms() == lot.terms
        and lot.opened_at == time
    })

    kept_openings = tx.keeps_rule("its sorters open a lot, under the terms in force", openings)
    proved require kept_openings

    is_written_down = history.all_old_rows(before.history, _ => false)
      and lots.all_changes(before.lots, (number, _, _) => {
        history.count_under(number) > before.history.count_under(number)
      })

    kept_history = tx.keeps_rule("every change stays in the history", is_written_down)
    proved require kept_history

    is_signed = history.all_changes(before.history, ((number, line), _, row) => {
      entry = row?.read(reader) else return false
      entry.user_id == author and entry.at == time and line == before.history.count_under(number)
    })

    kept_signed = tx.keeps_rule("a new line comes last, with its author and its time", is_signed)
    proved require kept_signed

    is_true = history.all_changes(before.history, ((number, _), _, row) => {
      entry = row?.read(reader) else return false
      change = change_of(before.lots.get(number), lots.get(number), reader) else return false
      history_rules.tells(entry.event, change, families)
    })

    kept_true = tx.keeps_rule("a new line tells just what changed", is_true)
    proved require kept_true

    is_one_sided = history.all_changes(before.history, ((number, _), _, row) => {
      entry = row?.read(reader) else return false
      :weighed(reading, _) = entry.event else return true
      history_rules.keeps_to_one_side(entry.user_id, reading, before.lines(number, reader))
    })

    kept_sides = tx.keeps_rule("no account records both weights of a handover", is_one_sided)
    proved require kept_sides
  }

  // Unlike the rules, these are also tried on the rows that an earlier release saved.
  fn invariants(before: State, after: State, edit checks: saved_state.Checks) {
    reader = private_rows.read_as(book_owner)
    right_trades = has_trade(before, after, reader, :sorting)
      and has_trade(before, after, reader, :washing)
      and has_trade(before, after, reader, :pelleting)

    // A family has one trade, which never changes. So none is on both sides of a handover.
    kept_trades = checks.keeps_rule("each stage is done by a family of that trade", right_trades)
    proved require kept_trades
  }
}

// Tests each family that has been given this stage of a lot.
fn has_trade(before: State, after: State, reader: Reader, stage: Stage) -> Bool {
  after.lots.all_new_values(
    before.lots,
    row => row.read(reader).map(lot => copy lot.families.at(stage)),
    family_id => family_id is some(id) and after.families.get(id)?.trade == stage,
  )
}

// So that the log says which of a lot's rules it was.
fn name_broken_rule(
  before: State,
  after: State,
  reader: Reader,
  actor: Actor,
  edit tx: saved_state.Tx,
) {
  _ = after.lots.all_changes(before.lots, (_, old_row, new_row) => {
    if change_of(old_row, new_row, reader)?.broken_rule(actor) is some(name) {
      tx.guard_rule(name, false)
    }

    true
  })
}

fn change_of(old_row: Private<Lot>?, new_row: Private<Lot>?, reader: Reader) -> Change? {
  now = try new_row?.read(reader)
  was = old_row?.read(reader) else return lot_rules.opening(now)
  Change { was, now }
}
