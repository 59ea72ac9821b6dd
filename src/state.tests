// These tests break each rule in `State.rules` on purpose. The mutations never do, so nothing else
// would notice if a rule were weakened or removed.

const first_edition = Edition {
  terms: agreement.suggested,
  user_id: "mediator",
  at: Moment.epoch(),
}

// Each stage has a family with one member, and the stage's name is the id of both.
fn sample_state() -> State {
  var sample = State {}
  sample.editions.insert(1, first_edition)
  for trade in Stage.all {
    sample.families.insert(trade.name, Family { name: trade.name, trade })
    sample.memberships.insert(trade.name, trade.name)
  }

  sample
}

// Returns the name of the rule that this edit breaks, if any. The user "mediator" is one.
fn broken_rule(user_id: Str, make_edit: fn(edit State)) -> Text? {
  role = if user_id == "mediator" { Role.mediator } else { Role.member }
  before = sample_state()
  var after = copy before, tx = saved_state.fake_tx(user_id, Moment.epoch(), role.rank())
  make_edit(edit after)
  saved_state.run_rules(before, after, edit tx)
  tx.broken_rule.map(rule => "{rule.text()}")
}

test "only a mediator can set someone else's name" {
  expect broken_rule(each("ann", "mediator"), db => db.names.put("ann", "Ann")) is none
  expect broken_rule("bo", db => db.names.put("ann", "Ann")) is not none
}

test "only a mediator adds or renames a family, which keeps its trade and is never removed" {
  hanna = Family { name: "Hanna", trade: :sorting }
  id = each("sorting", "new")
  expect broken_rule("mediator", db => db.families.put(id, hanna)) is none
  expect broken_rule("ann", db => db.families.put(id, hanna)) is not none
  expect broken_rule("mediator", db => db.families.put("washing", hanna)) is not none
  expect broken_rule("mediator", db => db.families.remove("washing")) is not none
}

test "only a mediator says who is in a family" {
  expect broken_rule("mediator", db => db.memberships.put("sorting", "washing")) is none
  expect broken_rule("sorting", db => db.memberships.put("sorting", "washing")) is not none
  expect broken_rule("sorting", db => db.memberships.remove("washing")) is not none
}

test "only a mediator sets terms, and earlier ones stay" {
  expect broken_rule("mediator", db => db.editions.put(2, first_edition)) is none
  expect broken_rule("sorting", db => db.editions.put(2, first_edition)) is not none
  expect broken_rule("mediator", db => db.editions.remove(1)) is not none
}
