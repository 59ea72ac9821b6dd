import calls { Edit, Seen }
import server/access_test { Customer }
import server/scenarios { Reply, TestClient, anonymous }
import server/two_worlds
import ../share/agreement
import ../share/amounts { Weight }
import ../share/checkpoints { Reading }
import ../share/stages { Stage }
import ./account { joined, signed_in }
import ./families
import ./lot_lists
import ./lots
import ./main { play }
import ./payouts
import ./people { id_of, invited }
import ./quarter {
  Quarter, correcting, new_family, pay_out, recording, releasing, ruling_of, sell, selling,
  settling, sold_lot, withdrawing, writing_off,
}
import ./roles { Role }
import ./samples { Turn, handover_turns, normal_weights }
import ./terms

// This fails if a user can see or change what's another's, or use what's only for mediators. It
// finds each export by itself. What's meant to be shared is listed here.
test "each route keeps users apart" with scenarios {
  set_time_limit(5m)
  access_test.run(play, set_up_users, [
    :shared("/_calls/account/join"),
    :shared("/_calls/reset/*"),
    :shared("/_calls/families/list"),
    :shared("/_calls/terms/editions"),

    // Sorters may work with any family.
    :shared_input("POST /_calls/lots/open", "washers_id"),
    :shared_input("POST /_calls/lots/open", "pellet_makers_id"),
  ])
}

// The test above lets a `:shared` route send anything. This one plays a scene twice, changing only
// a secret, and fails if any route then sends an outsider something different.
test "only a mediator can tell what a member's email address is" with scenarios {
  set_time_limit(5m)
  two_worlds.run(play, worlds => {
    (admin, (bo, _)) = (signed_in("admin"), invited("bo"))
    _ = worlds.secretly_either(
      owner: admin,
      outsiders: [bo, anonymous()],
      () => admin.post_call(Server.people.invite("Ann", "ann@example.com", :member)),
      () => admin.post_call(Server.people.invite("Ann", "amy@example.com", :member)),
    )

    setting = Server.terms.set(Edit.of(agreement.suggested, agreement.suggested))
    for outsider in [bo, anonymous()] { _ = outsider.post_call(setting) }
  })
}

// One request rightly shows a hidden weight: the other family's own, at that handover. `two_worlds`
// makes up its requests, and could hit on that one. So it runs once without that route, and once
// without such families. The third check writes out their requests, and everyone else's, but that
// one.
type SecrecyCheck = other_routes | bystanders | every_weight

// The first check tries these with every outsider. With only the bystanders, `two_worlds` finds no
// arguments for them.
const left_to_the_first_check: List<Text> = [
  "POST /_calls/lots/reassign", "POST /_calls/mediation/rule", "POST /_calls/mediation/settle",
  "POST /_calls/payouts/release", "POST /_calls/sales/record", "POST /_calls/sales/correct",
  "POST /_calls/sales/withdraw", "POST /_calls/sales/write_off",
]

fn keep_weights_secret(stage: Stage) {
  turns = handover_turns.filter(turn => turn.first.stage == stage)
  others = Stage.all.filter(it => it != stage)
  bystanders = others.filter(it => turns.all(turn => turn.second.stage != it))
  match each(SecrecyCheck.all) {
    :other_routes => compare_worlds(turns, others, except: ["POST /_calls/weighing/record"])
    :bystanders => compare_worlds(turns, bystanders, except: left_to_the_first_check)
    :every_weight => compare_twin_lots(each(turns), is_corrected: each(false, true), others)
  }
}

// The family's weight, and the slip that it may have corrected, in each of two worlds.
data Secret { slip: Weight, weight: Weight }

const secrets: List<Secret> = [Secret { slip: 90, weight: 850 }, Secret { slip: 6000, weight: 600 }]

// A lot that has come to a handover, where a family is about to weigh first.
data Waiting { number: Int, turn: Turn, is_corrected: Bool }

fn waiting_lot(quarter: Quarter, turn: Turn, is_corrected: Bool) -> Waiting {
  Waiting { number: quarter.weighed_lot(normal_weights[..turn.count]), turn, is_corrected }
}

fn weigh_all(owner: TestClient, waiting: [Waiting], secret: Secret) -> Reply {
  for it in waiting {
    was = if it.is_corrected { some(secret.slip) } else { none }
    if it.is_corrected { owner.send(recording(it.number, it.turn.first, secret.slip)) }
    owner.send(recording(it.number, it.turn.first, secret.weight, was))
  }

  owner.post_call(Server.lot_lists.unfinished())
}

// The outsiders are these families and the mediator.
fn compare_worlds(turns: [Turn], families_outside: [Stage], except: [Str]) {
  two_worlds.run(play, worlds => {
    quarter = Quarter()
    waiting = turns.flat_map(turn => [false, true].map(it => waiting_lot(quarter, turn, it)))
    owner = quarter.worker(turns[0].first.stage)
    outsiders = families_outside.map(it => quarter.worker(it)) + [copy quarter.mediator]
    _ = worlds.secretly_either(
      owner: owner,
      outsiders: outsiders,
      () => weigh_all(owner, waiting, secrets[0]),
      () => weigh_all(owner, waiting, secrets[1]),
    )

    // A right guess at the weight is refused just as a wrong one is.
    for outsider in outsiders {
      for it in Stage.all { _ = outsider.post_call(Server.payouts.confirm(1, 1, it)) }
      for it in waiting {
        _ = outsider.post_call(recording(it.number, it.turn.first, 1, was: secrets[0].weight))
      }
    }
  }, except: except)
}

// Two lots differ only in the secret. Each outsider sends each of the six weights on both, as
// either hidden figure, from a screen that's said to have shown nothing or any figure that's on
// either lot.
fn compare_twin_lots(turn: Turn, is_corrected: Bool, families_outside: [Stage]) {
  play(() => {
    quarter = Quarter()
    twins = secrets.map(_ => waiting_lot(quarter, turn, is_corrected))
    for i, secret in secrets {
      _ = weigh_all(quarter.worker(turn.first.stage), [twins[i]], secret)
    }

    figures = normal_weights[..turn.count] + secrets.flat_map(it => [it.slip, it.weight])
    shown: List<Weight?> = [none] + figures.map(it => some(it))
    for stage in families_outside.map(it => some(it)) + [none] {
      outsider = if stage is some(own) { quarter.worker(own) } else { copy quarter.mediator }
      for reading in Reading.all {
        for was in shown {
          rightly_shows = reading == turn.second and stage == reading.stage and was is none
          if rightly_shows { continue }
          for secret in secrets {
            replies =
              twins.map(it => outsider.post_call(recording(it.number, reading, secret.weight, was)))
            expect replies[0].status() == replies[1].status() and replies[0].body == replies[1].body
          }
        }
      }

      for twin in twins {
        readings =
          outsider.send(Server.lots.one(twin.number)).checkpoints.flat_map(it => it.readings)
        expect readings[Int(turn.first)].is_sealed and readings[Int(turn.first)].weight is none
      }
    }
  })
}

test "nobody else can tell what the sorters weighed until both weights are in" with scenarios {
  set_time_limit(10m)
  keep_weights_secret(:sorting)
}

test "nobody else can tell what the washers weighed until both weights are in" with scenarios {
  set_time_limit(10m)
  keep_weights_secret(:washing)
}

test "nobody else can tell what the pellet makers weighed until both weights are in"
    with scenarios {
  set_time_limit(10m)
  keep_weights_secret(:pelleting)
}

test "a rival family can't tell what a lot sold for" with scenarios {
  set_time_limit(5m)
  two_worlds.run(play, worlds => {
    quarter = Quarter()
    number = quarter.weighed_lot(normal_weights)
    (cheap, dear) = (selling(quarter, number, 800, 1000), selling(quarter, number, 700, 2000))
    _ = worlds.secretly_either(
      owner: quarter.pellet_maker,
      outsiders: [new_family("Rizk", :pelleting, "Nabil").0, joined("mal")],
      () => quarter.pellet_maker.post_call(cheap),
      () => quarter.pellet_maker.post_call(dear),
    )
  })
}

// List what a lower role may use after `except`, so that a route that's added later is refused too.
const only_for_admins = """
  /_calls/people/* except /_calls/people/list /_calls/people/invite /_calls/people/withdraw
  /_calls/people/set_disabled /_calls/people/place
  """

// This is called for each of two chains of families, on one server. If the test can't make an
// export work, it prints a line to add here, and a release waits for that.
fn set_up_users(name: Str) -> Customer {
  (signed_out, admin) = (joined("old-{name}"), signed_in("admin"))
  expect signed_out.post("/_calls/sign_out", "").status() == 204
  ((clerk, _), (leaver, leaver_id)) =
    (invited("clerk-{name}", :mediator), invited("left-{name}", :mediator))
  admin.send(Server.people.invite("heir-{name}", "heir-{name}@example.com", :admin))
  heir = id_of(admin, "heir-{name}")
  for role in Role.all { admin.send(Server.people.set_role(heir, role)) }
  Customer {
    people: three_families(name, admin),
    staff: [copy admin, copy clerk],  // They may see every user's data.
    staff_only: [
      "/_calls/people/*", "/_calls/families/add", "/_calls/families/rename", "/_calls/terms/set",
      "/_calls/mediation/*", "/_calls/payouts/release", "/_calls/lots/reassign",
      "/_calls/lots/cancel", "/_calls/sales/withdraw", "/_calls/sales/write_off",
    ],
    refused: [(signed_out, "/_calls/account/me"), (clerk, only_for_admins)],
    leavers: [(leaver, admin.new_call(Server.people.set_disabled(leaver_id, true)))],
  }
}

// Returns a member of each family, once they have a lot paid out, one written off, one canceled and
// one under way.
fn three_families(name: Str, admin: TestClient) -> List<TestClient> {
  quarter = Quarter(suffix: "-{name}")
  newcomer = id_of(admin, "old-{name}")
  troubled = quarter.weighed_lot([1000, 720, 680])
  under_way = quarter.weighed_lot([1000, 900])

  // The sorters don't confirm their share, so that they're shown a debt.
  paid = sold_lot(quarter, normal_weights, 1000)
  quarter.pellet_maker.send(correcting(quarter, paid, 1, 800, 1200))
  pay_out(quarter, paid)
  quarter.washer.send(Server.payouts.confirm(paid, 1, :washing))

  // What only works once comes after the families' own requests, so that they can try it first.
  _ = admin.send(Server.people.place(newcomer, Edit.of(none, some(quarter.family_ids.washing))))
  partly_sold = quarter.weighed_lot(normal_weights)
  sell(quarter, partly_sold, 100, 1000)
  admin.send(withdrawing(quarter, partly_sold, 1))
  sell(quarter, partly_sold, 100, 1000)
  admin.send(releasing(quarter, partly_sold))
  admin.send(writing_off(quarter, partly_sold))
  admin.send(ruling_of(quarter, troubled, :to_washers, 700))
  admin.send(settling(quarter, troubled, :sorting))
  admin.send(Server.lots.cancel(troubled, "It was entered twice"))

  for stage in [Stage.washing, :pelleting] {
    own = quarter.family_ids.at(stage)
    cousins = admin.send(Server.families.add("{stage.name}-{name}", stage))
    admin.send(Server.lots.reassign(under_way, stage, Seen.of(own), cousins))
    admin.send(Server.lots.reassign(under_way, stage, Seen.of(cousins), own))
  }

  [quarter.sorter, quarter.washer, quarter.pellet_maker]
}
