import calls { Edit, Seen }
import server/access_test { Customer }
import server/scenarios { Reply, TestClient, anonymous }
import server/two_worlds
import ../share/agreement
import ../share/amounts { Weight }
import ../share/checkpoints { Reading }
import ../share/stages { Stage }
import ./account { joined, signed_in }
import ./families
import ./lot_lists
import ./lots
import ./main { play }
import ./payouts
import ./people { id_of, invited }
import ./quarter {
  Quarter, correcting, new_family, pay_out, recording, releasing, ruling_of, sell, selling,
  settling, sold_lot, withdrawing, writing_off,
}
import ./roles { Role }
import ./samples { normal_weights }
import ./terms

// This fails if a user can see or change what's another's, or use what's only for mediators. It
// finds each export by itself. What's meant to be shared is listed here.
test "each route keeps users apart" with scenarios {
  set_time_limit(5m)
  access_test.run(play, set_up_users, [
    :shared("/_calls/account/join"),
    :shared("/_calls/reset/*"),
    :shared("/_calls/families/list"),
    :shared("/_calls/terms/editions"),

    // Sorters may work with any family.
    :shared_input("POST /_calls/lots/open", "washers_id"),
    :shared_input("POST /_calls/lots/open", "pellet_makers_id"),
  ])
}

// The test above lets a `:shared` route send anything. This one plays a scene twice, changing only
// a secret, and fails if any route then sends an outsider something different.
test "only a mediator can tell what a member's email address is" with scenarios {
  set_time_limit(5m)
  two_worlds.run(play, worlds => {
    (admin, (bo, _)) = (signed_in("admin"), invited("bo"))
    _ = worlds.secretly_either(
      owner: admin,
      outsiders: [bo, anonymous()],
      () => admin.post_call(Server.people.invite("Ann", "ann@example.com", :member)),
      () => admin.post_call(Server.people.invite("Ann", "amy@example.com", :member)),
    )

    setting = Server.terms.set(Edit.of(agreement.suggested, agreement.suggested))
    for outsider in [bo, anonymous()] { _ = outsider.post_call(setting) }
  })
}

// The family weighs first at each of its handovers, on one lot once, and on another with a
// correction.
fn keep_weights_secret(
  stage: Stage,
  readings: [Reading],
  except: [Str] = [],
  without: Stage? = none,
) {
  two_worlds.run(play, worlds => {
    quarter = Quarter()
    var waiting = List<Waiting>()
    for reading in readings {
      earlier = Reading.all.count(it => Int(it.checkpoint) < Int(reading.checkpoint))
      for is_corrected in [false, true] {
        waiting.push(Waiting {
          number: quarter.weighed_lot(normal_weights[..earlier]),
          reading,
          is_corrected,
        })
      }
    }

    owner = quarter.worker(stage)
    var outsiders =
      Stage.all.filter(it => it != stage and without != it).map(it => quarter.worker(it))
    outsiders.push(quarter.mediator)
    _ = worlds.secretly_either(
      owner: owner,
      outsiders: outsiders,
      () => weigh_all(owner, waiting, slip: 90, weight: 850),
      () => weigh_all(owner, waiting, slip: 6000, weight: 600),
    )

    // A right guess at the weight is refused just as a wrong one is.
    for outsider in outsiders {
      for it in Stage.all { _ = outsider.post_call(Server.payouts.confirm(1, 1, it)) }
      for it in waiting {
        _ = outsider.post_call(recording(it.number, it.reading, 1, was: 850))
      }
    }
  }, except: except)
}

data Waiting { number: Int, reading: Reading, is_corrected: Bool }

fn weigh_all(owner: TestClient, waiting: [Waiting], slip: Weight, weight: Weight) -> Reply {
  for it in waiting {
    was = if it.is_corrected { some(slip) } else { none }
    if it.is_corrected { owner.send(recording(it.number, it.reading, slip)) }
    owner.send(recording(it.number, it.reading, weight, was))
  }

  owner.post_call(Server.lot_lists.unfinished())
}

test "nobody else can tell what the sorters weighed until both weights are in" with scenarios {
  set_time_limit(10m)
  keep_weights_secret(:sorting, [:sorting_out])
}

test "nobody else can tell what the washers weighed until both weights are in" with scenarios {
  set_time_limit(10m)

  // Left to itself, the test has the sorters record their own weight, which rightly shows the
  // other.
  keep_weights_secret(:washing, [:washing_in, :washing_out], except: [
    "POST /_calls/weighing/record",
  ])
}

test "nobody else can tell what the pellet makers weighed until both weights are in"
    with scenarios {
  set_time_limit(10m)

  // The washers' own weight rightly shows it too, so each run leaves out either them or that route.
  if each(false, true) {
    keep_weights_secret(:pelleting, [:pelleting_in], without: :washing)
  } else {
    keep_weights_secret(:pelleting, [:pelleting_in], except: ["POST /_calls/weighing/record"])
  }
}

test "a rival family can't tell what a lot sold for" with scenarios {
  set_time_limit(5m)
  two_worlds.run(play, worlds => {
    quarter = Quarter()
    number = quarter.weighed_lot(normal_weights)
    (cheap, dear) = (selling(quarter, number, 800, 1000), selling(quarter, number, 700, 2000))
    _ = worlds.secretly_either(
      owner: quarter.pellet_maker,
      outsiders: [new_family("Rizk", :pelleting, "Nabil").0, joined("mal")],
      () => quarter.pellet_maker.post_call(cheap),
      () => quarter.pellet_maker.post_call(dear),
    )
  })
}

// List what a lower role may use after `except`, so that a route that's added later is refused too.
const only_for_admins = """
  /_calls/people/* except /_calls/people/list /_calls/people/invite /_calls/people/withdraw
  /_calls/people/set_disabled /_calls/people/place
  """

// This is called for each of two chains of families, on one server. If the test can't make an
// export work, it prints a line to add here, and a release waits for that.
fn set_up_users(name: Str) -> Customer {
  (signed_out, admin) = (joined("old-{name}"), signed_in("admin"))
  expect signed_out.post("/_calls/sign_out", "").status() == 204
  ((clerk, _), (leaver, leaver_id)) =
    (invited("clerk-{name}", :mediator), invited("left-{name}", :mediator))
  admin.send(Server.people.invite("heir-{name}", "heir-{name}@example.com", :admin))
  heir = id_of(admin, "heir-{name}")
  for role in Role.all { admin.send(Server.people.set_role(heir, role)) }
  Customer {
    people: three_families(name, admin),
    staff: [copy admin, copy clerk],  // They may see every user's data.
    staff_only: [
      "/_calls/people/*", "/_calls/families/add", "/_calls/families/rename", "/_calls/terms/set",
      "/_calls/mediation/*", "/_calls/payouts/release", "/_calls/lots/reassign",
      "/_calls/lots/cancel", "/_calls/sales/withdraw", "/_calls/sales/write_off",
    ],
    refused: [(signed_out, "/_calls/account/me"), (clerk, only_for_admins)],
    leavers: [(leaver, admin.new_call(Server.people.set_disabled(leaver_id, true)))],
  }
}

// Returns a member of each family, once they have a lot paid out, one written off, one canceled and
// one under way.
fn three_families(name: Str, admin: TestClient) -> List<TestClient> {
  quarter = Quarter(suffix: "-{name}")
  newcomer = id_of(admin, "old-{name}")
  troubled = quarter.weighed_lot([1000, 720, 680])
  under_way = quarter.weighed_lot([1000, 900])

  // The sorters don't confirm their share, so that they're shown a debt.
  paid = sold_lot(quarter, normal_weights, 1000)
  quarter.pellet_maker.send(correcting(quarter, paid, 1, 800, 1200))
  pay_out(quarter, paid)
  quarter.washer.send(Server.payouts.confirm(paid, 1, :washing))

  // What only works once comes after the families' own requests, so that they can try it first.
  _ = admin.send(Server.people.place(newcomer, Edit.of(none, some(quarter.family_ids.washing))))
  partly_sold = quarter.weighed_lot(normal_weights)
  sell(quarter, partly_sold, 100, 1000)
  admin.send(withdrawing(quarter, partly_sold, 1))
  sell(quarter, partly_sold, 100, 1000)
  admin.send(releasing(quarter, partly_sold))
  admin.send(writing_off(quarter, partly_sold))
  admin.send(ruling_of(quarter, troubled, :to_washers, 700))
  admin.send(settling(quarter, troubled, :sorting))
  admin.send(Server.lots.cancel(troubled, "It was entered twice"))

  for stage in [Stage.washing, :pelleting] {
    own = quarter.family_ids.at(stage)
    cousins = admin.send(Server.families.add("{stage.name}-{name}", stage))
    admin.send(Server.lots.reassign(under_way, stage, Seen.of(own), cousins))
    admin.send(Server.lots.reassign(under_way, stage, Seen.of(cousins), own))
  }

  [quarter.sorter, quarter.washer, quarter.pellet_maker]
}
