import server/access_test { Customer }
import server/scenarios { TestClient, anonymous }
import server/two_worlds
import ./account { joined, signed_in }
import ./main { play }
import ./payouts { normal_weights, releasing, selling, sold_lot }
import ./people { invited }
import ./quarter { Quarter, new_family, recording }

// This fails if a user can see or change what's another's, or use what's only for mediators. It
// finds each export by itself. What's meant to be shared is listed here.
test "each route keeps users apart" with scenarios {
  set_time_limit(5m)
  access_test.run(play, set_up_users, [
    :shared("/_calls/account/join"),
    :shared("/_calls/reset/*"),
    :shared("/_calls/families/list"),
    :shared("/_calls/terms/editions"),

    // Sorters may work with any family.
    :shared_input("POST /_calls/lots/open", "washers_id"),
    :shared_input("POST /_calls/lots/open", "pellet_makers_id"),
  ])
}

// The test above lets a `:shared` route send anything. This one plays a scene twice, changing only
// a secret, and fails if any route then sends an outsider something different.
test "only a mediator can tell what a member's email address is" with scenarios {
  set_time_limit(5m)
  two_worlds.run(play, worlds => {
    (admin, (bo, _)) = (signed_in("admin"), invited("bo"))
    _ = worlds.secretly_either(
      owner: admin,
      outsiders: [bo, anonymous()],
      () => admin.post_call(Server.people.invite("Ann", "ann@example.com", :member)),
      () => admin.post_call(Server.people.invite("Ann", "amy@example.com", :member)),
    )
  })
}

test "nobody else can tell what a family weighed until both weights are in" with scenarios {
  set_time_limit(5m)
  two_worlds.run(play, worlds => {
    quarter = Quarter()
    number = quarter.weighed_lot([1000])
    _ = worlds.secretly_either(
      owner: quarter.sorter,
      outsiders: [copy quarter.washer, copy quarter.pellet_maker, copy quarter.mediator],
      () => quarter.sorter.post_call(recording(number, :sorting_out, 900)),
      () => quarter.sorter.post_call(recording(number, :sorting_out, 600)),
    )

    // A right guess at the weight is refused just as a wrong one is.
    _ = quarter.washer.post_call(recording(number, :sorting_out, 1, was: 900))
  })
}

test "a rival family can't tell what a lot sold for" with scenarios {
  set_time_limit(5m)
  two_worlds.run(play, worlds => {
    quarter = Quarter()
    number = quarter.weighed_lot(normal_weights)
    _ = worlds.secretly_either(
      owner: quarter.pellet_maker,
      outsiders: [new_family("Rizk", :pelleting, "Nabil").0, joined("mal")],
      () => quarter.pellet_maker.post_call(selling(number, 1000)),
      () => quarter.pellet_maker.post_call(selling(number, 2000)),
    )
  })
}

// List what a lower role may use after `except`, so that a route that's added later is refused too.
const only_for_admins = """
  /_calls/people/* except /_calls/people/list /_calls/people/invite /_calls/people/withdraw
  /_calls/people/set_disabled /_calls/people/place
  """

// This is called for each of two chains of families, on one server. If the test can't make an
// export work, it prints a line to add here, and a release waits for that.
fn set_up_users(name: Str) -> Customer {
  (signed_out, admin) = (joined("old-{name}"), signed_in("admin"))
  expect signed_out.post("/_calls/sign_out", "").status() == 204
  ((clerk, _), (leaver, leaver_id)) =
    (invited("clerk-{name}", :mediator), invited("left-{name}", :mediator))
  Customer {
    people: three_families(name),
    staff: [copy admin, copy clerk],  // They may see every user's data.
    staff_only: [
      "/_calls/people/*", "/_calls/families/add", "/_calls/families/rename", "/_calls/terms/set",
      "/_calls/mediation/*", "/_calls/payouts/release", "/_calls/lots/reassign",
      "/_calls/lots/cancel",
    ],
    refused: [(signed_out, "/_calls/account/me"), (clerk, only_for_admins)],
    leavers: [(leaver, admin.new_call(Server.people.set_disabled(leaver_id, true)))],
  }
}

// Returns a member of each family, once they have one lot paid out and another under way.
fn three_families(name: Str) -> List<TestClient> {
  quarter = Quarter(suffix: "-{name}")
  paid = sold_lot(quarter, normal_weights, 1000)
  quarter.mediator.send(releasing(quarter, paid))
  quarter.sorter.send(Server.payouts.confirm(paid, :sorting))
  _ = quarter.weighed_lot([1000, 900])
  [quarter.sorter, quarter.washer, quarter.pellet_maker]
}
