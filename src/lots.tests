import calls { Edit }
import test_tabs { BrowserTab, css }
import server/scenarios { anonymous, wait }
import ../share/agreement { Terms, suggested }
import ./account { joined, signed_in }
import ./history
import ./main { play }
import ./people { id_of }
import ./quarter {
  Quarter, new_family, paid_shares, pay_out, race, recording, releasing, selling, sold_lot,
}
import ./samples { normal_weights, three }
import ./terms

with scenarios

test "only sorters open a lot, and only with washers and pellet makers to follow" {
  play(() => {
    quarter = Quarter()
    new = quarter.new_lot(1000)
    for other in [copy quarter.washer, copy quarter.mediator, joined("mal")] {
      expect other.send(Server.lots.open(new)) fails e and e.kind is :forbidden
    }

    own = quarter.family_ids.sorting
    for wrong in [NewLot { ..new, washers_id: own }, NewLot { ..new, pellet_makers_id: own }] {
      expect quarter.sorter.send(Server.lots.open(wrong)) fails e and e.kind is :invalid
    }

    expect quarter.sorter.send(Server.lots.open(new)) == 1
    expect quarter.sorter.send(Server.lots.open(new)) == 2
  })
}

test "only its three families and the mediator can see a lot" {
  play(() => {
    quarter = Quarter()
    reading = Server.lots.one(quarter.sorter.send(Server.lots.open(quarter.new_lot(1000))))
    expect quarter.pellet_maker.send(reading).checkpoints[0].counted == 1000
    expect new_family("Rizk", :washing, "Nabil").0.send(reading) fails e and e.kind is :not_found
    expect joined("mal").send(reading) fails e and e.kind is :forbidden
    expect anonymous().send(reading) fails e and e.kind is :signed_out
  })
}

test "new terms apply only to lots that are opened afterward" {
  play(() => {
    quarter = Quarter()
    opening = Server.lots.open(quarter.new_lot(1000))
    earlier = quarter.sorter.send(opening)
    _ = quarter.mediator.send(Server.terms.set(Edit.of(suggested, Terms {
      ..suggested,
      tolerance: 3,
    })))

    later = quarter.sorter.send(opening)
    expect quarter.lot(earlier).tolerance == 1 and quarter.lot(later).tolerance == 3
  })
}

fn fill_in_new_lot(tab: BrowserTab, weight: Str) {
  tab.type("Weight before sorting (kg)", weight)
  tab.type("Description", "Crates")
  tab.type("Who will wash it?", "Girgis")
  tab.type("Who will make the pellets?", "Fawzy")
}

test "a sorter opens a lot, after a slip that's explained" with test_tabs {
  play(() => {
    tab = Quarter().sorter.open_tab("/new-lot")
    fill_in_new_lot(tab, "0")
    tab.click("Open the lot")
    expect tab.is_visible("Enter a weight from 0.1 to 100,000 kg.")
    tab.type("Weight before sorting (kg)", "1250.5")
    tab.click("Open the lot")
    expect tab.address() == "/lots/1" and tab.is_visible("With the sorters")
    expect tab.texts(css(".counted")) == ["1,250.5 kg"]
    expect tab.texts(css(".work h3"))
      == ["Sorting – Hanna", "Washing – Girgis", "Pellet making – Fawzy"]
  })
}

test "a mediator gives a stage to another family, but not once it has begun" with test_tabs {
  play(() => {
    quarter = Quarter()
    (nabil, rizk) = new_family("Rizk", :washing, "Nabil")
    number = quarter.weighed_lot([1000, 900])
    tab = quarter.mediator.open_tab("/lots/1")
    tab.click("More")
    tab.click("Replace Girgis")
    tab.type("Who will do it instead?", "Rizk")
    tab.click("Save")
    expect tab.is_visible("Washing: moved from Girgis to Rizk")
    expect quarter.washer.send(recording(number, :washing_in, 900)) fails e and e.kind is :not_found

    back = Server.lots.reassign(number, :washing, Seen.of(rizk), quarter.family_ids.washing)
    to_sorters = Server.lots.reassign(number, :washing, Seen.of(rizk), quarter.family_ids.sorting)
    expect quarter.sorter.send(back) fails e and e.kind is :forbidden
    expect quarter.mediator.send(to_sorters) fails e
      and e.message == "Choose a family that does that work."
    nabil.send(recording(number, :washing_in, 900))
    expect quarter.mediator.send(back) fails e
      and e.message == "That family has already weighed this lot."
  })
}

test "a stage isn't reassigned from a screen that shows an earlier family" with test_tabs {
  play(() => {
    (quarter, admin) = (Quarter(), signed_in("admin"))
    rizk = admin.send(Server.families.add("Rizk", :washing))
    _ = admin.send(Server.families.add("Makram", :washing))
    number = quarter.weighed_lot([1000])
    tab = admin.open_tab("/lots/{number}")
    tab.click("More")
    tab.click("Replace Girgis")
    tab.type("Who will do it instead?", "Makram")

    // This request leaves before the page hears of the other, so only the server can stop it.
    tab.set_network(:late_request(5s))
    tab.click("Save")
    seen = Seen.of(quarter.family_ids.washing)
    quarter.mediator.send(Server.lots.reassign(number, :washing, seen, rizk))
    wait(10s)
    expect tab.has_text(css("body"), "has changed since")
    expect quarter.lot(number).stages[1].family == "Rizk"
  })
}

test "a mediator cancels a lot, which can then never be paid out" with test_tabs {
  play(() => {
    quarter = Quarter()
    number = quarter.weighed_lot(normal_weights)
    canceling = Server.lots.cancel(number, "No buyer")
    expect quarter.sorter.send(canceling) fails e and e.kind is :forbidden

    tab = quarter.mediator.open_tab("/lots/1")
    tab.click("More")
    tab.click("Cancel this lot")
    tab.type("Reason", "It was entered twice")
    tab.click("Yes, cancel it")
    expect tab.is_visible("Canceled the lot. It was entered twice")
      and tab.count(css(".amount")) == 0
    for call in [selling(quarter, number, 800, 100), releasing(quarter, number)] {
      expect quarter.mediator.send(call) fails e and e.message == "This lot has been canceled."
    }
  })
}

test "a sold lot can't be canceled, and is still paid out" with test_tabs {
  play(() => {
    quarter = Quarter()
    (sold, unsold) =
      (sold_lot(quarter, normal_weights, 10_000), quarter.weighed_lot(normal_weights))
    lines = quarter.mediator.send(Server.history.lines(sold))

    expect quarter.mediator.send(Server.lots.cancel(sold, "Entered twice")) fails e
      and e.message == "This lot has sold, so it can't be canceled. Its shares have to be paid out."

    expect quarter.mediator.send(Server.history.lines(sold)) == lines
    tab = quarter.mediator.open_tab("/lots/{sold}")
    expect not tab.is_visible("More") and tab.is_visible("Correct sale 1")
    pay_out(quarter, sold)
    expect quarter.lot(sold).status is :paid
    expect paid_shares(quarter, sold) == [three(4000, 2500, 3500)]

    quarter.mediator.send(Server.lots.cancel(unsold, "Entered twice"))
    expect quarter.lot(unsold).status is :canceled
  })
}

test "if a lot is canceled as it sells, only one of the two happens" {
  delays = [each(0, 1, 50), each(0, 1, 50)]
  play(() => {
    quarter = Quarter()
    number = quarter.weighed_lot(normal_weights)
    attempts = [
      (copy quarter.pellet_maker, selling(quarter, number, 800, 10_000)),
      (copy quarter.mediator, Server.lots.cancel(number, "No buyer")),
    ]
    saved = simulate(only: [], () => race(attempts, delays))
    expect saved[0] != saved[1]
    expect quarter.lot(number).status == if saved[0] { :sold } else { :canceled }
  })
}

test "a lot is opened once, whatever the network does" with test_tabs {
  play(() => {
    quarter = Quarter()
    tab = quarter.sorter.open_tab("/")
    tab.click("Open a lot")
    fill_in_new_lot(tab, "800")
    tab.set_network(each(:lost_request(1), :lost_reply(1), :repeat(5s)))
    tab.click("Open the lot")
    wait(45s)
    expect tab.address() == "/lots/1"
    expect quarter.sorter.send(Server.lots.one(2)) fails e and e.kind is :not_found
  })
}

test "someone who is taken out of a family loses its lots at once" {
  play(() => {
    quarter = Quarter()
    number = quarter.weighed_lot([1000])
    leaving = Edit.of(some(quarter.family_ids.washing), none)
    _ = quarter.mediator.send(Server.people.place(id_of(quarter.mediator, "Youssef"), leaving))
    expect quarter.washer.send(Server.lots.one(number)) fails e and e.kind is :forbidden
    expect quarter.washer.send(recording(number, :washing_in, 900)) fails e and e.kind is :forbidden
  })
}
