import calls { Edit }
import test_tabs { css }
import server/scenarios { anonymous }
import ../share/agreement { Terms, suggested }
import ./account { joined }
import ./main { play }
import ./quarter { Quarter, new_family }
import ./terms

with scenarios

test "only sorters open a lot, and only with washers and pellet makers to follow" {
  play(() => {
    quarter = Quarter()
    new = quarter.new_lot(1000)
    for other in [copy quarter.washer, copy quarter.mediator, joined("mal")] {
      expect other.send(Server.lots.open(new)) fails e and e.kind is :forbidden
    }

    own = quarter.family_ids.sorting
    for wrong in [NewLot { ..new, washers_id: own }, NewLot { ..new, pellet_makers_id: own }] {
      expect quarter.sorter.send(Server.lots.open(wrong)) fails e and e.kind is :invalid
    }

    expect quarter.sorter.send(Server.lots.open(new)) == 1
    expect quarter.sorter.send(Server.lots.open(new)) == 2
  })
}

test "only its three families and the mediator can see a lot" {
  play(() => {
    quarter = Quarter()
    reading = Server.lots.one(quarter.sorter.send(Server.lots.open(quarter.new_lot(1000))))
    expect quarter.pellet_maker.send(reading).checkpoints[0].counted == 1000
    expect new_family("Rizk", :washing, "Nabil").0.send(reading) fails e and e.kind is :not_found
    expect joined("mal").send(reading) fails e and e.kind is :forbidden
    expect anonymous().send(reading) fails e and e.kind is :signed_out
  })
}

test "new terms apply only to lots that are opened afterward" {
  play(() => {
    quarter = Quarter()
    opening = Server.lots.open(quarter.new_lot(1000))
    earlier = quarter.sorter.send(opening)
    _ = quarter.mediator.send(Server.terms.set(Edit.of(suggested, Terms {
      ..suggested,
      tolerance: 3,
    })))

    later = quarter.sorter.send(opening)
    expect quarter.lot(earlier).tolerance == 1 and quarter.lot(later).tolerance == 3
  })
}

test "a sorter opens a lot, after a slip that's explained" with test_tabs {
  play(() => {
    tab = Quarter().sorter.open_tab("/new-lot")
    tab.type("Weight before sorting (kg)", "0")
    tab.type("Description", "Crates")
    tab.type("Who will wash it?", "Girgis")
    tab.type("Who will make the pellets?", "Fawzy")
    tab.click("Open the lot")
    expect tab.is_visible("Enter a weight from 0.1 to 100,000 kg.")
    tab.type("Weight before sorting (kg)", "1250.5")
    tab.click("Open the lot")
    expect tab.address() == "/lots/1" and tab.is_visible("With the sorters")
    expect tab.texts(css(".counted")) == ["1,250.5 kg"]
    expect tab.texts(css(".work h3"))
      == ["Sorting · Hanna", "Washing · Girgis", "Pellet making · Fawzy"]
  })
}
