import calls { Seen }
import test_tabs { css }
import server/scenarios
import ./lot_record { Sale }
import ./main { play }
import ./mediation { ruling_of, settling }
import ./payouts { normal_weights, releasing, sold_lot }
import ./quarter { Quarter, new_family, recording }

with scenarios

test "the history keeps a corrected weight, and hides both from the other family" with test_tabs {
  play(() => {
    quarter = Quarter()
    number = quarter.weighed_lot([1000, 90])
    quarter.sorter.send(recording(number, :sorting_out, 900, was: 90))
    tab = quarter.washer.open_tab("/lots/1")
    tab.type("Note", "The sacks came wet")
    tab.click("Add a note")
    hidden = "Handover to the washers: weighed, and hidden for now"
    expect tab.texts(css(".history p"))
      == ["The sacks came wet", hidden, hidden, "Before sorting: weighed 1,000 kg"]
    expect tab.texts(css(".history bdi")) == ["Youssef", "Mariam", "Mariam", "Mariam"]
    expect quarter.sorter.open_tab("/lots/1").texts(css(".history p"))[1..3]
      == ["Handover to the washers: weighed 900 kg", "Handover to the washers: weighed 90 kg"]
  })
}

test "the history has each decision, and each step of the payout" with test_tabs {
  play(() => {
    quarter = Quarter()
    number = sold_lot(quarter, [1000, 900, 900, 720, 680, 680], 5000)
    quarter.mediator.send(ruling_of(number, :to_pellet_makers, 700))
    quarter.mediator.send(settling(quarter, number, :washing, 300))
    quarter.mediator.send(settling(quarter, number, :washing))
    quarter.mediator.send(releasing(quarter, number))
    quarter.sorter.send(Server.payouts.confirm(number, :sorting))
    expect quarter.washer.open_tab("/lots/1").texts(css(".history p"))[..6] == [
      "Sorting: received the share",
      "Released the payout",
      "Washing: accepted the loss. I saw the sacks",
      "Washing: set a deduction of EGP 300.00. I saw the sacks",
      "Handover to the pellet makers: 700 kg counts. Weighed again",
      "Sold to Nile Pipes for EGP 5,000.00",
    ]
  })
}

test "another family can't read a lot's history, or write in it" {
  play(() => {
    number = Quarter().weighed_lot([1000])
    (outsider, _) = new_family("Rizk", :washing, "Nabil")
    expect outsider.send(Server.history.lines(number)) fails e and e.kind is :not_found
    expect outsider.send(Server.history.add_note(number, "Hello")) fails e and e.kind is :not_found
  })
}

// U+202E isn't drawn, and has a browser draw the rest of its paragraph backward.
test "a buyer's name can't turn the price around" with test_tabs {
  play(() => {
    quarter = Quarter()
    number = quarter.weighed_lot(normal_weights)
    sale = Sale { price: 100.09, buyer: "Nile\u{202e}" }
    quarter.pellet_maker.send(Server.payouts.sell(number, Seen.of(none), sale))
    expect quarter.washer.open_tab("/lots/1").texts(css(".history p"))[0]
      == "Sold to Nile for EGP 100.09"
  })
}
