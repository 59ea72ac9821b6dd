import calls { Edit, Seen }
import test_tabs { css }
import server/scenarios { anonymous, checkpoint, kill, start }
import ../share/agreement { Terms, suggested }
import ../share/amounts { Weight }
import ../share/checkpoints { Reading }
import ./account { joined, mailed_code, signed_in }
import ./families
import ./ledger { Deal }
import ./lots { NewLot }
import ./people { id_of, invited }
import ./quarter { Quarter, new_family, pay_out, recording, ruling_of, settling, sold_lot }
import ./reset
import ./sales
import ./samples { normal_weights }
import ./terms
import ./main { play }
import ./mediation
import ./payouts

with scenarios

test "the history keeps a corrected weight, and hides both from the other family" with test_tabs {
  play(() => {
    quarter = Quarter()
    number = quarter.weighed_lot([1000, 90])
    quarter.sorter.send(recording(number, :sorting_out, 900, was: 90))
    tab = quarter.washer.open_tab("/lots/1")
    tab.type("Note", "The sacks came wet")
    tab.click("Add a note")
    hidden = "Handover to the washers: weighed, and hidden for now"
    expect tab.texts(css(".history p"))
      == ["The sacks came wet", hidden, hidden, "Before sorting: weighed 1,000 kg"]
    expect tab.texts(css(".history bdi")) == ["Youssef", "Mariam", "Mariam", "Mariam"]
    expect quarter.sorter.open_tab("/lots/1").texts(css(".history p"))[1..3]
      == ["Handover to the washers: weighed 900 kg", "Handover to the washers: weighed 90 kg"]
  })
}

test "the history has each decision, and each step of the payout" with test_tabs {
  play(() => {
    quarter = Quarter()
    number = sold_lot(quarter, [1000, 900, 900, 720, 680, 680], 5000)
    quarter.mediator.send(ruling_of(quarter, number, :to_pellet_makers, 700))
    quarter.mediator.send(settling(quarter, number, :washing, 300))
    quarter.mediator.send(settling(quarter, number, :washing))
    pay_out(quarter, number)
    quarter.sorter.send(Server.payouts.confirm(number, 1, :sorting))
    expect quarter.washer.open_tab("/lots/1").texts(css(".history p"))[..6] == [
      "Sorting: received the share of payout 1",
      "Released payout 1, of EGP 5,000.00",
      "Washing: accepted the loss. I saw the sacks",
      "Washing: set a deduction of EGP 300.00. I saw the sacks",
      "Handover to the pellet makers: 700 kg counts. Weighed again",
      "Sale 1: sold 680 kg to Nile Pipes for EGP 5,000.00",
    ]
  })
}

test "two accounts with one name are told apart by numbers, which last" with test_tabs {
  play(() => {
    quarter = Quarter()
    (namesake, _) = invited("other", family_id: quarter.family_ids.washing, shown_as: "Youssef")
    number = quarter.weighed_lot([1000])
    quarter.washer.send(recording(number, :washing_in, 900))
    namesake.send(recording(number, :washing_in, 800, was: 900))
    for _ in 0..2 {
      tab = quarter.mediator.open_tab("/lots/{number}")
      authors = tab.texts(css(".history small")).map(it => Text(it.cut_text(" – ").0))
      expect authors[0] != authors[1]
      expect authors == ["Youssef #6", "Youssef #4", "Mariam #3"]
      tab.visit("/families")
      expect tab.texts(css(".stage-washing .name-tag")) == ["Youssef #4", "Youssef #6"]
      tab.visit("/families/people")
      expect tab.texts(css("tbody tr"))[4..]
        == ["Youssef #4 youssef@example.com Girgis", "Youssef #6 other@example.com Girgis"]
      kill()
      start([])
    }

    quarter.mediator.send(Server.people.invite("Nabil", "nabil@example.com", :member))
    tab = quarter.mediator.open_tab("/families/people")
    expect tab.is_visible("Nabil #7")
    quarter.mediator.send(Server.people.withdraw(id_of(quarter.mediator, "nabil")))
    _ = joined("mina")
    tab.reload()
    expect tab.is_visible("mina #8")
  })
}

test "another family can't read a lot's history, or write in it" {
  play(() => {
    number = Quarter().weighed_lot([1000])
    (outsider, _) = new_family("Rizk", :washing, "Nabil")
    expect outsider.send(Server.history.lines(number)) fails e and e.kind is :not_found
    expect outsider.send(Server.history.add_note(number, "Hello")) fails e and e.kind is :not_found
  })
}

// U+202E isn't drawn, and has a browser draw the rest of its paragraph backward.
test "a buyer's name can't turn the price around" with test_tabs {
  play(() => {
    quarter = Quarter()
    number = quarter.weighed_lot(normal_weights)
    deal = Deal { buyer: "Nile\u{202e}", weight: 800, price: 100.09 }
    quarter.pellet_maker.send(
      Server.sales.record(number, Seen.of(quarter.lot(number).snapshot), deal)
    )
    expect quarter.washer.open_tab("/lots/1").texts(css(".history p"))[0]
      == "Sale 1: sold 800 kg to Nile for EGP 100.09"
  })
}

// Unicode's embeddings, overrides and isolates.
const direction_marks = "\u{202a}\u{202b}\u{202c}\u{202d}\u{202e}\u{2066}\u{2067}\u{2068}\u{2069}"

fn has_digit_after_mark(paragraph: Str) -> Bool {
  var is_marked = false
  for letter in paragraph.chars {
    if is_marked and letter.is_digit() { return true }
    if direction_marks.contains("{letter}") { is_marked = true }
  }

  false
}

// Opens lot 1, and puts the marks in every kind of text that someone types.
fn mark_everything(quarter: Quarter) {
  (admin, since, text) = (signed_in("admin"), checkpoint(), "Nile{direction_marks}")
  admin.send(Server.people.invite(text, "mal@example.com", :mediator))
  anonymous().send(Server.reset.set_password(mailed_code("mal", since), "a-password"))
  mediator = signed_in("mal")
  _ = mediator.send(Server.terms.set(Edit.of(suggested, Terms { ..suggested, tolerance: 2 })))
  for family in admin.send(Server.families.list()) {
    _ = admin.send(Server.families.rename(family.id, Edit.of(family.name, "{family.name}{text}")))
  }

  _ = quarter.sorter.send(Server.lots.open(NewLot { ..quarter.new_lot(1000), description: text }))
  (own, other) = (quarter.family_ids.washing, admin.send(Server.families.add("2{text}", :washing)))
  mediator.send(Server.lots.reassign(1, :washing, Seen.of(own), other))
  mediator.send(Server.lots.reassign(1, :washing, Seen.of(other), own))
  weights: List<Weight> = [1000, 700, 700, 650, 600, 580]
  for i, reading in Reading.all {
    if i > 0 {
      quarter.worker(reading.stage).send(recording(1, reading, weights[i]))
    }
  }

  mediator.send(ruling_of(quarter, 1, :intake, 990, reason: text))
  loss = quarter.lot(1).stages[0].loss else panic("the loss is known")
  mediator.send(Server.mediation.settle(1, :sorting, Seen.of(loss), 900, text))
  deal = Deal { buyer: text, weight: 580, price: 1000 }
  mediator.send(Server.sales.record(1, Seen.of(quarter.lot(1).snapshot), deal))
  mediator.send(Server.sales.correct(1, 1, Seen.of(quarter.lot(1).snapshot), deal))
  mediator.send(Server.sales.withdraw(1, 1, Seen.of(quarter.lot(1).snapshot), text))
  mediator.send(Server.sales.record(1, Seen.of(quarter.lot(1).snapshot), deal))
  mediator.send(Server.history.add_note(1, text))
}

// A <bdi> isn't enough, since U+2069 ends it early.
test "nothing that someone types can reorder a figure or a date beside it" with test_tabs {
  language = each("en", "ar")
  play(() => {
    quarter = Quarter()
    mark_everything(quarter)
    for path in ["/lots/1", "/", "/lots", "/losses", "/money", "/terms"] {
      tab = quarter.mediator.open_tab("{path}?lang={language}")
      paragraphs = tab.texts(css("h1, h2, h3, p, small, dt, dd, td, .lot-card span"))
      expect paragraphs.any(it => it.contains("Nile"))
      expect paragraphs.filter(it => has_digit_after_mark(it)) == []
    }
  })
}
