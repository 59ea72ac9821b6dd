import test_tabs { css }
import server/scenarios { kill, start, wait }
import ../share/amounts { Price, Weight }
import ../share/stages { Stage }
import ./history
import ./lots
import ./main { play }
import ./payouts
import ./people { invited }
import ./quarter {
  Quarter, correcting, paid_shares, pay_out, race, releasing, ruling_of, sell, selling, settling,
  sold_lot, withdrawing, writing_off,
}
import ./samples { deal_of, lossy_washing_weights, normal_weights, three }
import ./screens { fill_in_sale, is_asking }

with scenarios

const too_heavy = "The lot's sales would weigh more than its pellets."

test "no sale, correction or ruling leaves more sold than the pellets weigh" {
  play(() => {
    quarter = Quarter()
    number = quarter.weighed_lot(normal_weights)
    sell(quarter, number, 500, 5000)
    expect sell(quarter, number, 300.1, 3000) fails e and e.message == too_heavy
    sell(quarter, number, 300, 3000)
    expect sell(quarter, number, 0.1, 1) fails e and e.message == "All the pellets have been sold."
    for call in [
      correcting(quarter, number, 1, 500.1, 5000),
      ruling_of(quarter, number, :pellets, 799.9),
    ] {
      expect quarter.mediator.send(call) fails e and e.message == too_heavy
    }

    quarter.mediator.send(ruling_of(quarter, number, :pellets, 805))
    expect quarter.lot(number).left == 5
    quarter.mediator.send(correcting(quarter, number, 1, 505, 5000))
    expect quarter.lot(number).left == 0
  })
}

test "the form starts at what's left, and each form says why a weight is refused" with test_tabs {
  play(() => {
    quarter = Quarter()
    tab = quarter.mediator.open_tab("/lots/{quarter.weighed_lot(normal_weights)}")
    expect tab.value("Weight sold (kg)") == "800.0"
    fill_in_sale(tab, "9000", weight: "299.5")
    tab.click("Record the sale")
    expect tab.value("Weight sold (kg)") == "500.5" and tab.value("Buyer") == ""

    fill_in_sale(tab, "9000", weight: "500.6")
    tab.click("Record the sale")
    expect tab.texts(css(".field-error")) == [too_heavy]

    tab.click("Correct sale 1")
    tab.type(css("dialog [name=weight]"), "300")
    tab.click("Save")
    expect tab.texts(css(".sales dd")) == ["300 kg", "500 kg"]
    expect tab.texts(css(".history p"))[..2] == [
      "Corrected sale 1: 300 kg to Nile Pipes for EGP 9,000.00",
      "Sale 1: sold 299.5 kg to Nile Pipes for EGP 9,000.00",
    ]

    tab.click("Change: Finished pellets")
    tab.type("Weight that counts (kg)", "299.9")
    tab.type("Reason", "Weighed again")
    tab.click("Save the decision")
    expect tab.texts(css("dialog .field-error")) == [too_heavy]
  })
}

test "a lot's sales come to no more than EGP 100,000,000" {
  play(() => {
    quarter = Quarter()
    (number, too_dear) = (
      quarter.weighed_lot(normal_weights),
      "A lot's sales can't come to more than EGP 100,000,000.",
    )
    sell(quarter, number, 1, 99_999_999)
    expect sell(quarter, number, 1, 1.01) fails e and e.message == too_dear
    sell(quarter, number, 1, 1)
    expect not quarter.lot(number).allowed.has(:sell)
    for call in [selling(quarter, number, 1, 0.01), correcting(quarter, number, 2, 1, 1.01)] {
      expect quarter.pellet_maker.send(call) fails e and e.message == too_dear
    }

    quarter.pellet_maker.send(correcting(quarter, number, 1, 798, 99_999_998))
    sell(quarter, number, 1, 1)
    pay_out(quarter, number)
  })
}

test "two relatives who enter one sale together save it once" {
  delays = [each(0, 1, 50), each(0, 1, 50)]
  play(() => {
    quarter = Quarter()
    (relative, _) = invited("Mina", family_id: quarter.family_ids.pelleting)
    number = quarter.weighed_lot(normal_weights)
    call = selling(quarter, number, 300, 9000)
    saved = simulate(
      only: [],
      () => race([(copy quarter.pellet_maker, copy call), (copy relative, copy call)], delays),
    )
    expect saved[0] != saved[1] and quarter.lot(number).left == 500
  })
}

test "a sale is saved once, whatever the network does" with test_tabs {
  play(() => {
    quarter = Quarter()
    tab = quarter.pellet_maker.open_tab("/lots/{quarter.weighed_lot(normal_weights)}")
    fill_in_sale(tab, "9000", weight: "300")
    tab.set_network(each(:lost_request(1), :lost_reply(1), :repeat(5s)))
    tab.click("Record the sale")
    wait(45s)
    expect tab.texts(css(".sales dd")) == ["300 kg", "500 kg"] and tab.value("Buyer") == ""
  })
}

test "only the mediator withdraws a sale, which then counts toward nothing" with test_tabs {
  play(() => {
    quarter = Quarter()
    number = sold_lot(quarter, normal_weights, 10_000)
    canceling = Server.lots.cancel(number, "Entered twice")
    expect quarter.mediator.send(canceling) fails e and e.message.starts_with("This lot has sold")
    expect quarter.pellet_maker.send(withdrawing(quarter, number, 1)) fails e
      and e.kind is :forbidden
    expect not quarter.pellet_maker.open_tab("/lots/1").is_visible("Withdraw sale 1")

    tab = quarter.mediator.open_tab("/lots/1")
    tab.click("Withdraw sale 1")
    tab.type("Reason", "The check bounced")
    tab.click("Withdraw the sale")
    expect tab.count(css("dialog[open], .payout, .sales td button")) == 0
    expect tab.is_visible("Ready to sell") and tab.texts(css(".sales dd")) == ["0 kg", "800 kg"]
    expect tab.texts(css(".fate")) == ["Withdrawn: The check bounced"]
    expect tab.texts(css(".history p"))[..2] == [
      "Withdrew sale 1. The check bounced",
      "Sale 1: sold 800 kg to Nile Pipes for EGP 10,000.00",
    ]
    tab.visit("/money")
    expect tab.texts(css(".stats dd")) == ["EGP 0.00", "EGP 0.00", "EGP 0.00"]

    sell(quarter, number, 800, 9000)
    expect quarter.lot(number).sales.map(it => it.number) == [1, 2]
    for call in [withdrawing(quarter, number, 1), correcting(quarter, number, 1, 1, 1)] {
      expect quarter.mediator.send(call) fails e
        and e.message == "Only a sale that's awaiting its payout can be changed."
    }

    quarter.mediator.send(withdrawing(quarter, number, 2))
    quarter.mediator.send(canceling)
    expect quarter.lot(number).status is :canceled
  })
}

const mediators_only = "A mediator entered this sale, so only a mediator can correct it."

test "the pellet makers can't change a sale that the mediator recorded" with test_tabs {
  play(() => {
    quarter = Quarter()
    number = quarter.weighed_lot(normal_weights)
    deal = deal_of(800, 20_000)
    quarter.mediator.send(selling(quarter, number, deal.weight, deal.price))
    (lot, lines) = (quarter.lot(number), quarter.mediator.send(Server.history.lines(number)))
    for is_restarted in [false, true] {
      if is_restarted {
        kill()
        start([])
      }

      for changed in [deal_of(800, 2000), deal_of(80, 20_000), Deal { ..deal, buyer: "Delta" }] {
        call = Server.sales.correct(number, 1, Seen.of(lot.snapshot), changed)
        expect quarter.pellet_maker.send(call) fails e and e.message == mediators_only
      }
    }

    expect quarter.lot(number) == lot
    expect quarter.mediator.send(Server.history.lines(number)) == lines
    sellers = quarter.pellet_maker.open_tab("/lots/{number}")
    expect sellers.count(css(".sales td button")) == 0 and sellers.is_visible(mediators_only)

    tab = quarter.mediator.open_tab("/lots/{number}")
    tab.click("Correct sale 1")
    tab.type(css("dialog [name=price]"), "21000")
    tab.click("Save")
    pay_out(quarter, number)
    expect paid_shares(quarter, number) == [three(8400, 5250, 7350)]
  })
}

test "a sale that the mediator corrects is no longer the pellet makers', but their others are"
    with test_tabs {
  play(() => {
    quarter = Quarter()
    number = quarter.weighed_lot(normal_weights)
    sell(quarter, number, 300, 6000)
    sell(quarter, number, 200, 5000)
    quarter.mediator.send(correcting(quarter, number, 1, 300, 7500))
    expect quarter.pellet_maker.send(correcting(quarter, number, 1, 300, 6000)) fails e
      and e.message == mediators_only

    tab = quarter.pellet_maker.open_tab("/lots/{number}")
    expect not tab.is_visible("Correct sale 1")
    expect tab.count(css(".sales tbody tr"), showing: mediators_only) == 1
    tab.click("Correct sale 2")
    tab.type(css("dialog [name=price]"), "5500")
    tab.click("Save")
    pay_out(quarter, number)
    expect quarter.lot(number).payouts.map(it => it.price) == [13_000]
    expect paid_shares(quarter, number) == [three(5200, 3250, 4550)]
  })
}

test "the mediator takes over a sale by saving it as it is, and all see that until its payout"
    with test_tabs {
  play(() => {
    quarter = Quarter()
    number = quarter.weighed_lot(normal_weights)
    sell(quarter, number, 300, 6000)
    tab = quarter.mediator.open_tab("/lots/{number}")
    tab.click("Correct sale 1")
    tab.click("Cancel")
    sell(quarter, number, 200, 5000)
    wait(5s)
    expect tab.is_visible("Correct sale 2")
    tab.click("Correct sale 1")
    tab.click("Save")
    expect not is_asking(tab)

    families = Stage.all.map(stage => quarter.worker(stage).open_tab("/lots/{number}"))
    for family in families {
      expect family.texts(css(".sales tbody tr")).map(it => it.contains(mediators_only))
        == [false, true]
    }

    expect families[2].is_visible("Correct sale 2") and not families[2].is_visible("Correct sale 1")
    pay_out(quarter, number)
    expect paid_shares(quarter, number) == [three(4400, 2750, 3850)]
    wait(5s)
    expect not families.any(family => family.is_visible(mediators_only))
  })
}

test "a correction that races the mediator's is saved before it, or not at all" {
  delays = [each(0, 1, 50), each(0, 1, 50)]
  play(() => {
    quarter = Quarter()
    number = sold_lot(quarter, normal_weights, 6000)
    attempts = [
      (copy quarter.mediator, correcting(quarter, number, 1, 800, 7500)),
      (copy quarter.pellet_maker, correcting(quarter, number, 1, 800, 5000)),
    ]
    saved = simulate(only: [], () => race(attempts, delays))
    price: Price = if saved[0] { 7500 } else { 5000 }
    lot = quarter.pellet_maker.send(Server.lots.one(number))
    expect saved[0] != saved[1] and lot.sales[0].price == price
    expect lot.allowed.has(:correct_sale(1)) == saved[1]
  })
}

test "a lot has up to 100 sales, counting those paid out but not those withdrawn" {
  play(() => {
    quarter = Quarter()
    number = quarter.weighed_lot(normal_weights)
    for count in 1..=100 {
      sell(quarter, number, 1, 30)
      if count == 60 { pay_out(quarter, number) }
    }

    expect sell(quarter, number, 1, 30) fails e
      and e.message == "A lot can't have more than 100 sales."
    quarter.mediator.send(withdrawing(quarter, number, 70))
    sell(quarter, number, 1, 30)
    lot = quarter.lot(number)
    expect lot.sales.last()?.number == 101 and lot.left == 700 and lot.due?.price == 1200
  })
}

test "after a payout the mediator writes off the rest, which closes the lot" with test_tabs {
  play(() => {
    quarter = Quarter()
    number = quarter.weighed_lot(normal_weights)
    too_soon = "The rest can only be written off after a payout, with no sale waiting."
    expect quarter.mediator.send(writing_off(quarter, number)) fails e and e.message == too_soon
    sell(quarter, number, 795, 10_000)
    expect quarter.mediator.send(writing_off(quarter, number)) fails e and e.message == too_soon
    pay_out(quarter, number)
    expect paid_shares(quarter, number) == [three(4000, 2500, 3500)]
    sell(quarter, number, 1, 10)
    expect quarter.mediator.send(writing_off(quarter, number)) fails e and e.message == too_soon
    quarter.mediator.send(withdrawing(quarter, number, 2))
    expect quarter.pellet_maker.send(writing_off(quarter, number)) fails e and e.kind is :forbidden

    tab = quarter.mediator.open_tab("/lots/1")
    tab.click("Write off the rest")
    expect tab.texts(css("dialog[open] p"))
      == ["This closes the lot, so the 5 kg that's left can never be sold."]
    tab.type("Reason", "It's only dust")
    tab.click("Yes, write it off")
    expect tab.is_visible("Paid out") and tab.texts(css(".sales dd")) == ["795 kg", "0 kg", "5 kg"]
    expect tab.is_visible("The mediator wrote off the rest: It's only dust")
    expect tab.texts(css(".history p"))[0] == "Wrote off the last 5 kg. It's only dust"
    for call in [selling(quarter, number, 5, 50), writing_off(quarter, number)] {
      expect quarter.mediator.send(call) fails e
        and e.message == "This lot has been paid out, so it can't change."
    }

    quarter.sorter.send(Server.payouts.confirm(number, 1, :sorting))
    expect tab.texts(css(".stage-pelleting .loss")) == ["Lost 30 kg (3.6%)"]
    tab.visit("/losses")
    expect tab.texts(css(".step strong"))[3..] == ["Lost 30 kg (3.6%)", "800 kg"]
    expect tab.texts(css(".strip p"))[2] == "Fawzy Lost 30 kg (3.6%)"
  })
}

test "a write-off drops what remains of a deduction, and says so first" with test_tabs {
  play(() => {
    quarter = Quarter()
    number = quarter.weighed_lot(lossy_washing_weights)
    quarter.mediator.send(settling(quarter, number, :washing, 1500))
    sell(quarter, number, 200, 4000)
    pay_out(quarter, number)
    tab = quarter.mediator.open_tab("/lots/1")
    tab.click("Write off the rest")
    expect tab.is_visible("The EGP 500.00 that remains to be deducted from Girgis is dropped.")
    tab.type("Reason", "It got wet")
    tab.click("Yes, write it off")
    expect tab.texts(css(".decision p")) == [
      "The mediator deducted EGP 1,000.00, the whole share, in place of EGP 1,500.00: I saw the sacks",
    ]
    expect quarter.lot(number).stages[1].to_deduct == 0
  })
}

test "of two relatives who enter one sale, the second is told that it has changed" with test_tabs {
  is_heard_of = each(true, false)
  play(() => {
    quarter = Quarter()
    (relative, _) = invited("Mina", family_id: quarter.family_ids.pelleting)
    number = quarter.weighed_lot(normal_weights)
    (first, second) = (quarter.pellet_maker.open_tab("/lots/1"), relative.open_tab("/lots/1"))
    fill_in_sale(first, "9000", weight: "300")
    fill_in_sale(second, "9000", weight: "300")

    // Either her page hears of the other sale before she presses, or her request has already left.
    if not is_heard_of {
      second.set_network(:late_request(5s))
      second.click("Record the sale")
    }

    first.click("Record the sale")
    wait(10s)
    if is_heard_of { second.click("Record the sale") }
    expect second.has_text(css("body"), "has changed since") and quarter.lot(number).left == 500

    mediator = quarter.mediator.open_tab("/lots/1")
    mediator.click("Release the payout")
    second.set_network(:ok)
    second.reload()
    fill_in_sale(second, "9000", weight: "300")
    second.click("Record the sale")
    expect second.texts(css(".sales dd")) == ["600 kg", "200 kg"]
    wait(3s)
    mediator.click("Yes, release it")
    expect mediator.has_text(css("body"), "has changed since")
      and paid_shares(quarter, number) == []
  })
}

test "after any change to a lot's sales, each call from an older screen is refused as changed" {
  change = each(0..6)
  play(() => {
    quarter = Quarter()
    number = quarter.weighed_lot(normal_weights)
    sell(quarter, number, 300, 9000)
    late = [
      selling(quarter, number, 500, 6500),
      correcting(quarter, number, 1, 300, 9500),
      withdrawing(quarter, number, 1),
      releasing(quarter, number),
      writing_off(quarter, number),
    ]
    match change {
      0..=3 => quarter.mediator.send(late[change])
      4 => {
        sell(quarter, number, 1, 1)
        quarter.mediator.send(withdrawing(quarter, number, 2))
      }
      else => {
        sell(quarter, number, 500, 1)
        pay_out(quarter, number)
      }
    }

    before = quarter.lot(number)
    for call in late {
      expect quarter.mediator.send(call) fails e and e.code == "changed_elsewhere"
    }

    expect quarter.lot(number) == before
  })
}

test "each of the mediator's dialogs notices a sale that's made while it's open" with test_tabs {
  (opener, field, button) = each(
    ("Correct sale 2", "buyer", "Save"),
    ("Withdraw sale 2", "reason", "Withdraw the sale"),
    ("Write off the rest", "reason", "Yes, write it off"),
  )
  play(() => {
    quarter = Quarter()
    number = quarter.weighed_lot(normal_weights)
    sell(quarter, number, 100, 3000)
    pay_out(quarter, number)
    is_write_off = opener == "Write off the rest"
    if not is_write_off { sell(quarter, number, 100, 3000) }
    tab = quarter.mediator.open_tab("/lots/1")
    tab.click(opener)
    tab.type(css(if field == "buyer" { "dialog [name=buyer]" } else { "dialog textarea" }), "Delta")
    tab.set_network(:late_request(5s))
    tab.click(button)
    sell(quarter, number, 100, 3000)
    if is_write_off { pay_out(quarter, number) }
    before = quarter.lot(number)
    wait(10s)
    expect tab.has_text(css("body"), "has changed since") and quarter.lot(number) == before
  })
}

test "a payout isn't released from a screen that shows other kilograms left" {
  play(() => {
    quarter = Quarter()
    number = quarter.weighed_lot(normal_weights)
    sell(quarter, number, 795, 10_000)
    late = releasing(quarter, number)
    quarter.mediator.send(ruling_of(quarter, number, :pellets, 795))
    expect quarter.mediator.send(late) fails e and e.code == "changed_elsewhere"
  })
}

test "a lot with the longest texts and figures fits a small phone, in both languages"
    with test_tabs {
  set_time_limit(120s)
  language = each("en", "ar")
  play(() => {
    quarter = Quarter()
    number = quarter.weighed_lot([100_000, 90_000, 90_000, 70_000, 70_000, 68_000])
    quarter.mediator.send(settling(quarter, number, :washing, 100_000_000))
    deal = Deal { buyer: "W".repeat(60), weight: 0.1, price: 49_999_999.99 }
    for count in 1..=3 {
      quarter.mediator.send(
        Server.sales.record(number, Seen.of(quarter.lot(number).snapshot), deal)
      )
      seen = Seen.of(quarter.lot(number).snapshot)
      if count == 1 {
        quarter.mediator.send(Server.sales.withdraw(number, 1, seen, "W".repeat(500)))
      }

      if count == 2 { pay_out(quarter, number) }
    }

    for person in [copy quarter.mediator, copy quarter.sorter] {
      tab = person.open_tab("/?lang={language}")
      tab.resize(340, 700)
      for screen in ["lots/1", "money"] {
        tab.visit("/{screen}")
        expect not tab.overflows_horizontally(css("html"))
        expect not tab.overflows_horizontally(
          css(if screen == "money" { ".debts table" } else { ".sales table" })
        )
      }
    }
  })
}
