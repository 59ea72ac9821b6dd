import test_tabs { css }
import server/scenarios { kill, start, wait }
import ../share/amounts { Amount, Price, Weight }
import ./account { signed_in }
import ./history
import ./lots
import ./main { play }
import ./people { invited }
import ./quarter {
  Quarter, correcting, paid_shares, pay_out, race, releasing, ruling_of, sell, selling, settling,
  sold_lot, withdrawing,
}
import ./samples { lossy_washing_weights, normal_weights, three }
import ./screens { fill_in_sale }

with scenarios

const held = "The mediator has to settle this lot first."

test "a payout waits until every unusual loss is settled" {
  play(() => {
    quarter = Quarter()
    number = sold_lot(quarter, [1000, 900, 900, 700, 700, 600], 10_000)
    expect pay_out(quarter, number) fails e and e.message == held
    quarter.mediator.send(settling(quarter, number, :washing, 500))
    expect pay_out(quarter, number) fails e and e.message == held
    quarter.mediator.send(settling(quarter, number, :pelleting))
    pay_out(quarter, number)
    expect quarter.lot(number).status is :paid
    expect paid_shares(quarter, number) == [three(4250, 2000, 3750)]
  })
}

test "a payout waits for a ruling on weights that disagree" {
  play(() => {
    quarter = Quarter()
    number = sold_lot(quarter, [1000, 900, 900, 840, 820, 800], 10_000)
    expect pay_out(quarter, number) fails e and e.message == held
    quarter.mediator.send(ruling_of(quarter, number, :to_pellet_makers, 830))
    pay_out(quarter, number)
  })
}

test "each step is refused before its time, and to anyone whose step it isn't" {
  play(() => {
    quarter = Quarter()
    early = quarter.weighed_lot(normal_weights[..5])
    expect quarter.pellet_maker.send(selling(quarter, early, 800, 100)) fails e
      and e.message == "The pellets have to be weighed first."
    expect pay_out(quarter, early) fails e and e.message == "The pellets haven't been sold yet."

    number = sold_lot(quarter, normal_weights, 100)
    confirming = Server.payouts.confirm(number, 1, :washing)
    expect quarter.washer.send(confirming) fails e and e.message == "This lot hasn't been paid out."
    for call in [selling(quarter, number, 1, 900), correcting(quarter, number, 1, 800, 900)] {
      expect quarter.washer.send(call) fails e and e.kind is :forbidden
    }

    expect quarter.pellet_maker.send(releasing(quarter, number)) fails e and e.kind is :forbidden
    pay_out(quarter, number)
    expect quarter.pellet_maker.send(confirming) fails e and e.kind is :forbidden
    expect quarter.mediator.send(confirming) fails e and e.kind is :forbidden
    quarter.washer.send(confirming)
    expect quarter.washer.send(confirming) fails e
      and e.message == "Your family already has its share."
  })
}

test "a lot that's been paid out can't be changed, or paid again" {
  play(() => {
    quarter = Quarter()
    number = sold_lot(quarter, normal_weights, 100)
    pay_out(quarter, number)
    for call in [
      releasing(quarter, number),
      selling(quarter, number, 1, 5),
      correcting(quarter, number, 1, 800, 5),
      ruling_of(quarter, number, :pellets, 5),
    ] {
      expect quarter.mediator.send(call) fails e
        and e.message == "This lot has been paid out, so it can't change."
    }
  })
}

test "if a price is corrected as it's paid out, only one of the two happens" {
  delays = [each(0, 1, 50), each(0, 1, 50)]
  play(() => {
    quarter = Quarter()
    number = sold_lot(quarter, normal_weights, 1000)
    attempts = [
      (copy quarter.mediator, releasing(quarter, number)),
      (copy quarter.pellet_maker, correcting(quarter, number, 1, 800, 100)),
    ]
    simulate(only: [], () => {
      saved = race(attempts, delays)
      lot = quarter.lot(number)
      expect saved[0] != saved[1] and (lot.status is :paid) == saved[0]
      expect paid_shares(quarter, number) == if saved[0] { [three(400, 250, 350)] } else { [] }
      expect lot.due?.division.shares == if saved[0] { none } else { some(three(40, 25, 35)) }
    })
  })
}

test "if a ruling makes a loss unusual as it's paid out, only one of the two happens" {
  delays = [each(0, 1, 50), each(0, 1, 50)]
  play(() => {
    quarter = Quarter()
    number = sold_lot(quarter, normal_weights, 1000)
    attempts = [
      (copy quarter.mediator, releasing(quarter, number)),
      (signed_in("admin"), ruling_of(quarter, number, :intake, 2000)),
    ]
    saved = simulate(only: [], () => race(attempts, delays))
    expect saved[0] != saved[1]
    expect quarter.lot(number).status == if saved[0] { :paid } else { :held }
  })
}

test "a sale shows each family's share, which is then released and received" with test_tabs {
  play(() => {
    quarter = Quarter()
    number = quarter.weighed_lot(lossy_washing_weights)
    (seller, mediator) =
      (quarter.pellet_maker.open_tab("/lots/1"), quarter.mediator.open_tab("/lots/1"))
    fill_in_sale(seller, "2000")
    seller.click("Record the sale")
    seller.click("Correct sale 1")
    seller.type("Price for that weight (EGP)", "20000.01")
    seller.click("Save")
    expect seller.texts(css(".amount"))
      == ["EGP 8,000.01", "EGP 5,000.00", "EGP 7,000.00", "EGP 20,000.01"]
    wait(2s)
    expect not mediator.is_visible("Release the payout")

    quarter.mediator.send(settling(quarter, number, :washing, 900))
    wait(3s)
    mediator.click("Release the payout")
    mediator.click("Yes, release it")

    washer = quarter.washer.open_tab("/lots/1")
    expect washer.is_visible("Your family's share of payout 1 is EGP 4,100.00")
    expect washer.texts(css(".basis"))
      == ["40%, plus EGP 450.00", "25%, less EGP 900.00", "35%, plus EGP 450.00"]
    expect washer.texts(css(".amount"))
      == ["EGP 8,450.01", "EGP 4,100.00", "EGP 7,450.00", "EGP 20,000.01"]
    washer.click("We have received it: Payout 1")
    washer.click("Yes, all of it")
    expect washer.texts(css(".basis + small")) == ["Not received yet", "Received", "Received"]
  })
}

test "a payout is saved once and survives a restart, even if the server or its disk fails" {
  play(() => {
    quarter = Quarter()
    number = sold_lot(quarter, normal_weights, 1000)
    (same_caller, call) =
      (quarter.mediator.with_header("idempotency-key", "payout"), releasing(quarter, number))
    _ = simulate(() => same_caller.post_call(call))
    same_caller.send(call)
    kill()
    start([])
    expect quarter.lot(number).status is :paid
    expect paid_shares(quarter, number) == [three(400, 250, 350)]
    lines = quarter.washer.send(Server.history.lines(number))
    expect lines.count(line => line.told is :whole(:payout_released(_, _))) == 1
  })
}

test "a sale from an old screen doesn't replace a relative's" with test_tabs {
  play(() => {
    quarter = Quarter()
    (relative, _) = invited("Mina", family_id: quarter.family_ids.pelleting)
    number = quarter.weighed_lot(normal_weights)
    tab = relative.open_tab("/lots/{number}")
    fill_in_sale(tab, "9000")

    // Her request leaves before the page hears of the other sale, so only the server can stop it.
    tab.set_network(:late_request(5s))
    tab.click("Record the sale")
    quarter.pellet_maker.send(selling(quarter, number, 800, 10_000))
    wait(10s)
    expect tab.has_text(css("body"), "has changed since")
    expect quarter.lot(number).sales.map(it => it.price) == [10_000]

    // The same goes for a correction.
    late = correcting(quarter, number, 1, 800, 9000)
    quarter.pellet_maker.send(correcting(quarter, number, 1, 800, 9500))
    expect relative.send(late) fails e and e.code == "changed_elsewhere"
  })
}

test "a price that changes while the mediator is confirming isn't paid out" with test_tabs {
  play(() => {
    quarter = Quarter()
    number = sold_lot(quarter, normal_weights, 1000)
    tab = quarter.mediator.open_tab("/lots/1")
    tab.click("Release the payout")
    quarter.pellet_maker.send(correcting(quarter, number, 1, 800, 100))
    wait(3s)
    tab.click("Yes, release it")
    expect tab.has_text(css("body"), "has changed since")
    expect quarter.lot(number).status is :sold
  })
}

test "a deduction that's more than the share isn't shown as taken in full" with test_tabs {
  play(() => {
    quarter = Quarter()
    number = sold_lot(quarter, lossy_washing_weights, 10_000)
    quarter.mediator.send(settling(quarter, number, :washing, 9000))
    pay_out(quarter, number)
    tab = quarter.washer.open_tab("/lots/1")
    expect tab.texts(css(".basis"))[1] == "25%, less EGP 2,500.00"
    expect tab.texts(css(".decision p")) == [
      "The mediator deducted EGP 2,500.00, the whole share, in place of EGP 9,000.00: I saw the sacks",
    ]
    expect tab.texts(css(".history p"))[1]
      == "Washing: set a deduction of EGP 9,000.00. I saw the sacks"
  })
}

// The first amount that follows `words` in the text.
fn amount_after(words: Str, text: Str) -> amounts.Pounds? {
  rest = try text.cut_text("{words} EGP ").1
  amounts.Pounds.read(rest.replace(",", "").replace(":", " ").cut(' ').0)
}

// The weights give just one stage an unusual loss.
table weights_troubled_at(stage: Stage) -> List<Weight> {
  :sorting   => [1000, 700, 700, 650, 650, 630]
  :washing   => lossy_washing_weights
  :pelleting => [1000, 900, 900, 830, 830, 600]
}

test "whatever a sold lot says was deducted is what that family lost" with test_tabs {
  set_time_limit(2m)
  stage = each(Stage.sorting, :washing, :pelleting)
  deduction: Amount = each(0.01, 350, 9000)
  play(() => {
    quarter = Quarter()
    weights = weights_troubled_at(stage)
    number = sold_lot(quarter, weights, 1)
    quarter.mediator.send(settling(quarter, number, stage, deduction))
    prices: List<Price> = [100_000, 1000, 1400, 100.01]
    for price in prices {
      quarter.pellet_maker.send(correcting(quarter, number, 1, weights[5], price))
      tab = quarter.worker(stage).open_tab("/lots/1")
      division = quarter.lot(number).due?.division else panic("it has been sold")
      lost = division.agreed.at(stage) - division.shares.at(stage)
      told = tab.texts(css("main p")).filter_map(text => amount_after("deducted", text))
      expect not told.is_empty() and told.all(amount => amount == lost)
    }
  })
}

test "a lot is paid out as it sells, and each payout is confirmed by itself" with test_tabs {
  play(() => {
    quarter = Quarter()
    number = quarter.weighed_lot(normal_weights)
    sell(quarter, number, 300, 9000)
    sell(quarter, number, 200, 6500)
    pay_out(quarter, number)
    expect pay_out(quarter, number) fails e and e.message == "Every sale has already been paid out."
    washer = quarter.washer.open_tab("/lots/1")
    expect washer.is_visible("Partly sold")
      and washer.texts(css(".sales dd")) == ["500 kg", "300 kg"]

    quarter.sorter.send(Server.payouts.confirm(number, 1, :sorting))
    sell(quarter, number, 300, 8000)
    money = quarter.mediator.open_tab("/money")
    expect money.texts(css(".stats dd")) == ["EGP 8,000.00", "EGP 3,875.00", "EGP 11,625.00"]
    washer.reload()
    expect washer.texts(css(".sales tbody tr")) == [
      "Sale 3 Nile Pipes 300 kg EGP 8,000.00 EGP 26.67 Awaiting payout",
      "Sale 2 Nile Pipes 200 kg EGP 6,500.00 EGP 32.50 In payout 1",
      "Sale 1 Nile Pipes 300 kg EGP 9,000.00 EGP 30.00 In payout 1",
    ]

    pay_out(quarter, number)
    washer.reload()
    washer.click("We have received it: Payout 2")
    washer.click("Yes, all of it")
    expect washer.is_visible("Paid out")
    expect washer.texts(css(".task h2")) == ["Your family's share of payout 1 is EGP 3,875.00"]
    expect washer.texts(css(".payout h3, .covered"))
      == ["Payout 2", "Sale 3", "Payout 1", "Sales 1 and 2"]
    expect washer.texts(css(".payout .amount")) == [
      "EGP 3,200.00", "EGP 2,000.00", "EGP 2,800.00", "EGP 8,000.00",
      "EGP 6,200.00", "EGP 3,875.00", "EGP 5,425.00", "EGP 15,500.00",
    ]
    expect washer.texts(css(".basis + small"))
      == ["Not received yet", "Received", "Received", "Received", "Not received yet", "Received"]
    money.reload()
    expect money.texts(css(".debts tbody tr"))
      == ["Lot 1 Payout 1 Fawzy Girgis EGP 3,875.00", "Lot 1 Payout 2 Fawzy Hanna EGP 3,200.00"]

    expect quarter.washer.send(Server.payouts.confirm(number, 2, :washing)) fails e
      and e.message == "Your family already has its share."
    for missing in [Int.min_value(), 0, 3] {
      expect quarter.washer.send(Server.payouts.confirm(number, missing, :washing)) fails e
        and e.message == "There's no such payout."
    }
  })
}

test "a deduction is taken once over the payouts, and the first makes it final" with test_tabs {
  play(() => {
    quarter = Quarter()
    number = quarter.weighed_lot(lossy_washing_weights)
    sell(quarter, number, 200, 4000)
    expect pay_out(quarter, number) fails e and e.message == held
    quarter.mediator.send(settling(quarter, number, :washing, 1500))
    pay_out(quarter, number)
    tab = quarter.mediator.open_tab("/lots/1")
    expect tab.texts(css(".decision p")) == [
      "The mediator set a deduction of EGP 1,500.00: I saw the sacks",
      "Payouts have taken EGP 1,000.00 so far, and EGP 500.00 remains to be deducted.",
    ]
    expect tab.count(css(".chain button")) == 0
    for call in [
      settling(quarter, number, :washing, 1000),
      ruling_of(quarter, number, :intake, 990),
    ] {
      expect quarter.mediator.send(call) fails e
        and e.message
          == "This lot has had a payout, so its weights and the mediator's decisions are final."
    }

    sell(quarter, number, 280, 6000)
    pay_out(quarter, number)
    sell(quarter, number, 200, 4000)
    pay_out(quarter, number)
    expect paid_shares(quarter, number)
      == [three(2100, 0, 1900), three(2650, 1000, 2350), three(1600, 1000, 1400)]
    tab.reload()
    expect tab.texts(css(".decision p")) == ["The mediator deducted EGP 1,500.00: I saw the sacks"]
  })
}

test "a payout's prices are added up before they're divided, and are then final" {
  play(() => {
    quarter = Quarter()
    (together, apart) = (quarter.weighed_lot(normal_weights), quarter.weighed_lot(normal_weights))
    for _ in 0..2 {
      sell(quarter, together, 1, 100.03)
      sell(quarter, apart, 1, 100.03)
      pay_out(quarter, apart)
    }

    pay_out(quarter, together)
    expect paid_shares(quarter, together) == [three(80.03, 50.01, 70.02)]
    expect paid_shares(quarter, apart) == [three(40.02, 25, 35.01), three(40.02, 25, 35.01)]

    // The second time round, another sale is waiting.
    for _ in 0..2 {
      for call in [correcting(quarter, apart, 1, 1, 50), withdrawing(quarter, apart, 2)] {
        expect quarter.mediator.send(call) fails e
          and e.message == "Only a sale that's awaiting its payout can be changed."
      }

      expect quarter.mediator.send(Server.lots.cancel(apart, "Entered twice")) fails e
        and e.message.starts_with("This lot has sold, so it can't be canceled.")
      sell(quarter, apart, 1, 1)
    }
  })
}

test "a share of zero isn't owed, and needs no confirming" with test_tabs {
  play(() => {
    quarter = Quarter()
    closed = sold_lot(quarter, lossy_washing_weights, 4000)
    open = quarter.weighed_lot(lossy_washing_weights)
    sell(quarter, open, 200, 4000)
    for number in [closed, open] {
      quarter.mediator.send(settling(quarter, number, :washing, 1500))
      pay_out(quarter, number)
      expect quarter.washer.send(Server.payouts.confirm(number, 1, :washing)) fails e
        and e.message == "Your family already has its share."
    }

    tab = quarter.washer.open_tab("/")
    expect tab.texts(css(".for-me h3")) == [] and tab.texts(css(".for-others h3")) == ["Lot 2"]
    tab.visit("/lots/{open}")
    expect tab.count(css(".task")) == 0
    expect tab.texts(css(".basis + small")) == ["Not received yet", "Received"]
    expect quarter.mediator.open_tab("/money").texts(css(".debts tbody tr"))
      == ["Lot 1 Payout 1 Fawzy Hanna EGP 2,100.00", "Lot 2 Payout 1 Fawzy Hanna EGP 2,100.00"]
  })
}

test "a deduction that has lapsed counts again once its ruling is changed back" {
  play(() => {
    quarter = Quarter()
    number = sold_lot(quarter, weights_troubled_at(:sorting), 10_000)
    quarter.mediator.send(settling(quarter, number, :sorting, 500))
    expect quarter.lot(number).due?.division.shares == three(3500, 2750, 3750)
    quarter.mediator.send(ruling_of(quarter, number, :intake, 780))
    expect quarter.lot(number).due?.division.shares == three(4000, 2500, 3500)
    quarter.mediator.send(ruling_of(quarter, number, :intake, 1000))
    expect quarter.lot(number).status is :sold
    pay_out(quarter, number)
    expect paid_shares(quarter, number) == [three(3500, 2750, 3750)]
  })
}

test "with two deductions, each share says how far it is from its percentage" with test_tabs {
  play(() => {
    quarter = Quarter()
    number = sold_lot(quarter, [1000, 900, 900, 700, 700, 600], 10_000)
    quarter.mediator.send(settling(quarter, number, :washing, 100.01))
    quarter.mediator.send(settling(quarter, number, :pelleting, 200.01))
    tab = quarter.washer.open_tab("/lots/{number}")
    expect tab.texts(css(".amount"))
      == ["EGP 4,150.02", "EGP 2,499.99", "EGP 3,349.99", "EGP 10,000.00"]
    expect tab.texts(css(".basis"))
      == ["40%, plus EGP 150.02", "25%, less EGP 0.01", "35%, less EGP 150.01"]
  })
}

test "what a lot says of a deduction follows its sales" with test_tabs {
  play(() => {
    quarter = Quarter()
    number = quarter.weighed_lot(lossy_washing_weights)
    quarter.mediator.send(settling(quarter, number, :washing, 1500))
    expect decisions(quarter) == ["The mediator deducted EGP 1,500.00: I saw the sacks"]
    sell(quarter, number, 200, 4000)
    expect decisions(quarter) == ["The mediator set a deduction of EGP 1,500.00: I saw the sacks"]
    quarter.pellet_maker.send(correcting(quarter, number, 1, 680, 4000))
    expect decisions(quarter) == [
      "The mediator deducted EGP 1,000.00, the whole share, in place of EGP 1,500.00: I saw the sacks",
    ]
    quarter.mediator.send(withdrawing(quarter, number, 1))
    expect decisions(quarter) == ["The mediator deducted EGP 1,500.00: I saw the sacks"]
  })
}

fn decisions(quarter: Quarter) -> List<Text> {
  quarter.washer.open_tab("/lots/1").texts(css(".decision p"))
}
