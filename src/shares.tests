import ../share/verdicts { Loss }
import ./lot_record { Ruling, Settlement }
import ./samples { lossy_washing_weights, lot_with, sale_of, three }

test "a price is divided by the agreed shares, and an odd piastre goes up the chain" {
  expect agreed(20_000, agreement.suggested) == three(8000, 5000, 7000)
  expect agreed(100.01, agreement.suggested) == three(40.01, 25, 35)
  expect agreed(0.02, agreement.suggested) == three(0.01, 0.01, 0)
}

test "a deduction goes to the other two families in halves" {
  shares = three(400, 250, 350)
  expect after_deductions(shares, three(10.01, 0, 0)) == three(389.99, 255.01, 355)
  expect after_deductions(shares, three(0, 10.01, 0)) == three(405.01, 239.99, 355)
  expect after_deductions(shares, three(0, 0, 10.01)) == three(405.01, 255, 339.99)
  expect after_deductions(shares, three(100, 50, 0)) == three(325, 250, 425)
}

test "a deduction takes no more than the family's share" {
  var lot = lot_with(lossy_washing_weights)
  lot.ledger.record(sale_of(1, 680, 1000))
  loss = Loss { weight_in: 900, weight_out: 700 }
  lot.settlements.washing = Settlement { loss, deduction: 9000, reason: "Two sacks went missing" }
  expect taken(lot, three(400, 250, 350)) == three(0, 250, 0)
  expect due(lot)?.shares == three(525, 0, 475)
}

test "each payout takes what remains of a deduction, up to the family's part" {
  var lot = lot_with(lossy_washing_weights)
  loss = Loss { weight_in: 900, weight_out: 700 }
  lot.settlements.washing = Settlement { loss, deduction: 1500, reason: "Two sacks went missing" }
  payouts: [(Price, PerStage<Amount>, Amount)] = [
    (4000, three(2100, 0, 1900), 500),
    (6000, three(2650, 1000, 2350), 0),
    (4000, three(1600, 1000, 1400), 0),
  ]
  for i, (price, expected, remaining) in payouts {
    lot.ledger.record(sale_of(i + 1, 200, price))
    division = due(lot) else panic("a sale is waiting")
    lot.ledger.release(division)
    expect division.shares == expected and still_to_deduct(lot, :washing) == remaining
  }
}

test "a deduction lapses with its settlement" {
  var lot = lot_with(lossy_washing_weights)
  lot.ledger.record(sale_of(1, 680, 1000))
  loss = Loss { weight_in: 900, weight_out: 700 }
  lot.settlements.washing = Settlement { loss, deduction: 100, reason: "Two sacks went missing" }
  expect due(lot)?.shares == three(450, 150, 400)
  lot.rulings.to_pellet_makers = Ruling { weight: 820, reason: "The sacks were found" }
  expect due(lot)?.shares == three(400, 250, 350)
}
