import ../share/amounts { Weight }
import ../share/verdicts { Loss }
import ./lot_record { Ruling }
import ./samples { lossy_washing_weights, lot_with, normal_weights, sale_of, three }

fn sold_for_ten_thousand(readings: [Weight]) -> LotV1 {
  Lot { plastic, description, opened_at, terms, families, weights, .. } = lot_with(readings)
  sale = WholeSale { price: 10_000, buyer: "Nile Pipes" }
  LotV1 { plastic, description, opened_at, terms, families, weights, sale }
}

test "an old sale is one of all the pellets that count" {
  var was = sold_for_ten_thousand(normal_weights)
  expect upgraded(was).ledger.waiting == [sale_of(1, 800, 10_000)]
  was.rulings.pellets = Ruling { weight: 790, reason: "Weighed again" }
  lot = upgraded(was)
  expect lot.ledger.weight_sold() == 790 and lot.outcome is :open and lot.rulings == was.rulings
  expect lot.ledger.last_sale_number == 1

  was.sale = none
  expect upgraded(was).ledger == Ledger {}
}

test "an old payout keeps its shares, what was deducted, and who has confirmed" {
  var was = sold_for_ten_thousand(lossy_washing_weights)
  loss = Loss { weight_in: 900, weight_out: 700 }
  was.settlements.washing = Settlement { loss, deduction: 9000, reason: "Two sacks went missing" }
  was.outcome = :paid(three(5250, 0, 4750))
  was.has_received.sorting = true

  lot = upgraded(was)
  expect lot.outcome is :paid and lot.ledger.waiting.is_empty()
  expect lot.ledger.payouts == [
    Payout {
      sales: [sale_of(1, 680, 10_000)],
      division: Division {
        agreed: three(4000, 2500, 3500),
        taken: three(0, 2500, 0),
        shares: three(5250, 0, 4750),
      },
      has_confirmed: PerStage { sorting: true, washing: false, pelleting: false },
    },
  ]

  // The washers never confirmed their share of zero, and no longer have to.
  expect not lot.ledger.payouts[0].is_owed(:washing)
}

test "a lot that was canceled after its sale stays canceled, and the sale counts toward nothing" {
  var was = sold_for_ten_thousand(normal_weights)
  was.outcome = :canceled("Entered twice")
  lot = upgraded(was)
  expect lot.outcome == :canceled("Entered twice") and lot.ledger.takings() == 0
  expect lot.ledger.withdrawals.map(it => copy it.reason) == ["Entered twice"]
}
