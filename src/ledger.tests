import ./samples { deal_of, plainly, sale_of, three }

test "a price per kilogram is to the nearest piastre, and a half goes up" {
  expect deal_of(200, 6500).price_per_kilo() == 32.5
  expect deal_of(300, 8000).price_per_kilo() == 26.67
  expect deal_of(300, 7000).price_per_kilo() == 23.33
  expect deal_of(2, 0.05).price_per_kilo() == 0.03
  expect deal_of(2.1, 0.01).price_per_kilo() == 0
  expect deal_of(0.1, 100_000_000).price_per_kilo() == 1_000_000_000
}

test "the totals cover paid and waiting sales, whose numbers run on past a payout" {
  var sample = Ledger {}
  sample.record(sale_of(1, 300, 9000))
  sample.record(sale_of(2, 200, 6500))
  sample.release(plainly(three(6200, 3875, 5425)))
  expect sample.last_sale_number == 2
  sample.record(sale_of(3, 30, 800))
  expect sample.place_of(2) is none and sample.place_of(3) == 0

  sample.correct(0, sale_of(3, 0.5, 0.01))
  expect sample.payouts[0].sales.map(it => it.number) == [1, 2]
  expect (sample.sale_count(), sample.weight_sold(), sample.takings()) == (3, 500.5, 15_500.01)
}
