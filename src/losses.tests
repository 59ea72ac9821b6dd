import ./lot_record { Ruling }
import ./samples { lossy_washing_weights, lot_with, normal_weights }

test "two weights agree up to the tolerance, whichever is the larger" {
  expect agreed_weight(1000, 990, 1) == 995 and agreed_weight(990, 1000, 1) == 995
  expect agreed_weight(1000, 989.9, 1) is none and agreed_weight(989.9, 1000, 1) is none
  expect agreed_weight(100.1, 100, 1) == 100
}

test "a lot is clear only once all six weights are in" {
  count = each(1..=6)
  lot = lot_with(normal_weights[..count])
  expect is_clear(lot) == (count == 6) and not is_held(lot)
}

test "weights that disagree hold a lot until there's a ruling" {
  var lot = lot_with([1000, 920, 880, 830, 830, 800])
  expect is_held(lot) and at(lot, :sorting) is none and at(lot, :washing) is none
  lot.rulings.to_washers = Ruling { weight: 890, reason: "Weighed again" }
  expect is_clear(lot) and at(lot, :washing) == Loss { weight_in: 890, weight_out: 830 }
}

test "a settlement lapses if a ruling changes the loss that it was for" {
  var lot = lot_with(lossy_washing_weights)
  expect is_questioned(lot, :washing) and not is_clear(lot)
  loss = Loss { weight_in: 900, weight_out: 700 }
  lot.settlements.washing = Settlement { loss, deduction: 0, reason: "Very muddy" }
  expect is_clear(lot)
  lot.rulings.to_washers = Ruling { weight: 940, reason: "Both scales read low" }
  expect is_questioned(lot, :washing) and not is_clear(lot)
}
