fn judged(weight_in: Weight, weight_out: Weight) -> (Verdict, Percent) {
  (loss, terms) = (Loss { weight_in, weight_out }, agreement.suggested.stages.sorting)
  (verdict(loss, terms), percent(loss, terms))
}

test "a loss on a limit is normal, and one just past it never looks normal" {
  expect judged(1000, 850) == (:normal, 15) and judged(1000, 849.9) == (:too_high, 15.1)
  expect judged(1000, 950) == (:normal, 5) and judged(1000, 950.1) == (:too_low, 4.9)
  expect judged(1000, 1020) == (:too_low, -2)
  expect judged(0.1, 100_000) == (:too_low, -99_999_900)
}
