// Whether a stage's loss is normal, and the percentage that's shown for it.
import ./agreement { StageTerms }
import ./amounts { Percent, Weight }

// The weights that count before and after a stage.
pub data Loss { weight_in: Weight, weight_out: Weight }

pub type Verdict = normal | too_high | too_low

// This compares whole numbers, so that no loss is rounded into its range. A percentage's units are
// thousandths.
pub fn verdict(loss: Loss, terms: StageTerms) -> Verdict {
  claim (result is :normal) == is_in_range(loss, terms)
  claim if loss.weight_out > loss.weight_in { result is not :normal }

  lost = (loss.weight_in.units - loss.weight_out.units) * 1000
  if lost > loss.weight_in.units * terms.most_loss.units { return :too_high }
  if lost < loss.weight_in.units * terms.least_loss.units { return :too_low }
  :normal
}

// An unusual loss is rounded away from its range, so that 15.01% isn't shown as a normal 15%.
pub fn percent(loss: Loss, terms: StageTerms) -> Percent {
  rounding: Round = match verdict(loss, terms) {
    :normal => :half_up
    :too_high => :ceiling
    :too_low => :floor
  }

  lost = loss.weight_in.units - loss.weight_out.units
  Percent.from_ratio(lost * 100, loss.weight_in.units, rounding) else panic("a weight is above 0")
}

pub spec fn is_in_range(loss: Loss, terms: StageTerms) -> Bool {
  opaque
  least_left = loss.weight_in.units * (1000 - terms.most_loss.units)
  most_left = loss.weight_in.units * (1000 - terms.least_loss.units)
  least_left <= loss.weight_out.units * 1000 <= most_left
}
