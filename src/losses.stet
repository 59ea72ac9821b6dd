// Which weights count, what each stage lost, and whether the mediator has anything to settle.
import ../share/amounts { Kilos, Portion, Weight }
import ../share/checkpoints { Checkpoint, Reading }
import ../share/stages { Stage }
import ../share/verdicts { Loss, is_in_range, verdict }
import ./lot_record { Lot, Ruling, Settlement }

// Returns the weight halfway between two that agree, or none if they don't.
fn agreed_weight(given: Weight, received: Weight, tolerance: Portion) -> Weight? {
  claim if given == received { result == given }
  claim (result is none)
    == ((given.units - received.units).abs() * 1000
      > max(given.units, received.units) * tolerance.units)
  claim if result is some(weight) { 0 <= given.units + received.units - 2 * weight.units <= 1 }

  (low, high) = (min(given.units, received.units), max(given.units, received.units))
  if (high - low) * 1000 > high * tolerance.units { return none }
  Weight(Kilos.units((low + high) / 2))
}

// Returns none until everyone has weighed there, and while their weights are in dispute.
pub fn counted(lot: Lot, checkpoint: Checkpoint) -> Weight? {
  claim result == should_count(lot, checkpoint)

  // The weight that counts is the mediator's, or else lies between those that were recorded there.
  claim if result is some(weight) {
    if lot.rulings.at(checkpoint) is some(ruled) {
      weight == ruled.weight
    } else {
      Reading.all.any(
        it => it.checkpoint == checkpoint and lot.weights.at(it) is some(low) and low <= weight
      )
        and Reading.all.any(
          it => it.checkpoint == checkpoint and lot.weights.at(it) is some(high) and weight <= high
        )
    }
  }

  (giver, receiver) = checkpoint.readings()
  (given, received) = (try lot.weights.at(giver), try lot.weights.at(receiver))
  if lot.rulings.at(checkpoint) is some(ruling) { return ruling.weight }
  agreed_weight(given, received, lot.terms.tolerance)
}

// NOTES.md's rule. It names the saved fields, so that it shares no table or helper with the code.
spec fn should_count(lot: Lot, checkpoint: Checkpoint) -> Weight? {
  opaque
  Lot { weights, rulings, .. } = lot
  (giver, receiver, ruling) = match checkpoint {
    :intake => (weights.sorting_in, weights.sorting_in, rulings.intake)
    :to_washers => (weights.sorting_out, weights.washing_in, rulings.to_washers)
    :to_pellet_makers => (weights.washing_out, weights.pelleting_in, rulings.to_pellet_makers)
    :pellets => (weights.pelleting_out, weights.pelleting_out, rulings.pellets)
  }

  (some(given), some(received)) = (giver, receiver) else return none
  if ruling is some(ruled) { return ruled.weight }
  gap = (given.units - received.units).abs()
  if gap * 1000 > max(given.units, received.units) * lot.terms.tolerance.units { return none }
  Weight(Kilos.units((given.units + received.units) / 2))
}

// The pellets that haven't been sold. There are none until they're weighed.
pub fn pellets_left(lot: Lot) -> Kilos {
  claim result.units + lot.ledger.weight_sold().units == (should_count(lot, :pellets)?.units else 0)

  Kilos.units(counted(lot, :pellets)?.units else 0) - lot.ledger.weight_sold()
}

pub fn is_disputed(lot: Lot, checkpoint: Checkpoint) -> Bool {
  lot.is_weighed(checkpoint) and counted(lot, checkpoint) is none
}

pub fn at(lot: Lot, stage: Stage) -> Loss? {
  claim result == match stage {
    :sorting => loss_between(lot, :intake, :to_washers)
    :washing => loss_between(lot, :to_washers, :to_pellet_makers)
    :pelleting => loss_between(lot, :to_pellet_makers, :pellets)
  }

  (start, end) = checkpoints.around(stage)
  Loss { weight_in: try counted(lot, start), weight_out: try counted(lot, end) }
}

spec fn loss_between(lot: Lot, start: Checkpoint, end: Checkpoint) -> Loss? {
  Loss { weight_in: try should_count(lot, start), weight_out: try should_count(lot, end) }
}

// Returns a stage's settlement, unless its weights have changed since.
pub fn settlement(lot: Lot, stage: Stage) -> Settlement? {
  saved = try lot.settlements.at(stage)
  if at(lot, stage) == saved.loss { saved } else { none }
}

pub fn is_questioned(lot: Lot, stage: Stage) -> Bool {
  loss = at(lot, stage) else return false
  verdict(loss, lot.terms.stages.at(stage)) is not :normal and settlement(lot, stage) is none
}

pub fn is_held(lot: Lot) -> Bool {
  Checkpoint.all.any(checkpoint => is_disputed(lot, checkpoint))
    or Stage.all.any(stage => is_questioned(lot, stage))
}

// Whether the weights allow a payout.
pub fn is_clear(lot: Lot) -> Bool {
  claim if result {
    every reading: Reading { lot.weights.at(reading) is not none }
  }

  claim if result {
    is_undisputed(lot, lot.weights.sorting_out, lot.weights.washing_in, lot.rulings.to_washers)
      and is_undisputed(
        lot, lot.weights.washing_out, lot.weights.pelleting_in, lot.rulings.to_pellet_makers,
      )
  }

  claim result
    == (is_accounted_for(lot, :sorting, :intake, :to_washers)
      and is_accounted_for(lot, :washing, :to_washers, :to_pellet_makers)
      and is_accounted_for(lot, :pelleting, :to_pellet_makers, :pellets))

  lot.next_checkpoint() is none and not is_held(lot)
}

// The brief's rule, stated apart from the code that applies it: the loss is known, and it's either
// in the agreed range or the very one that the mediator settled.
spec fn is_accounted_for(lot: Lot, stage: Stage, start: Checkpoint, end: Checkpoint) -> Bool {
  loss = loss_between(lot, start, end) else return false
  is_in_range(loss, lot.terms.stages.at(stage)) or lot.settlements.at(stage)?.loss == loss
}

spec fn is_undisputed(lot: Lot, given: Weight?, received: Weight?, ruling: Ruling?) -> Bool {
  (some(first), some(second)) = (given, received) else return false
  ruling is not none or agreed_weight(first, second, lot.terms.tolerance) is not none
}
