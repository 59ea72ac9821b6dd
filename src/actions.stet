// What can be done to a lot, and when. access.stet says by whom.
import calls { CallError }
import ../share/checkpoints { Checkpoint, Reading }
import ./lot_record { Lot }

pub type Action = | weigh(Reading)

pub fn all() -> List<Action> {
  var listed: List<Action> = []
  for reading in Reading.all { listed.push(:weigh(reading)) }
  listed
}

// Returns why the lot isn't in a state for this, or none if it is.
pub fn refusal(lot: Lot, action: Action) -> CallError? {
  match action {
    :weigh(reading) => weighing_refusal(lot, reading)
  }
}

fn weighing_refusal(lot: Lot, reading: Reading) -> CallError? {
  // Nothing is worked out from the first weight until the first handover, so it's open until then.
  checkpoint: Checkpoint = if reading is :sorting_in { :to_washers } else { reading.checkpoint }
  if lot.is_weighed(checkpoint) {
    return calls.invalid("That weight is final. If it's wrong, ask the mediator.")
  }

  if lot.next_checkpoint() != checkpoint {
    return calls.invalid("Both families have to weigh the earlier handover first.")
  }

  none
}
