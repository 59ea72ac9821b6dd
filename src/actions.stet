// What can be done to a lot, and when. access.stet says by whom.
import calls { CallError }
import ../share/checkpoints { Checkpoint, Reading }
import ../share/stages { Stage }
import ./losses
import ./lot_record { Lot }

pub type Action = weigh(Reading) | rule(Checkpoint) | settle(Stage)

pub fn all() -> List<Action> {
  var listed: List<Action> = []
  for reading in Reading.all { listed.push(:weigh(reading)) }
  for checkpoint in Checkpoint.all { listed.push(:rule(checkpoint)) }
  for stage in Stage.all { listed.extend([:settle(stage)]) }
  listed
}

// Returns why the lot isn't in a state for this, or none if it is.
pub fn refusal(lot: Lot, action: Action) -> CallError? {
  match action {
    :weigh(reading) => weighing_refusal(lot, reading)
    :rule(checkpoint) => ruling_refusal(lot, checkpoint)
    :settle(stage) => settling_refusal(lot, stage)
  }
}

// Nothing is worked out from the first weight until the first handover, so it's open until then.
fn is_final(lot: Lot, checkpoint: Checkpoint) -> Bool {
  lot.is_weighed(if checkpoint is :intake { :to_washers } else { checkpoint })
}

fn weighing_refusal(lot: Lot, reading: Reading) -> CallError? {
  if is_final(lot, reading.checkpoint) {
    return calls.invalid("That weight is final. If it's wrong, ask the mediator.")
  }

  if reading is :sorting_in or lot.next_checkpoint() == reading.checkpoint { return none }
  calls.invalid("Both families have to weigh the earlier handover first.")
}

fn ruling_refusal(lot: Lot, checkpoint: Checkpoint) -> CallError? {
  if is_final(lot, checkpoint) { return none }
  calls.invalid("The families have to finish weighing first.")
}

fn settling_refusal(lot: Lot, stage: Stage) -> CallError? {
  if losses.is_questioned(lot, stage) or losses.settlement(lot, stage) is not none { return none }
  calls.invalid("That stage has no unusual loss to settle.")
}
