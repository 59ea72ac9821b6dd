// Where a lot is weighed, and by whom. The two checkpoints in the middle are the handovers.
import ./stages { Stage }

pub type Checkpoint = intake | to_washers | to_pellet_makers | pellets

// Each family weighs a lot as it comes in, and again as it goes out.
pub table Reading | stage: Stage | checkpoint: Checkpoint {
  sorting_in      | :sorting     | :intake
  sorting_out     | :sorting     | :to_washers
  washing_in      | :washing     | :to_washers
  washing_out     | :washing     | :to_pellet_makers
  pelleting_in    | :pelleting   | :to_pellet_makers
  pelleting_out   | :pelleting   | :pellets
}

// The giver's reading and the receiver's. At either end of the chain they're the same one.
pub table Checkpoint.readings(self) -> (Reading, Reading) {
  :intake           => (:sorting_in, :sorting_in)
  :to_washers       => (:sorting_out, :washing_in)
  :to_pellet_makers => (:washing_out, :pelleting_in)
  :pellets          => (:pelleting_out, :pelleting_out)
}

// The checkpoints before and after a stage.
pub table around(stage: Stage) -> (Checkpoint, Checkpoint) {
  :sorting   => (:intake, :to_washers)
  :washing   => (:to_washers, :to_pellet_makers)
  :pelleting => (:to_pellet_makers, :pellets)
}
