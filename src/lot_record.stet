// What's saved about one lot. Its losses and its shares are worked out from this.
import server/store
import ../share/agreement { Terms }
import ../share/amounts { Amount, Pounds, Price, Weight }
import ../share/checkpoints { Checkpoint, Reading }
import ../share/stages { PerStage, Stage }
import ../share/verdicts { Loss }
import ./ledger { Ledger, Sale }
import ./old_lots { LotV1 }

pub type Label = Text
  where not it.is_blank() and it.char_count() <= 60, "Enter a few words, up to 60 characters."

pub type Remark = Text
  where not it.is_blank() and it.char_count() <= 500, "Write something, up to 500 characters."

pub type Plastic = pet | hdpe | ldpe | pp | ps | pvc

pub data Weights {
  sorting_in: Weight? = none,
  sorting_out: Weight? = none,
  washing_in: Weight? = none,
  washing_out: Weight? = none,
  pelleting_in: Weight? = none,
  pelleting_out: Weight? = none,
}

pub fn Weights.at(self, reading: Reading) -> Weight? {
  match reading {
    :sorting_in => @sorting_in
    :sorting_out => @sorting_out
    :washing_in => @washing_in
    :washing_out => @washing_out
    :pelleting_in => @pelleting_in
    :pelleting_out => @pelleting_out
  }
}

pub fn Weights.set(edit self, reading: Reading, weight: Weight) {
  match reading {
    :sorting_in => @sorting_in = weight
    :sorting_out => @sorting_out = weight
    :washing_in => @washing_in = weight
    :washing_out => @washing_out = weight
    :pelleting_in => @pelleting_in = weight
    :pelleting_out => @pelleting_out = weight
  }
}

// The mediator's word on which weight counts. It's kept beside the families' own, not over them.
pub data Ruling { weight: Weight, reason: Remark }

pub data Rulings {
  intake: Ruling? = none,
  to_washers: Ruling? = none,
  to_pellet_makers: Ruling? = none,
  pellets: Ruling? = none,
}

pub fn Rulings.at(self, checkpoint: Checkpoint) -> Ruling? {
  match checkpoint {
    :intake => @intake
    :to_washers => @to_washers
    :to_pellet_makers => @to_pellet_makers
    :pellets => @pellets
  }
}

pub fn Rulings.set(edit self, checkpoint: Checkpoint, ruling: Ruling) {
  match checkpoint {
    :intake => @intake = ruling
    :to_washers => @to_washers = ruling
    :to_pellet_makers => @to_pellet_makers = ruling
    :pellets => @pellets = ruling
  }
}

// It names the loss that the mediator saw, so that it can't excuse a different one.
pub data Settlement { loss: Loss, deduction: Amount, reason: Remark }

// A sale of all of a lot's pellets, as an earlier release saved it.
pub data WholeSale { price: Price, buyer: Label }

// The pellets that never sold. They're no part of any stage's loss.
pub data WriteOff { weight: Weight, reason: Remark }

// A lot is `paid` once a payout has left no pellets.
pub type Outcome = open | paid | written_off(WriteOff) | canceled(reason: Remark)

pub data Lot {
  plastic: Plastic,
  description: Label,
  opened_at: Moment,
  terms: Terms,
  families: PerStage<Text>,
  weights: Weights,
  rulings: Rulings = Rulings {},
  settlements: PerStage<Settlement?> = PerStage { sorting: none, washing: none, pelleting: none },
  ledger: Ledger = Ledger {},
  outcome: Outcome = :open,
}

pub Lot is store.Row {
  version = 2
  fn upgrade(take old: LotV1) -> Lot { old_lots.upgraded(old) }
}

pub fn Lot.is_weighed(self, checkpoint: Checkpoint) -> Bool {
  (given, received) = checkpoint.readings()
  @weights.at(given) is not none and @weights.at(received) is not none
}

// The checkpoint that the lot has reached, or none once the pellets have been weighed.
pub fn Lot.next_checkpoint(self) -> Checkpoint? {
  claim every checkpoint: Checkpoint {
    if result is some(next) and Int(checkpoint) >= Int(next) {
      not @is_weighed(next)
    } else {
      @is_weighed(checkpoint)
    }
  }

  Checkpoint.all.first_where(checkpoint => not @is_weighed(checkpoint))
}

pub fn Lot.involves(self, family_id: Str) -> Bool {
  @families.sorting == family_id
    or @families.washing == family_id
    or @families.pelleting == family_id
}

// What a line of a lot's history says happened.
pub type Event =
  | weighed(reading: Reading, weight: Weight)
  | ruled(checkpoint: Checkpoint, ruling: Ruling)
  | settled(stage: Stage, settlement: Settlement)
  | sale_recorded(sale: Sale)
  | sale_corrected(sale: Sale)
  | sale_withdrawn(number: Int, reason: Remark)
  | payout_released(number: Int, price: Pounds)
  | share_received(payout_number: Int, stage: Stage)
  | written_off(WriteOff)
  | reassigned(stage: Stage, old_name: Text, new_name: Text)
  | canceled(reason: Remark)
  | noted(text: Remark)
  // Only earlier releases wrote these three.
  | sold(sale: WholeSale)
  | paid_out
  | received(stage: Stage)

pub data Entry { event: Event, user_id: Text, at: Moment }
