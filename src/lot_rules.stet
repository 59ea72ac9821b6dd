// How a saved lot may change. `State.rules` asks these of every change. They don't use access.stet
// or actions.stet, so that a mistake there can't loosen them too.
import ../share/checkpoints { Reading }
import ../share/stages { Stage }
import ./losses
import ./lot_record { Lot, Weights }
import ./state { Actor }

pub data Change { was: Lot, now: Lot }

// A new lot is judged as a change from one on which nothing had been recorded.
pub fn opening(lot: Lot) -> Change {
  Lot { plastic, description, opened_at, terms, families, .. } = lot
  blank = Lot { plastic, description, opened_at, terms, families, weights: Weights {} }
  Change { was: blank, now: lot }
}

pub fn Change.is_own_weight(self, actor: Actor) -> Bool {
  Reading.all.all(reading => {
    @was.weights.at(reading) == @now.weights.at(reading)
      or actor == :family(@was.families.at(reading.stage))
  })
}

// Otherwise two families could make an unusual loss go away without the mediator.
pub fn Change.keeps_final_weights(self) -> Bool {
  Reading.all.all(reading => {
    is_final = @was.is_weighed(reading.checkpoint) and @was.is_weighed(:to_washers)
    @was.weights.at(reading) == @now.weights.at(reading) or not is_final
  })
}

// Otherwise its weights would pass for another family's, who would get its share.
pub fn Change.keeps_workers(self) -> Bool {
  Reading.all.all(reading => {
    @was.weights.at(reading) is none
      or @was.families.at(reading.stage) == @now.families.at(reading.stage)
  })
}

pub fn Change.decides_nothing(self) -> Bool {
  @was.rulings == @now.rulings
    and @was.settlements == @now.settlements
    and @was.families == @now.families
    and @was.outcome == @now.outcome
}

pub fn Change.is_own_sale(self, actor: Actor) -> Bool {
  @was.sale == @now.sale or actor == :family(@was.families.pelleting)
}

pub fn Change.pays_only_if_clear(self) -> Bool {
  @was.outcome == @now.outcome or @now.outcome is not :paid(_) or losses.is_clear(@now)
}

pub fn Change.pays_whole_price(self) -> Bool {
  :paid(shares) = @now.outcome else return true
  @was.outcome == @now.outcome
    or (@now.sale is some(sale)
      and shares.sorting + shares.washing + shares.pelleting == sale.price)
}

pub fn Change.stays_closed(self) -> Bool {
  @was.outcome is :open or @now == Lot { ..@was, has_received: @now.has_received }
}

pub fn Change.is_own_receipt(self, actor: Actor) -> Bool {
  Stage.all.all(stage => {
    @was.has_received.at(stage) == @now.has_received.at(stage)
      or actor == :family(@was.families.at(stage))
  })
}
