// How a saved lot may change. `State.rules` applies each of these to the lot as it `was` and as it
// is `now`. They don't use access.stet, so that a mistake there can't loosen them too.
import ../share/checkpoints { Reading }
import ../share/stages { Stage }
import ./losses
import ./lot_record { Lot, Weights }
import ./state { Actor }

// A new lot is judged as a change from this one, on which nothing has been recorded.
pub fn blank(lot: Lot) -> Lot {
  Lot { plastic, description, opened_at, terms, families, .. } = lot
  Lot { plastic, description, opened_at, terms, families, weights: Weights {} }
}

pub fn only_own_weights(was: Lot, now: Lot, actor: Actor) -> Bool {
  Reading.all.all(reading => {
    was.weights.at(reading) == now.weights.at(reading)
      or actor == :family(was.families.at(reading.stage))
  })
}

// Otherwise two families could make an unusual loss go away without the mediator.
pub fn keeps_final_weights(was: Lot, now: Lot) -> Bool {
  Reading.all.all(reading => {
    is_final = was.is_weighed(reading.checkpoint) and was.is_weighed(:to_washers)
    was.weights.at(reading) == now.weights.at(reading) or not is_final
  })
}

pub fn only_mediator_decides(was: Lot, now: Lot, actor: Actor) -> Bool {
  actor is :mediator
    or (was.rulings == now.rulings
      and was.settlements == now.settlements
      and was.families == now.families
      and was.outcome == now.outcome)
}

pub fn only_seller_records_sale(was: Lot, now: Lot, actor: Actor) -> Bool {
  was.sale == now.sale or actor is :mediator or actor == :family(was.families.pelleting)
}

pub fn pays_only_if_clear(was: Lot, now: Lot) -> Bool {
  was.outcome == now.outcome or now.outcome is not :paid(_) or losses.is_clear(now)
}

pub fn pays_whole_price(was: Lot, now: Lot) -> Bool {
  :paid(shares) = now.outcome else return true
  was.outcome == now.outcome
    or (now.sale is some(sale) and shares.sorting + shares.washing + shares.pelleting == sale.price)
}

pub fn stays_closed(was: Lot, now: Lot) -> Bool {
  was.outcome is :open or now == Lot { ..was, has_received: now.has_received }
}

pub fn only_own_receipts(was: Lot, now: Lot, actor: Actor) -> Bool {
  Stage.all.all(stage => {
    was.has_received.at(stage) == now.has_received.at(stage)
      or actor == :family(was.families.at(stage))
  })
}
