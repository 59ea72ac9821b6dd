// What a new line of a lot's history may say. `State.rules` asks this of every change.
import server/store
import ../share/checkpoints { Reading }
import ../share/stages { Stage }
import ./ledger
import ./lot_record { Entry, Event }
import ./lot_rules { Change }
import ./state { Family }

// Whether the event is the whole of the change: doing what it says to the old lot gives the new
// one.
pub fn tells(event: Event, change: Change, families: store.Table<Text, Family>) -> Bool {
  Change { was, now } = change
  var told = copy was
  match event {
    :weighed(reading, weight) => told.weights.set(reading, weight)
    :ruled(checkpoint, ruling) => told.rulings.set(checkpoint, ruling)
    :settled(stage, settlement) => told.settlements.set(stage, settlement)
    :sale_recorded(sale) => {
      if sale.number != was.ledger.last_sale_number + 1 { return false }
      told.ledger.record(sale)
    }
    :sale_corrected(sale) => {
      told.ledger.correct(was.ledger.place_of(sale.number) else return false, sale)
    }
    :sale_withdrawn(number, reason) => {
      told.ledger.withdraw(was.ledger.place_of(number) else return false, reason)
    }
    :payout_released(number, price) => {
      if number != was.ledger.payouts.size + 1 { return false }
      if price != ledger.price_of(was.ledger.waiting) { return false }
      told.ledger.release(change.released()?.division else return false)
      if now.outcome is :paid { told.outcome = :paid }
    }
    :share_received(payout_number, stage) => {
      if was.ledger.payout(payout_number)?.is_owed(stage) != true { return false }
      told.ledger.confirm(payout_number, stage)
    }
    :written_off(rest) => {
      if was.outcome is not :open { return false }
      told.outcome = :written_off(rest)
    }
    :reassigned(stage, old_name, new_name) => {
      if families.get(was.families.at(stage))?.name != old_name { return false }
      if families.get(now.families.at(stage))?.name != new_name { return false }
      if Stage.all.any(it => it != stage and was.families.at(it) != now.families.at(it)) {
        return false
      }

      told.families = now.families
    }
    :canceled(reason) => told.outcome = :canceled(reason)
    :noted(_) => {}
    :sold(_) | :paid_out | :received(_) => return false
  }

  told == now
}

// Whether this account has given no weight for the other family at that reading's handover. People
// can be moved between families, so only the history can say.
pub fn keeps_to_one_side(user_id: Str, reading: Reading, earlier: [Entry]) -> Bool {
  earlier.all(line => {
    :weighed(other, _) = line.event else return true
    line.user_id != user_id or other.checkpoint != reading.checkpoint or other == reading
  })
}
