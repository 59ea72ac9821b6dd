// The lists of lots that the page shows.
import server/backend { User }
import ../share/stages { Stage }
import ./access
import ./actions
import ./lot_record { Lot }
import ./lot_view { LotView }
import ./state { Actor, State }

// The lots that are still open, and those whose share this family has yet to confirm.
export query unfinished(user: User, db: State) -> List<LotView> {
  actor = access.insider(db, user)
  access.lots(db, actor)
    .filter(((_, lot)) => lot.outcome is :open or awaits_receipt(actor, lot))
    .map(((number, lot)) => lot_view.of(db, actor, number, lot))
}

fn awaits_receipt(actor: Actor, lot: Lot) -> Bool {
  Stage.all.any(
    stage => access.works_on(actor, lot, stage) and actions.refusal(lot, :confirm(stage)) is none
  )
}
