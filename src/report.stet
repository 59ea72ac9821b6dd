// Where the weight went over many lots, and how each family's losses compare. One lot can't show a
// family that's always just inside the range.
import server/backend { Now, User }
import ../share/amounts { Kilos }
import ../share/checkpoints { Checkpoint }
import ../share/stages { Stage }
import ./access
import ./families
import ./losses
import ./lot_record { Lot }
import ./lot_view { LossView }
import ./state { State }

pub type Period = month | quarter | year

table days(period: Period) -> Int {
  :month   => 30
  :quarter => 90
  :year    => 365
}

// `totals` has a weight for each checkpoint, summed over the `finished` lots, which have all four.
pub data Report { finished: Int, totals: List<Kilos>, families: List<FamilyLosses> }

// The weights cover the whole period, and `latest` only as many lots as a chart can show.
pub data FamilyLosses {
  key id: Text,
  name: Text,
  stage: Stage,
  weight_in: Kilos = 0,
  weight_out: Kilos = 0,
  latest: List<LotLoss> = [],
}

pub data LotLoss { key number: Int, loss: LossView }

const max_latest = 30

export query over(user: User, db: State, now: Now, period: Period) -> Report {
  start = now - 24h * days(period)
  var lots = access.lots(db, access.insider(db, user))
  lots.retain(((_, lot)) => lot.outcome is not :canceled(_) and lot.opened_at >= start)
  finished =
    lots.map(((_, lot)) => counted_weights(lot)).filter(it => it.size == Checkpoint.all.size)
  Report {
    finished: finished.size,
    totals: Checkpoint.all.map(checkpoint => finished.sum(weights => weights[Int(checkpoint)])),
    families: Stage.all.flat_map(stage => by_family(db, lots, stage)),
  }
}

fn counted_weights(lot: Lot) -> List<Kilos> {
  Checkpoint.all.filter_map(checkpoint => some(Kilos(try losses.counted(lot, checkpoint))))
}

fn by_family(db: State, lots: [(Int, Lot)], stage: Stage) -> List<FamilyLosses> {
  var found = Map<Text, FamilyLosses>()
  for (number, lot) in reverse lots {
    loss = lot_view.of_loss(lot, stage) else continue
    id = lot.families.at(stage)
    edit family =
      found.get_or_insert(id, FamilyLosses { id, name: families.name_of(db, id), stage })
    family.weight_in += loss.weights.weight_in
    family.weight_out += loss.weights.weight_out
    if family.latest.size < max_latest { family.latest.push(LotLoss { number, loss }) }
  }

  found.values()
}
