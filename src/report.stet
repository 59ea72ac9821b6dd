// Where the weight went over many lots, and how each family's losses compare. One lot can't show a
// family that's always just inside the range.
import server/backend { Now, User }
import ../share/amounts { Kilos }
import ../share/checkpoints { Checkpoint }
import ../share/stages { PerStage, Stage }
import ./access
import ./families
import ./losses
import ./lot_record { Lot }
import ./lot_view { LossView }
import ./state { State }

pub type Period = month | quarter | year

pub table days(period: Period) -> Int {
  :month   => 30
  :quarter => 90
  :year    => 365
}

// `totals` has a weight for each checkpoint, summed over the `finished` lots, which have all four.
pub data Report { finished: Int, totals: List<Kilos>, families: List<FamilyLosses> }

// The weights cover the whole period, and `latest` only as many lots as a chart can show.
pub data FamilyLosses {
  key id: Text,
  name: Text,
  stage: Stage,
  weight_in: Kilos = 0,
  weight_out: Kilos = 0,
  latest: List<LotLoss> = [],
}

pub data LotLoss { key number: Int, loss: LossView }

const max_latest = 30

export query over(user: User, db: State, now: Now, period: Period) -> Report {
  start = now - 24h * days(period)
  lots = access.lots(db, access.insider(db, user))
  add_up(lots.filter_map(((number, lot)) => figures_of(db, start, number, lot)))
}

// All that the report uses of one lot. `counted` has the weights that are known to count.
pub data Figures { number: Int, counted: List<Kilos>, work: PerStage<Work?> }

pub data Work { family_id: Text, family: Text, loss: LossView }

// Returns none if the report leaves the lot out.
pub fn figures_of(db: State, start: Moment, number: Int, lot: Lot) -> Figures? {
  if lot.outcome is :canceled(_) or lot.opened_at < start { return none }
  Figures {
    number,
    counted: Checkpoint.all.filter_map(it => some(Kilos(try losses.counted(lot, it)))),
    work: PerStage {
      sorting: work_at(db, lot, :sorting),
      washing: work_at(db, lot, :washing),
      pelleting: work_at(db, lot, :pelleting),
    },
  }
}

fn work_at(db: State, lot: Lot, stage: Stage) -> Work? {
  (loss, family_id) = (try lot_view.of_loss(lot, stage), lot.families.at(stage))
  Work { family_id, family: families.name_of(db, family_id), loss }
}

fn add_up(lots: [Figures]) -> Report {
  finished = lots.map(lot => copy lot.counted).filter(it => it.size == Checkpoint.all.size)
  Report {
    finished: finished.size,
    totals: Checkpoint.all.map(checkpoint => finished.sum(weights => weights[Int(checkpoint)])),
    families: Stage.all.flat_map(stage => by_family(lots, stage)),
  }
}

fn by_family(lots: [Figures], stage: Stage) -> List<FamilyLosses> {
  var found = Map<Text, FamilyLosses>()
  for lot in reverse lots {
    Work { family_id: id, family: name, loss } = lot.work.at(stage) else continue
    edit family = found.get_or_insert(id, FamilyLosses { id, name, stage })
    family.weight_in += loss.weights.weight_in
    family.weight_out += loss.weights.weight_out
    if family.latest.size < max_latest { family.latest.push(LotLoss { number: lot.number, loss }) }
  }

  found.values()
}
