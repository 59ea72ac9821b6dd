// What scenes share. Most begin with a Quarter: a mediator, and one member each of three families,
// under the suggested terms.
import calls { Edit, ExportCall, Seen }
import tasks
import server/scenarios { TestClient, wait }
import ../share/agreement
import ../share/amounts { Amount, Price, Weight }
import ../share/checkpoints { Checkpoint, Reading }
import ../share/stages { PerStage, Stage }
import ./account { signed_in }
import ./families
import ./history
import ./lot_record { Remark, Ruling }
import ./lot_view { LotView }
import ./lots { NewLot }
import ./mediation
import ./payouts
import ./people { id_of, invited }
import ./sales
import ./samples { deal_of, normal_weights }
import ./terms
import ./weighing

pub data Quarter {
  mediator: TestClient,
  sorter: TestClient,
  washer: TestClient,
  pellet_maker: TestClient,
  family_ids: PerStage<Text>,
}

// A `suffix` on every name lets a scene have two sets of families.
pub fn Quarter.new(suffix: Str = "") -> Quarter {
  (mediator, _) = invited("Samia{suffix}", :mediator)
  _ = mediator.send(Server.terms.set(Edit.of(agreement.suggested, agreement.suggested)))
  (sorter, sorting) = new_family("Hanna{suffix}", :sorting, "Mariam{suffix}")
  (washer, washing) = new_family("Girgis{suffix}", :washing, "Youssef{suffix}")
  (pellet_maker, pelleting) = new_family("Fawzy{suffix}", :pelleting, "Adel{suffix}")
  Quarter {
    mediator,
    sorter,
    washer,
    pellet_maker,
    family_ids: PerStage { sorting, washing, pelleting },
  }
}

// Returns the family's one member, and its id.
pub fn new_family(name: Str, trade: Stage, member: Str) -> (TestClient, Text) {
  id = signed_in("admin").send(Server.families.add(name, trade))
  (invited(member, family_id: id).0, id)
}

pub fn Quarter.new_lot(self, weight: Weight) -> NewLot {
  NewLot {
    plastic: :pet,
    description: "Clear bottles",
    weight,
    washers_id: @family_ids.washing,
    pellet_makers_id: @family_ids.pelleting,
  }
}

pub fn Quarter.lot(self, number: Int) -> LotView { @mediator.send(Server.lots.one(number)) }

pub fn paid_shares(quarter: Quarter, number: Int) -> List<PerStage<Amount>> {
  quarter.lot(number).payouts.map(payout => payout.division.shares)
}

pub fn line_count(quarter: Quarter, number: Int) -> Int {
  quarter.mediator.send(Server.history.lines(number)).size
}

pub fn Quarter.worker(self, stage: Stage) -> TestClient {
  match stage {
    :sorting => @sorter
    :washing => @washer
    :pelleting => @pellet_maker
  }
}

// Moves someone from one stage's family to another's.
pub fn Quarter.move(self, name: Str, from: Stage, to: Stage) {
  change = Edit.of(some(copy @family_ids.at(from)), some(copy @family_ids.at(to)))
  _ = @mediator.send(Server.people.place(id_of(@mediator, name), change))
}

// Calls, for a test to send as whoever it likes, and when it likes. Each is made from a screen that
// shows the lot as it stands now. A weight may be hidden, so `recording` is told what was shown.

pub fn recording(
  number: Int,
  reading: Reading,
  weight: Weight,
  was: Weight? = none,
) -> ExportCall<()> {
  Server.weighing.record(number, reading, Seen.of(was), weight)
}

pub fn ruling_of(
  quarter: Quarter,
  number: Int,
  checkpoint: Checkpoint,
  weight: Weight,
  reason: Remark = "Weighed again",
) -> ExportCall<()> {
  seen = Seen.of(quarter.lot(number).checkpoints[Int(checkpoint)].ruling)
  Server.mediation.rule(number, checkpoint, seen, Ruling { weight, reason })
}

pub fn settling(
  quarter: Quarter,
  number: Int,
  stage: Stage,
  deduction: Amount = 0,
) -> ExportCall<()> {
  loss = quarter.lot(number).stages[Int(stage)].loss else panic("the loss isn't known")
  Server.mediation.settle(number, stage, Seen.of(loss), deduction, "I saw the sacks")
}

pub fn selling(quarter: Quarter, number: Int, weight: Weight, price: Price) -> ExportCall<()> {
  Server.sales.record(number, Seen.of(quarter.lot(number).snapshot), deal_of(weight, price))
}

pub fn correcting(
  quarter: Quarter,
  number: Int,
  sale_number: Int,
  weight: Weight,
  price: Price,
) -> ExportCall<()> {
  seen = Seen.of(quarter.lot(number).snapshot)
  Server.sales.correct(number, sale_number, seen, deal_of(weight, price))
}

pub fn withdrawing(quarter: Quarter, number: Int, sale_number: Int) -> ExportCall<()> {
  seen = Seen.of(quarter.lot(number).snapshot)
  Server.sales.withdraw(number, sale_number, seen, "The buyer backed out")
}

pub fn releasing(quarter: Quarter, number: Int) -> ExportCall<()> {
  Server.payouts.release(number, Seen.of(quarter.lot(number).due))
}

pub fn writing_off(quarter: Quarter, number: Int) -> ExportCall<()> {
  Server.sales.write_off(number, Seen.of(quarter.lot(number).snapshot), "Nobody wants it")
}

// Sends the calls together, each after its own delay in milliseconds, and returns which were saved.
pub fn race<T: Owned>(attempts: [(TestClient, ExportCall<T>)], delays: [Int]) -> List<Bool> {
  tasks.map_index(attempts.size, i => {
    wait(1ms * delays[i])
    status = attempts[i].0.post_call(attempts[i].1).status()
    expect status < 500  // The loser is refused by its mutation, and not by a rule.
    status == 200
  })
}

// Steps, each taken at once by whoever usually takes it.

// Opens a lot, has the families record the first of its six readings, and returns its number.
pub fn Quarter.weighed_lot(self, weights: [Weight]) -> Int {
  number = @sorter.send(Server.lots.open(@new_lot(weights[0])))
  for i in 1..weights.size {
    reading = Reading.all[i]
    @worker(reading.stage).send(recording(number, reading, weights[i]))
  }

  number
}

pub fn sell(quarter: Quarter, number: Int, weight: Weight, price: Price) {
  quarter.pellet_maker.send(selling(quarter, number, weight, price))
}

// All its pellets go in one sale.
pub fn sold_lot(quarter: Quarter, weights: [Weight], price: Price) -> Int {
  number = quarter.weighed_lot(weights)
  sell(quarter, number, weights[5], price)
  number
}

pub fn pay_out(quarter: Quarter, number: Int) { quarter.mediator.send(releasing(quarter, number)) }

// Lot 1 is paid out and only the sorters have confirmed, 2 is sold, 3 is sold but held, 4 is for
// sale, 5 is weighed but canceled, and 6 is waiting for the washers' first weight.
pub fn busy_quarter() -> Quarter {
  quarter = Quarter()
  pay_out(quarter, sold_lot(quarter, normal_weights, 20_000))
  quarter.sorter.send(Server.payouts.confirm(1, 1, :sorting))
  _ = sold_lot(quarter, [500, 450, 450, 420, 420, 400], 9000)
  _ = sold_lot(quarter, [2000, 1800, 1800, 1400, 1400, 1350], 30_000)
  _ = quarter.weighed_lot([100, 88, 88, 80, 80, 78])
  canceled = quarter.weighed_lot(normal_weights)
  quarter.mediator.send(Server.lots.cancel(canceled, "Entered twice"))
  _ = quarter.weighed_lot([700, 630])
  quarter
}
