// The people whom most scenes begin with: a mediator, and one member each of three families, under
// the suggested terms.
import calls { Edit, ExportCall, Seen }
import tasks
import server/scenarios { TestClient, wait }
import ../share/agreement
import ../share/amounts { Weight }
import ../share/checkpoints { Reading }
import ../share/stages { PerStage, Stage }
import ./account { signed_in }
import ./families
import ./lot_view { LotView }
import ./lots { NewLot }
import ./people { id_of, invited }
import ./terms
import ./weighing

pub data Quarter {
  mediator: TestClient,
  sorter: TestClient,
  washer: TestClient,
  pellet_maker: TestClient,
  family_ids: PerStage<Text>,
}

// A `suffix` on every name lets a scene have two sets of families.
pub fn Quarter.new(suffix: Str = "") -> Quarter {
  (mediator, _) = invited("Samia{suffix}", :mediator)
  _ = mediator.send(Server.terms.set(Edit.of(agreement.suggested, agreement.suggested)))
  (sorter, sorting) = new_family("Hanna{suffix}", :sorting, "Mariam{suffix}")
  (washer, washing) = new_family("Girgis{suffix}", :washing, "Youssef{suffix}")
  (pellet_maker, pelleting) = new_family("Fawzy{suffix}", :pelleting, "Adel{suffix}")
  Quarter {
    mediator,
    sorter,
    washer,
    pellet_maker,
    family_ids: PerStage { sorting, washing, pelleting },
  }
}

// Returns the family's one member, and its id.
pub fn new_family(name: Str, trade: Stage, member: Str) -> (TestClient, Text) {
  id = signed_in("admin").send(Server.families.add(name, trade))
  (invited(member, family_id: id).0, id)
}

pub fn Quarter.new_lot(self, weight: Weight) -> NewLot {
  NewLot {
    plastic: :pet,
    description: "Clear bottles",
    weight,
    washers_id: @family_ids.washing,
    pellet_makers_id: @family_ids.pelleting,
  }
}

pub fn Quarter.lot(self, number: Int) -> LotView { @mediator.send(Server.lots.one(number)) }

pub fn Quarter.worker(self, stage: Stage) -> TestClient {
  match stage {
    :sorting => @sorter
    :washing => @washer
    :pelleting => @pellet_maker
  }
}

// Moves someone from one stage's family to another's.
pub fn Quarter.move(self, name: Str, from: Stage, to: Stage) {
  change = Edit.of(some(copy @family_ids.at(from)), some(copy @family_ids.at(to)))
  _ = @mediator.send(Server.people.place(id_of(@mediator, name), change))
}

pub fn recording(
  number: Int,
  reading: Reading,
  weight: Weight,
  was: Weight? = none,
) -> ExportCall<()> {
  Server.weighing.record(number, reading, Seen.of(was), weight)
}

// Opens a lot, has the families record the first of its six readings, and returns its number.
pub fn Quarter.weighed_lot(self, weights: [Weight]) -> Int {
  number = @sorter.send(Server.lots.open(@new_lot(weights[0])))
  for i in 1..weights.size {
    reading = Reading.all[i]
    @worker(reading.stage).send(recording(number, reading, weights[i]))
  }

  number
}

// Sends the calls together, each after its own delay in milliseconds, and returns which were saved.
pub fn race<T: Owned>(attempts: [(TestClient, ExportCall<T>)], delays: [Int]) -> List<Bool> {
  tasks.map_index(attempts.size, i => {
    wait(1ms * delays[i])
    status = attempts[i].0.post_call(attempts[i].1).status()
    expect status < 500  // The loser is refused by its mutation, and not by a rule.
    status == 200
  })
}
