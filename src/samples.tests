// The figures and records that several tests use. None of them needs a server.
import ../share/agreement
import ../share/amounts { Amount, Price, Weight }
import ../share/checkpoints { Reading }
import ../share/stages { PerStage }
import ./ledger { Deal, Division, Sale }
import ./lot_record { Lot, Weights }

// A lot's six weights, in order. Under the suggested terms, each stage's loss is normal.
pub const normal_weights: List<Weight> = [1000, 900, 900, 830, 830, 800]

// The washers lose 200 kg, which is unusual. The other two losses are normal.
pub const lossy_washing_weights: List<Weight> = [1000, 900, 900, 700, 700, 680]

// One way to weigh a handover: once the lot has `count` weights, `first` and then `second`.
pub data Turn { count: Int, first: Reading, second: Reading }

// Each handover with the giver first, and with the receiver first.
pub const handover_turns: List<Turn> = [
  Turn { count: 1, first: :sorting_out, second: :washing_in },
  Turn { count: 1, first: :washing_in, second: :sorting_out },
  Turn { count: 3, first: :washing_out, second: :pelleting_in },
  Turn { count: 3, first: :pelleting_in, second: :washing_out },
]

// A lot under the suggested terms that has the first of its six readings. Each family's id is the
// name of its stage.
pub fn lot_with(readings: [Weight]) -> Lot {
  var weights = Weights {}
  for i, weight in readings { weights.set(Reading.all[i], weight) }
  Lot {
    plastic: :pet,
    description: "Bottles",
    opened_at: Moment.epoch(),
    terms: agreement.suggested,
    families: PerStage { sorting: "sorting", washing: "washing", pelleting: "pelleting" },
    weights,
  }
}

pub fn deal_of(weight: Weight, price: Price) -> Deal { Deal { buyer: "Nile Pipes", weight, price } }

// As the pellet makers enter it.
pub fn sale_of(number: Int, weight: Weight, price: Price) -> Sale {
  Sale { number, deal: deal_of(weight, price), entered_by_mediator: false }
}

pub fn three(sorting: Amount, washing: Amount, pelleting: Amount) -> PerStage<Amount> {
  PerStage { sorting, washing, pelleting }
}

// The division of a payout that has no deduction.
pub fn plainly(shares: PerStage<Amount>) -> Division {
  Division { agreed: shares, taken: three(0, 0, 0), shares }
}
