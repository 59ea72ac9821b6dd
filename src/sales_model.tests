// Takes one lot through random steps, and compares the server with a plain model of the rules in
// NOTES.md. The model counts in piastres and whole kilograms, and shares no code with the server.
import calls { ExportCall }
import server/scenarios
import ../share/amounts { Kilos, Pounds, Price, Weight }
import ../share/stages { Stage }
import ./lot_view { Status }
import ./lots
import ./main { play }
import ./money
import ./payouts
import ./quarter {
  Quarter, correcting, releasing, ruling_of, selling, settling, withdrawing, writing_off,
}

with scenarios

type Pick = Int where 1 <= it <= 3
type Kilograms = Int where 1 <= it <= 250
type Piastres = Int where 1 <= it <= 2000
type Author = pellet_makers | mediator

// Whatever weight is ruled for the pellets, their loss stays normal.
type Step =
  | sell(Author, Kilograms, Piastres)
  | sell_the_rest(Author, Piastres)
  | sell_and_pay_out(Author, Kilograms, Piastres)
  | correct(Author, Pick, Kilograms, Piastres)
  | correct_nothing(Author, Pick)
  | withdraw(Pick)
  | rule(Pick)
  | pay_out
  | confirm(payout: Pick, is_sorter: Bool)
  | write_off
  | cancel

type Mark = unpaid | paid | withdrawn
data Sold { authors: List<Author>, kilograms: Int, piastres: Int, mark: Mark = :unpaid }
data Paid { shares: List<Int>, owed: List<Int> }

data Model {
  pellets: Int = 480,
  to_deduct: List<Int>,
  sales: List<Sold> = [],
  payouts: List<Paid> = [],
  closed_as: Status? = none,
  is_written_off: Bool = false,
}

fn Model.left(self) -> Int {
  if @is_written_off { return 0 }
  @pellets - @sales.filter(it => it.mark is not :withdrawn).sum(it => it.kilograms)
}

fn Model.unpaid(self) -> Int {
  @sales.filter(it => it.mark is :unpaid).sum(it => it.piastres)
}

fn Model.status(self) -> Status {
  if @closed_as is some(status) { return status }
  if @unpaid() > 0 { :sold } else if @payouts.is_empty() { :for_sale } else { :partly_sold }
}

// Returns whether the step is allowed. If it isn't, the caller drops the model that it was tried
// on.
fn Model.apply(edit self, step: Step) -> Bool {
  if @closed_as is not none and step is not :confirm(_, _) { return false }
  match step {
    :sell(author, kilograms, piastres) =>
      @sales.push(Sold { authors: [author], kilograms, piastres })
    :correct(author, number, kilograms, piastres) => {
      if @sales.get(number - 1)?.mark != :unpaid { return false }
      earlier = @sales[number - 1].authors
      if author is :pellet_makers and earlier.has(:mediator) { return false }
      @sales[number - 1] = Sold { authors: earlier + [author], kilograms, piastres }
    }
    :withdraw(number) => {
      if @sales.get(number - 1)?.mark != :unpaid { return false }
      @sales[number - 1].mark = :withdrawn
    }
    :rule(pick) => {
      if not @payouts.is_empty() { return false }
      @pellets = 465 + 10 * pick
    }
    :pay_out => {
      if @unpaid() == 0 { return false }
      @pay_out()
    }
    :confirm(number, is_sorter) => {
      family = if is_sorter { 0 } else { 1 }
      if number > @payouts.size or @payouts[number - 1].owed[family] == 0 { return false }
      @payouts[number - 1].owed[family] = 0
    }
    :write_off => {
      if @payouts.is_empty() or @unpaid() > 0 { return false }
      (@closed_as, @is_written_off) = (:paid, true)
    }
    :cancel => {
      if @sales.any(it => it.mark is not :withdrawn) { return false }
      @closed_as = :canceled
    }
    :sell_the_rest(_, _) | :sell_and_pay_out(_, _, _) | :correct_nothing(_, _) =>
      panic("the test splits these into plain steps")
  }

  @left() >= 0 and @sales.count(it => it.mark is not :withdrawn) <= 100
}

fn Model.pay_out(edit self) {
  (last, last_two) = (@unpaid() * 35 / 100, @unpaid() * 60 / 100)
  parts = [@unpaid() - last_two, last_two - last, last]
  var shares = List.filled_by(3, family => parts[family])
  for (family, earlier, later) in [(0, 1, 2), (1, 0, 2)] {
    taken = min(@to_deduct[family], parts[family])
    @to_deduct[family] -= taken
    shares[family] -= taken
    shares[earlier] += taken - taken / 2
    shares[later] += taken / 2
  }

  @payouts.push(Paid { shares, owed: [shares[0], shares[1]] })
  for edit sale in @sales {
    if sale.mark is :unpaid { sale.mark = :paid }
  }

  if @left() == 0 { @closed_as = :paid }
}

fn weight(kilograms: Int) -> Weight { Weight(Kilos.units(kilograms * 10)) }
fn price(piastres: Int) -> Price { Price(Pounds.units(piastres)) }

// Returns whether the server saved it.
fn send(quarter: Quarter, step: Step) -> Bool {
  call: ExportCall<()> = match step {
    :sell(_, kilograms, piastres) => selling(quarter, 1, weight(kilograms), price(piastres))
    :correct(_, number, kilograms, piastres) =>
      correcting(quarter, 1, number, weight(kilograms), price(piastres))
    :withdraw(number) => withdrawing(quarter, 1, number)
    :rule(pick) => ruling_of(quarter, 1, :pellets, weight(465 + 10 * pick))
    :pay_out => releasing(quarter, 1)
    :confirm(number, is_sorter) => Server.payouts.confirm(1, number, stage_of(is_sorter))
    :write_off => writing_off(quarter, 1)
    :cancel => Server.lots.cancel(1, "Entered twice")
    :sell_the_rest(_, _) | :sell_and_pay_out(_, _, _) | :correct_nothing(_, _) =>
      panic("the test splits these into plain steps")
  }

  sender = match step {
    :confirm(_, is_sorter) => quarter.worker(stage_of(is_sorter))
    :sell(:pellet_makers, _, _) | :correct(:pellet_makers, _, _, _) => copy quarter.pellet_maker
    else => copy quarter.mediator
  }

  status = sender.post_call(call).status()
  expect status < 500  // It's refused by its mutation, and not by a rule.
  status == 200
}

fn stage_of(is_sorter: Bool) -> Stage {
  if is_sorter { :sorting } else { :washing }
}

fn plain_steps(step: Step, model: Model) -> List<Step> {
  left = model.left()
  match step {
    :sell_and_pay_out(author, kilograms, piastres) => [:sell(author, kilograms, piastres), :pay_out]
    :sell_the_rest(author, piastres) => [left / 2, left - left / 2].filter_map(
      half => some(Step.sell(author, try Kilograms.of(half), piastres))
    )
    :correct_nothing(author, number) => {
      sale = model.sales.get(number - 1) else return []
      [:correct(author, number, Kilograms(sale.kilograms), Piastres(sale.piastres))]
    }
    else => [step]
  }
}

fn compare(quarter: Quarter, model: Model) {
  lot = quarter.lot(1)
  expect lot.status == model.status() and lot.left.units == model.left() * 10
  expect lot.sales.map(it => (it.weight.units, it.price.units))
    == model.sales.map(it => (it.kilograms * 10, it.piastres))
  expect lot.payouts.map(payout => Stage.all.map(it => payout.division.shares.at(it).units))
    == model.payouts.map(it => copy it.shares)
  expect lot.stages[..2].map(it => it.to_deduct.units)
    == model.to_deduct.map(it => if model.closed_as is none { it } else { 0 })

  (balances, owed) =
    (quarter.mediator.send(Server.money.balances()), model.payouts.sum(it => it.owed.sum()))
  expect balances.sum(it => it.expected.units) == model.unpaid()
  expect balances.sum(it => it.owed.units) == owed
  expect balances.sum(it => it.received.units) == model.payouts.sum(it => it.shares.sum()) - owed
  expect quarter.mediator.send(Server.money.debts()).map(it => it.amount.units)
    == model.payouts.flat_map(it => it.owed.filter(amount => amount > 0))
}

fn follow(first: Piastres, second: Piastres, steps: [Step]) {
  play(() => {
    quarter = Quarter()
    number = quarter.weighed_lot([1000, 700, 700, 500, 500, 480])
    quarter.mediator.send(settling(quarter, number, :sorting, price(first)))
    quarter.mediator.send(settling(quarter, number, :washing, price(second)))
    var model = Model { to_deduct: [first, second] }
    for drawn in steps {
      for step in plain_steps(drawn, model) {
        var tried = copy model
        is_allowed = tried.apply(step)
        expect send(quarter, step) == is_allowed
        if is_allowed { model = tried }
        compare(quarter, model)
      }
    }
  })
}

test "a lot's sales, payouts and totals follow the model" (
  first: Piastres,
  second: Piastres,
  steps: List<Step>,
) {
  set_time_limit(5m)
  follow(first, second, steps)
}

// Random steps seldom come back to one sale this often.
test "who may correct a sale follows the model, whoever has entered it or its neighbor" {
  set_time_limit(5m)
  corrector = each(Author.all)
  follow(1, 1, [
    :sell(each(Author.all), 100, 1000),
    :sell(each(Author.all), 100, 1000),
    each(Step.correct(corrector, 2, 90, 900), :correct_nothing(corrector, 2)),
    each(Step.correct(:pellet_makers, 1, 80, 800), :withdraw(1)),
    :correct_nothing(:pellet_makers, 2),
    :correct(:pellet_makers, 2, 70, 700),
    :correct(:mediator, 2, 60, 600),
    :correct(:pellet_makers, 2, 50, 500),
    :pay_out,
  ])
}
