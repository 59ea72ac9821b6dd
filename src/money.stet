// Where each family's shares stand, over all the lots in the reader's book.
import fields
import server/backend { User }
import ../share/amounts { Amount, Pounds }
import ../share/stages { PerStage, Stage }
import ./access
import ./families
import ./ledger { Division, Ledger }
import ./lot_record { Lot }
import ./shares
import ./state { Actor, State }

// A share is `expected` from the sale until the payout, and then `owed` until it's `received`.
pub data Balance { family: Text, expected: Pounds = 0, owed: Pounds = 0, received: Pounds = 0 }

// A share that has been released, and that its family hasn't yet confirmed.
pub data Debt { number: Int, payout_number: Int, payer: Text, payee: Text, amount: Pounds }

pub Balance is fields.Fields
pub Debt is fields.Fields

// A family gets only its own balance, since it can't see all the lots that make up another's.
export query balances(user: User, db: State) -> List<Balance> {
  actor = access.insider(db, user)
  add_up(access.lots(db, actor).flat_map(((_, lot)) => shares_of(db, actor, lot)))
}

pub type Standing = expected | owed | received

pub data Share { family_id: Text, family: Text, amount: Pounds, standing: Standing }

pub fn shares_of(db: State, actor: Actor, lot: Lot) -> List<Share> {
  due = shares.due(lot)
  Stage.all.filter(stage => access.follows(actor, lot, stage)).flat_map(stage => {
    family_id = lot.families.at(stage)
    parts_of(lot.ledger, due, stage).map(((amount, standing)) => Share {
      family_id,
      family: families.name_of(db, family_id),
      amount,
      standing,
    })
  })
}

// One family's share of each payout, and then of the sales that are waiting for one.
fn parts_of(lot_ledger: Ledger, due: Division?, stage: Stage) -> List<(Amount, Standing)> {
  var parts = lot_ledger.payouts.map(payout => {
    standing: Standing = if payout.is_owed(stage) { :owed } else { :received }
    (payout.division.shares.at(stage), standing)
  })

  if due is some(division) { parts.push((division.shares.at(stage), :expected)) }
  parts
}

fn add_up(all: [Share]) -> List<Balance> {
  var by_family = Map<Text, Balance>()
  for share in all {
    edit balance = by_family.get_or_insert(share.family_id, Balance { family: share.family })
    match share.standing {
      :expected => balance.expected += share.amount
      :owed => balance.owed += share.amount
      :received => balance.received += share.amount
    }
  }

  by_family.values()
}

export query debts(user: User, db: State) -> List<Debt> {
  actor = access.insider(db, user)
  access.lots(db, actor).flat_map(((number, lot)) => debts_of(db, actor, number, lot))
}

// The pellet makers hold the proceeds, so they're shown what they owe the others.
pub fn debts_of(db: State, actor: Actor, number: Int, lot: Lot) -> List<Debt> {
  is_payer = access.works_on(actor, lot, :pelleting)
  followed = Stage.all.filter(stage => is_payer or access.follows(actor, lot, stage))
  owed_to(db, lot.families, followed, number, lot.ledger)
}

fn owed_to(
  db: State,
  family_ids: PerStage<Text>,
  followed: [Stage],
  number: Int,
  lot_ledger: Ledger,
) -> List<Debt> {
  var owed = List<Debt>()
  for i, payout in lot_ledger.payouts {
    for stage in followed {
      if not payout.is_owed(stage) { continue }
      owed.push(Debt {
        number,
        payout_number: i + 1,
        payer: families.name_of(db, family_ids.pelleting),
        payee: families.name_of(db, family_ids.at(stage)),
        amount: payout.division.shares.at(stage),
      })
    }
  }

  owed
}
