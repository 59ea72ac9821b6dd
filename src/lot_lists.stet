// The lists of lots that the page shows.
import fields
import text_search
import extra/data_table { Query, ServerPage }
import server/backend { User }
import ../share/amounts { Pounds, Weight }
import ../share/stages { Stage }
import ./access
import ./actions
import ./families
import ./losses
import ./lot_record { Lot }
import ./lot_view { LotView, Status }
import ./shares
import ./state { Actor, State }

// The lots that are still open, and those whose share this family has yet to confirm.
export query unfinished(user: User, db: State) -> List<LotView> {
  actor = access.insider(db, user)
  access.lots(db, actor)
    .filter(((_, lot)) => lot.outcome is :open or awaits_receipt(actor, lot))
    .map(
      ((number, lot)) => lot_view.of(db, actor, access.readings_by(db, user, number), number, lot)
    )
}

pub fn awaits_receipt(actor: Actor, lot: Lot) -> Bool {
  Stage.all.any(
    stage => access.works_on(actor, lot, stage) and actions.refusal(lot, :confirm(stage)) is none
  )
}

// `price` and `share` cover every sale that stands, and `share` is that of the reader's own family.
pub data Row {
  number: Int,
  opened_at: Moment,
  description: Text,
  families: List<Text>,
  weight_in: Weight?,
  pellets: Weight?,
  price: Pounds?,
  share: Pounds?,
  status: Status,
}

pub Row is fields.Fields

// The book only grows, so the page gets it a part at a time.
export query page(user: User, db: State, query: Query) -> ServerPage<Row> {
  actor = access.insider(db, user)
  search(access.lots(db, actor).map(((number, lot)) => row_of(db, actor, number, lot)), query)
}

fn search(take found: List<Row>, query: Query) -> ServerPage<Row> {
  (words, statuses) = (without_titles(query.search_words()), query.filter_values("status"))
  found.retain(row => statuses.is_empty() or statuses.has(row.status.name))
  found.retain(row => words.all(word => word.is_in(row)))
  order = query.order("-number")
  found.sort_by(row => sort_key(row, order.field))
  if order.is_descending { found.reverse() }
  query.page_of(found)
}

// What the screens put before a lot's number, and the other usual ways to write the Arabic.
const lot_words: List<Text> = ["lot", "شحنة", "شحنه", "الشحنة", "الشحنه"]

// A row has to mention a word as it was typed, or else its `digits`.
data Wanted { typed: Text, digits: Text? = none }

fn Wanted.is_in(self, row: Row) -> Bool {
  mentions(row, @typed) or (@digits is some(digits) and mentions(row, digits))
}

// Leaves just the number of each title, such as "lot 2" or "شحنة 1,234". That may really be part of
// a description, which would have the thousands marks.
fn without_titles(words: [Text]) -> List<Wanted> {
  var kept = List<Wanted>()
  for typed in words {
    digits = typed.replace(",", "").replace("٬", "")
    if kept.last() is some(last)
        and lot_words.has(last.typed)
        and digits.parse_digits(10) is not none {
      kept[kept.size - 1] = Wanted { typed, digits }
    } else {
      kept.push(Wanted { typed })
    }
  }

  kept
}

pub fn row_of(db: State, actor: Actor, number: Int, lot: Lot) -> Row {
  has_sold = lot.ledger.sale_count() > 0
  own_stage = Stage.all.first_where(stage => access.works_on(actor, lot, stage))
  Row {
    number,
    opened_at: lot.opened_at,
    description: lot.description,
    families: Stage.all.map(stage => families.name_of(db, lot.families.at(stage))),
    weight_in: losses.counted(lot, :intake),
    pellets: losses.counted(lot, :pellets),
    price: if has_sold { lot.ledger.takings() } else { none },
    share: if has_sold and own_stage is some(stage) { shares.total(lot, stage) } else { none },
    status: lot_view.status(lot),
  }
}

fn mentions(row: Row, word: Str) -> Bool {
  word == "{row.number}"
    or text_search.contains(row.description, word)
    or row.families.any(name => text_search.contains(name, word))
}

fn sort_key(row: Row, field: Str) -> Int {
  match field {
    "weight_in" => row.weight_in?.units else 0
    "pellets" => row.pellets?.units else 0
    "price" => row.price?.units else 0
    "share" => row.share?.units else 0
    else => row.number
  }
}
