// The family workshops.
import calls { Edit }
import text_search
import unicode
import server/backend { Staff, Tx, User }
import ../share/stages { Stage }
import ./access
import ./account { NameTag }
import ./state { State }

pub type FamilyName = state.FamilyName

pub data Family { key id: Text, name: FamilyName, trade: Stage, members: List<NameTag> }

export query list(user: User, db: State) -> List<Family> {
  _ = access.insider(db, user)
  db.families.all().keys().filter_map(id => shown(db, id))
}

pub fn shown(db: State, id: Str) -> Family? {
  state.Family { name, trade } = try db.families.get(id)
  var members = List<NameTag>()
  for row in db.memberships.all() {
    if row.value() == id { members.push(account.name_tag(db, row.key())) }
  }

  Family { id, name, trade, members }
}

pub fn name_of(db: State, id: Str) -> Text {
  db.families.get(id)?.name else panic("a family is never removed")
}

pub fn check_trade(db: State, id: Str, trade: Stage) {
  if db.families.get(id)?.trade != trade {
    fail calls.invalid("Choose a family that does that work.")
  }
}

export mutation add(_: Staff, edit db: State, edit tx: Tx, name: FamilyName, trade: Stage) -> Text {
  id = tx.new_id()
  check_name_is_free(db, id, name)
  db.families.insert(id, state.Family { name, trade })
  id
}

export mutation rename(_: Staff, edit db: State, id: Text, name: Edit<FamilyName>) -> FamilyName {
  var family = db.families.get(id) else fail calls.not_found()
  family.name = name.over(family.name)
  check_name_is_free(db, id, family.name)
  db.families.put(id, family)
  family.name
}

// Sorters pick a family by its name, so two that read alike could send a share to the wrong one.
fn check_name_is_free(db: State, own_id: Str, name: Str) {
  wanted = reading_key(name)
  for row in db.families.all() {
    if row.key() != own_id and reading_key(row.value().name) == wanted {
      fail calls.invalid("Another family has that name.", field: "name")
    }
  }
}

// `fold` evens out case, accents, vowel marks, digits and most Arabic spellings. Spaces go too,
// since عبد الله is also written عبدالله, and in Egypt a final ة is often written ه.
fn reading_key(name: Str) -> Text {
  var key = ""
  for letter in text_search.fold(unicode.nfkc(name)).chars {
    if letter.is_space() or unicode.is_default_ignorable(letter) { continue }
    key.push_char(if letter == 'ة' { 'ه' } else { letter })
  }

  key
}
