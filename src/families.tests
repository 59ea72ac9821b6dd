import test_tabs { css }
import server/scenarios
import ./account { joined, signed_in }
import ./main { play }
import ./people { invited }

test "a mediator adds a family under its trade, and renames it" with scenarios, test_tabs {
  play(() => {
    tab = signed_in("admin").open_tab("/families")
    tab.click("Add a family")
    tab.type("Family's name", "Girgs")
    tab.type("Trade", "Washing")
    tab.click("Add")
    tab.click("Rename Girgs")
    tab.type("Family's name", "Girgis")
    tab.click("Save")
    expect tab.texts(css(".stage-washing li strong")) == ["Girgis"]
    expect tab.texts(css("li strong")) == ["Girgis"]
  })
}

test "two families can't have names that read alike" with scenarios {
  play(() => {
    admin = signed_in("admin")
    _ = admin.send(Server.families.add("Girgis", :washing))
    hanna = admin.send(Server.families.add("Hanna", :sorting))
    taken = "Another family has that name."
    expect admin.send(Server.families.add(" girgis", :sorting)) fails e and e.message == taken
    renaming = Server.families.rename(hanna, Edit.of("Hanna", "GIRGIS"))
    expect admin.send(renaming) fails e and e.message == taken
  })
}

test "a family's name can't be taken again with an unseen mark, or another usual spelling"
    with scenarios {
  play(() => {
    admin = signed_in("admin")
    _ = admin.send(Server.families.add("أبو حنا", :washing))
    for name in ["أبو حنا\u{200f}", "أبو  حنا", "أبو\u{a0}حنا", "ابو حنا"] {
      expect admin.send(Server.families.add(name, :washing)) fails e
        and e.message == "Another family has that name."
    }
  })
}

const distinct_names: List<Text> = [
  "أبو حنا", "آل فوزي", "إسحق", "عبد الله", "شحاتة", "شحات", "حنا 2", "حنا 3", "ميلاد مكرم",
  "Abu Hanna", "Abu Hanin",
]

// Spaces, marks that aren't drawn, the stroke that stretches a word, and vowel marks.
const fillers: List<Text> = [
  " ", "\u{a0}", "\t", "\u{200b}", "\u{200c}", "\u{200f}", "\u{61c}", "\u{202c}", "\u{2069}",
  "\u{feff}", "\u{640}", "\u{64e}", "\u{651}",
]

// What one person types for the first, another may type for the second.
const spellings: List<(Text, Text)> = [
  ("أ", "ا"), ("إ", "ا"), ("آ", "ا"), ("ي", "ى"), ("ي", "\u{6cc}"), ("ك", "\u{6a9}"), ("ة", "ه"),
  ("لا", "\u{fefb}"), ("2", "٢"), (" ", ""), ("a", "A"),
]

type Variation = filled(at: u8, filler: u8) | respelled(spelling: u8)

fn varied(name: Str, variation: Variation) -> Text {
  match variation {
    :filled(at, filler) => {
      start = unicode.first_graphemes(name, Int(at) % (name.char_count() + 1))
      "{start}{fillers[Int(filler) % fillers.size]}{name[start.size..]}"
    }
    :respelled(spelling) => {
      (usual, other) = spellings[Int(spelling) % spellings.size]
      name.replace(usual, other)
    }
  }
}

test "however a name is typed, it's taken by that family and by no other" (
  variations: List<Variation>,
) {
  var db = State {}
  for name in distinct_names {
    db.families.insert(name, state.Family { name, trade: :washing })
  }

  for name in distinct_names {
    var typed = copy name
    for variation in variations { typed = varied(typed, variation) }
    expect check_name_is_free(db, "a new family", typed) fails _
    expect check_name_is_free(db, name, typed) succeeds
  }
}

test "a family isn't renamed, nor someone moved, from a screen that's out of date" with scenarios {
  play(() => {
    admin = signed_in("admin")
    hanna = admin.send(Server.families.add("Hanna", :sorting))
    (_, ann) = invited("ann", family_id: hanna)
    girgis = admin.send(Server.families.add("Girgs", :washing))
    _ = admin.send(Server.families.rename(girgis, Edit.of("Girgs", "Girgis")))
    expect admin.send(Server.families.rename(girgis, Edit.of("Girgs", "Gerges"))) fails e
      and e.code == "changed_elsewhere"
    expect admin.send(Server.people.place(ann, Edit.of(none, some(girgis)))) fails e
      and e.code == "changed_elsewhere"
  })
}

test "a member can't add a family" with scenarios {
  play(() => {
    expect joined("ann").send(Server.families.add("Ann", :sorting)) fails e and e.kind is :forbidden
  })
}
