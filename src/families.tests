import test_tabs { css }
import server/scenarios
import ./account { joined, signed_in }
import ./main { play }

test "a mediator adds a family under its trade, and renames it" with scenarios, test_tabs {
  play(() => {
    tab = signed_in("admin").open_tab("/families")
    tab.click("Add a family")
    tab.type("Family's name", "Girgs")
    tab.type("Trade", "Washing")
    tab.click("Add")
    tab.click("Rename Girgs")
    tab.type("Family's name", "Girgis")
    tab.click("Save")
    expect tab.texts(css(".stage-washing li strong")) == ["Girgis"]
    expect tab.texts(css("li strong")) == ["Girgis"]
  })
}

test "two families can't have names that read alike" with scenarios {
  play(() => {
    admin = signed_in("admin")
    _ = admin.send(Server.families.add("Girgis", :washing))
    hanna = admin.send(Server.families.add("Hanna", :sorting))
    taken = "Another family has that name."
    expect admin.send(Server.families.add(" girgis", :sorting)) fails e and e.message == taken
    renaming = Server.families.rename(hanna, Edit.of("Hanna", "GIRGIS"))
    expect admin.send(renaming) fails e and e.message == taken
  })
}

test "a family's name can't be taken again with an unseen mark, or another usual spelling"
    with scenarios {
  play(() => {
    admin = signed_in("admin")
    _ = admin.send(Server.families.add("أبو حنا", :washing))
    for name in ["أبو حنا\u{200f}", "أبو  حنا", "أبو\u{a0}حنا", "ابو حنا"] {
      expect admin.send(Server.families.add(name, :washing)) fails e
        and e.message == "Another family has that name."
    }
  })
}

test "a member can't add a family" with scenarios {
  play(() => {
    expect joined("ann").send(Server.families.add("Ann", :sorting)) fails e and e.kind is :forbidden
  })
}
