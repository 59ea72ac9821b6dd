import test_tabs { BrowserTab, css }
import server/scenarios
import ./account { joined, signed_in }
import ./main { play }
import ./people { invited }
import ./families

fn type_share(tab: BrowserTab, stage: Str, share: Str) {
  tab.type(css(".stage-{stage} > :last-child input"), share)
}

test "a mediator sets the terms, but not with shares that miss 100%" with scenarios, test_tabs {
  play(() => {
    admin = signed_in("admin")
    tab = admin.open_tab("/terms")
    expect tab.is_visible("The mediator hasn't set the terms yet.")
    tab.click("Set the terms")
    type_share(tab, "sorting", "42.5")
    expect tab.is_visible("The shares add up to 102.5%.")
    tab.click("Save")
    expect tab.has_text(css("form"), "The three shares have to add up to 100%.")
    expect admin.send(Server.terms.editions()).is_empty()

    type_share(tab, "washing", "22.5")
    tab.click("Save")
    expect tab.texts(css(".current-terms dd"))
      == ["5% to 15%", "42.5%", "4% to 12%", "22.5%", "1% to 6%", "35%"]
  })
}

test "the server itself refuses shares that miss 100%, and a range that's backward" with scenarios {
  play(() => {
    admin = signed_in("admin")
    call = Server.terms.set(Edit.of(agreement.suggested, agreement.suggested))
    (was, some(now)) = call.body.cut_text(`"now"`) else panic("an edit has two parts")
    (good, bad) = each((`"share":40`, `"share":41`), (`"least_loss":5`, `"least_loss":16`))
    expect admin.post(call.path, "{was}\"now\"{now.replace(good, bad)}").status() == 400
    expect admin.send(Server.terms.editions()).is_empty()
    expect admin.post(call.path, call.body).status() == 200
  })
}

test "a family can read the terms but not set them, and a newcomer can do neither" with scenarios {
  play(() => {
    admin = signed_in("admin")
    (ann, _) = invited("ann", family_id: admin.send(Server.families.add("Hanna", :sorting)))
    setting =
      Server.terms.set(Edit.of(agreement.suggested, Terms { ..agreement.suggested, tolerance: 2 }))
    expect ann.send(setting) fails e and e.kind is :forbidden
    _ = admin.send(setting)
    expect ann.send(Server.terms.editions())[0].terms.tolerance == 2
    expect joined("bo").send(Server.terms.editions()) fails e and e.kind is :forbidden

    // A second mediator's form still shows the old terms.
    expect admin.send(setting) fails e and e.code == "changed_elsewhere"
  })
}

test "the newest terms are shown as those in force" with scenarios, test_tabs {
  play(() => {
    (admin, first) = (signed_in("admin"), agreement.suggested)
    _ = admin.send(Server.terms.set(Edit.of(first, first)))
    _ = admin.send(Server.terms.set(Edit.of(first, Terms { ..first, tolerance: 2.5 })))
    tab = admin.open_tab("/terms")
    expect tab.has_text(css(".current-terms"), "within 2.5%") and tab.count(css("details")) == 1
  })
}
