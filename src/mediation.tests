import test_tabs { css }
import server/scenarios { wait }
import ./account { signed_in }
import ./main { play }
import ./quarter { Quarter, ruling_of, settling }
import ./samples { normal_weights }
import ./screens { is_asking }

with scenarios

test "a mediator settles two weights that disagree, and then the loss that this shows"
    with test_tabs {
  play(() => {
    quarter = Quarter()
    tab = quarter.mediator.open_tab("/lots/{quarter.weighed_lot([1000, 920, 880, 720, 720])}")
    expect tab.texts(css(".questions p"))
      == ["Hanna weighed 920 kg and Girgis weighed 880 kg. That's more than 1% apart."]
    tab.click("Settle: Handover to the washers")
    tab.type("Weight that counts (kg)", "900")
    tab.type("Reason", "Weighed again")
    tab.click("Save the decision")
    expect tab.texts(css(".counted")) == ["1,000 kg", "900 kg", "720 kg"]
    expect tab.texts(css(".reading"))[1..3] == ["920 kg", "880 kg"]

    expect tab.texts(css(".questions p"))
      == ["Lost 180 kg (20%), where a loss of 4% to 12% is normal."]
    tab.click("Settle: Washing")
    tab.type("Deduct from their share (EGP)", "750")
    tab.type("Reason", "Two sacks are missing")
    tab.click("Save the decision")
    expect tab.is_visible("The mediator deducted EGP 750.00: Two sacks are missing")
    expect tab.count(css(".questions")) == 0 and tab.is_visible("With the pellet makers")
  })
}

test "a family sees what's questioned, but can't settle it" with test_tabs {
  play(() => {
    quarter = Quarter()
    number = quarter.weighed_lot([1000, 900, 900, 918, 918])
    tab = quarter.washer.open_tab("/lots/{number}")
    expect tab.texts(css(".questions p"))
      == ["Gained 18 kg (2%), where a loss of 4% to 12% is normal."]
    expect tab.count(css(".questions button")) == 0
    for call in [
      settling(quarter, number, :washing),
      ruling_of(quarter, number, :to_pellet_makers, 830),
    ] {
      expect quarter.washer.send(call) fails e and e.message == "Only a mediator can do that."
    }
  })
}

test "a loss isn't settled from a screen that shows an older one" {
  play(() => {
    quarter = Quarter()
    number = quarter.weighed_lot([1000, 840, 840])
    late = [settling(quarter, number, :sorting), ruling_of(quarter, number, :intake, 950)]
    quarter.mediator.send(ruling_of(quarter, number, :intake, 2000))
    for call in late {
      expect quarter.mediator.send(call) fails e and e.code == "changed_elsewhere"
    }

    expect quarter.lot(number).status is :held
  })
}

test "a mediator can't rule before both have weighed, or deduct for a normal loss" {
  play(() => {
    quarter = Quarter()
    number = quarter.weighed_lot([1000, 900, 900, 830])
    expect quarter.mediator.send(ruling_of(quarter, number, :to_pellet_makers, 800)) fails e
      and e.message == "The families have to finish weighing first."
    expect quarter.mediator.send(settling(quarter, number, :sorting, 50)) fails e
      and e.message == "That stage has no unusual loss to settle."
  })
}

const agreed = "The two families' weights agree, so the mediator can't change the one that counts."

test "a mediator can't overrule two weights that agree, even if they only just do" with test_tabs {
  play(() => {
    quarter = Quarter()
    number = quarter.weighed_lot([1000, 900, 891, 830, 830, 800])
    for handover in [Checkpoint.to_washers, :to_pellet_makers] {
      expect quarter.mediator.send(ruling_of(quarter, number, handover, 700)) fails e
        and e.message == agreed
    }

    tab = quarter.mediator.open_tab("/lots/{number}")
    expect tab.texts(css(".checkpoint:has(button) h3")) == ["Before sorting", "Finished pellets"]
    quarter.mediator.send(ruling_of(quarter, number, :intake, 1010))
    quarter.mediator.send(ruling_of(quarter, number, :pellets, 790))
    tab.reload()
    expect tab.texts(css(".counted")) == ["1,010 kg", "895.5 kg", "830 kg", "790 kg"]
  })
}

test "a mediator rules on two weights that only just disagree, and can change that" with test_tabs {
  play(() => {
    quarter = Quarter()
    number = quarter.weighed_lot([1000, 900, 890.9])
    quarter.mediator.send(ruling_of(quarter, number, :to_washers, 895))
    quarter.mediator.send(ruling_of(quarter, number, :intake, 1010))
    tab = quarter.mediator.open_tab("/lots/{number}")
    expect tab.texts(css(".counted")) == ["1,010 kg", "895 kg"]
    tab.click("Change: Handover to the washers")
    tab.type("Weight that counts (kg)", "893")
    tab.type("Reason", "Weighed a third time")
    tab.click("Save the decision")
    expect tab.texts(css(".counted")) == ["1,010 kg", "893 kg"]
  })
}

test "each stage is marked with how its loss was judged" with test_tabs {
  play(() => {
    quarter = Quarter()
    number = quarter.weighed_lot([1000, 990, 990, 700, 700, 500])
    quarter.mediator.send(settling(quarter, number, :pelleting))
    expect quarter.sorter.open_tab("/lots/1").texts(css(".work .badge"))
      == ["Unusually low", "Unusually high", "Settled"]
  })
}

test "another mediator's ruling stops one press, whether it came before the dialog or after"
    with test_tabs {
  is_opened_first = each(true, false)
  play(() => {
    quarter = Quarter()
    number = quarter.weighed_lot(normal_weights)
    tab = quarter.mediator.open_tab("/lots/{number}")
    if is_opened_first { tab.click("Change: Before sorting") }
    signed_in("admin").send(ruling_of(quarter, number, :intake, 1010))
    wait(1m)
    if not is_opened_first { tab.click("Change: Before sorting") }
    tab.type("Weight that counts (kg)", "995")
    tab.type("Reason", "Weighed a third time")
    tab.click("Save the decision")
    expect tab.has_text(css("dialog[open]"), "has changed since")
    expect quarter.lot(number).checkpoints[0].counted == 1010
    expect tab.value("Weight that counts (kg)") == "995"

    tab.click("Save the decision")
    expect quarter.lot(number).checkpoints[0].counted == 995 and not is_asking(tab)
  })
}
