// What someone is told when the form for their weight goes before it's saved.
import test_tabs { BrowserTab, css }
import server/scenarios { wait }
import ../share/amounts { Weight }
import ./main { play }
import ./payouts { normal_weights }
import ./people { invited }
import ./quarter { Quarter, recording }
import ./weight_warning { correct, is_asking, weigh }

with scenarios, test_tabs

fn not_saved(typed: Str) -> Text {
  "Your {typed} kg wasn't saved, because the book changed while you were entering it."
}

fn is_told(tab: BrowserTab, typed: Str) -> Bool { tab.has_text(css("body"), not_saved(typed)) }

// The sorters have recorded 900 on lot 1, and are being warned of a correction to 800.
fn warned_of_correction(quarter: Quarter) -> BrowserTab {
  _ = quarter.weighed_lot([1000, 900])
  tab = quarter.sorter.open_tab("/lots/1")
  tab.click("Correct your weight: Handover to the washers")
  correct(tab, "800")
  expect tab.is_visible("Record it anyway")
  tab
}

test "the sorters are told that their correction wasn't saved, once the washers' weight is in" {
  received: Weight = each(800, 900)
  play(() => {
    quarter = Quarter()
    tab = warned_of_correction(quarter)
    quarter.washer.send(recording(1, :washing_in, received))
    wait(5s)
    expect is_told(tab, "800") and not is_asking(tab)
    wait(1m)
    expect is_told(tab, "800") and not tab.screen().contains("ask the mediator")

    handover = quarter.lot(1).checkpoints[1]
    expect handover.readings.filter_map(it => it.weight) == [900, received]
    expect handover.counted == if received == 900 { some(received) } else { none }
    expect tab.is_visible("Needs the mediator") == (received == 800)
  })
}

test "a correction that arrives late is only sent to the mediator if the weights disagree" {
  (received, refusal) = each(
    (Weight(800), "That weight is final. If it's wrong, ask the mediator."),
    (900, "That weight is final. The two families' weights agree, so nobody can change it."),
  )
  play(() => {
    quarter = Quarter()
    tab = warned_of_correction(quarter)
    tab.set_network(:late_request(5s))
    tab.click("Record it anyway")
    quarter.washer.send(recording(1, :washing_in, received))
    wait(1m)
    expect tab.has_text(css("body"), refusal) and is_told(tab, "800")
    expect tab.screen().contains("ask the mediator") == (received == 800)
  })
}

test "a pellet maker is told that their weight wasn't saved, once a relative's is in" {
  play(() => {
    quarter = Quarter()
    (relative, _) = invited("Mina", family_id: quarter.family_ids.pelleting)
    tab = quarter.pellet_maker.open_tab("/lots/{quarter.weighed_lot(normal_weights[..5])}")
    weigh(tab, "700")
    expect tab.is_visible("Record it anyway")
    relative.send(recording(1, :pelleting_out, 810))
    wait(1m)
    expect is_told(tab, "700") and quarter.lot(1).checkpoints[3].counted == 810
  })
}
