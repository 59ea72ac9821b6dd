// The page's warning of a weight that looks wrong. Each lot is opened at 1,000 kg.
import calls { Edit }
import test_tabs { BrowserTab, css }
import server/scenarios
import ../share/agreement
import ../share/amounts { Weight }
import ../share/checkpoints { Reading }
import ./history
import ./main { play }
import ./mediation { ruling_of }
import ./quarter { Quarter }
import ./terms

with scenarios, test_tabs

const field = "Weight on your scale (kg)"
const finality = "You won't be able to change it afterward."

fn weigh(tab: BrowserTab, typed: Str) {
  tab.type(field, typed)
  tab.click("Record the weight")
}

fn correct(tab: BrowserTab, typed: Str) {
  tab.type(field, typed)
  tab.click("Save")
}

// What the open warning says below its title.
fn warning(tab: BrowserTab) -> List<Text> { tab.texts(css(".weight-warning p")) }

fn is_asking(tab: BrowserTab) -> Bool { tab.count(css("dialog[open]")) > 0 }

fn line_count(quarter: Quarter, number: Int) -> Int {
  quarter.mediator.send(Server.history.lines(number)).size
}

fn last_weight(quarter: Quarter, number: Int, reading: Reading) -> Weight? {
  line = try quarter.worker(reading.stage).send(Server.history.lines(number)).last()
  if line.told is :whole(:weighed(read, weight)) and read == reading { weight } else { none }
}

test "the sorters are warned of a slip, and go back to what they typed" {
  play(() => {
    quarter = Quarter()
    number = quarter.weighed_lot([1000])
    tab = quarter.sorter.open_tab("/lots/{number}")
    weigh(tab, "90")
    expect tab.is_visible("Record 90 kg?") and tab.is_focused("Go back")
    expect warning(tab) == ["Sorting would lose 910 kg (91%), where a loss of 5% to 15% is normal."]
    tab.click("Go back")
    expect not is_asking(tab) and tab.value(field) == "90" and line_count(quarter, number) == 1

    weigh(tab, "900")
    expect not is_asking(tab) and last_weight(quarter, number, :sorting_out) == 900
  })
}

test "a loss on a limit gets no warning, but one just past it does, and so does a gain" {
  play(() => {
    quarter = Quarter()
    tab = quarter.sorter.open_tab("/")
    on_limits: [Weight] = [850, 950]
    for weight in on_limits {
      number = quarter.weighed_lot([1000])
      tab.visit("/lots/{number}")
      weigh(tab, "{weight}")
      expect not is_asking(tab) and last_weight(quarter, number, :sorting_out) == weight
    }

    for (typed, change) in [
      ("849.9", "lose 150.1 kg (15.1%)"),
      ("950.1", "lose 49.9 kg (4.9%)"),
      ("1100", "gain 100 kg (10%)"),
      ("1000", "lose 0 kg (0%)"),
      ("0.1", "lose 999.9 kg (100%)"),
      ("100000", "gain 99,000 kg (9,900%)"),
    ] {
      tab.visit("/lots/{quarter.weighed_lot([1000])}")
      weigh(tab, typed)
      expect warning(tab) == ["Sorting would {change}, where a loss of 5% to 15% is normal."]
      tab.click("Go back")
    }
  })
}

test "the receiver is warned too, may record it anyway, and is warned of a correction" {
  play(() => {
    quarter = Quarter()
    number = quarter.weighed_lot([1000])
    tab = quarter.washer.open_tab("/lots/{number}")
    weigh(tab, "700")
    expect warning(tab) == ["Sorting would lose 300 kg (30%), where a loss of 5% to 15% is normal."]
    tab.click("Record it anyway")
    expect line_count(quarter, number) == 2 and last_weight(quarter, number, :washing_in) == 700

    tab.click("Correct your weight: Handover to the washers")
    correct(tab, "90")
    expect warning(tab) == ["Sorting would lose 910 kg (91%), where a loss of 5% to 15% is normal."]
    tab.click("Go back")
    expect tab.value(field) == "90"
    expect line_count(quarter, number) == 2 and last_weight(quarter, number, :washing_in) == 700

    correct(tab, "900")
    expect not is_asking(tab) and last_weight(quarter, number, :washing_in) == 900
  })
}

test "one question warns of the pellets' weight and says that it's final" {
  play(() => {
    quarter = Quarter()
    weights: [Weight] = [1000, 900, 900, 830, 830]
    (slipped, normal) = (quarter.weighed_lot(weights), quarter.weighed_lot(weights))
    tab = quarter.pellet_maker.open_tab("/lots/{slipped}")
    weigh(tab, "80")
    expect warning(tab)
      == ["Pellet making would lose 750 kg (90.4%), where a loss of 1% to 6% is normal.", finality]
    tab.click("Record it anyway")
    expect not is_asking(tab) and last_weight(quarter, slipped, :pelleting_out) == 80
    expect tab.is_visible("Needs the mediator")

    tab.visit("/lots/{normal}")
    weigh(tab, "800")
    expect warning(tab).is_empty() and tab.is_visible("Record 800 kg?") and tab.is_visible(finality)
    tab.click("Yes, record it")
    expect not is_asking(tab) and quarter.lot(normal).status is :for_sale
  })
}

test "there's no warning while the stage's first weight is in dispute, and then a ruling counts" {
  play(() => {
    quarter = Quarter()
    (disputed, ruled) =
      (quarter.weighed_lot([1000, 900, 800]), quarter.weighed_lot([1000, 900, 800]))
    quarter.mediator.send(ruling_of(ruled, :to_washers, 880))
    tab = quarter.washer.open_tab("/lots/{disputed}")
    weigh(tab, "700")
    expect not is_asking(tab) and last_weight(quarter, disputed, :washing_out) == 700

    tab.visit("/lots/{ruled}")
    weigh(tab, "700")
    expect warning(tab)
      == ["Washing would lose 180 kg (20.5%), where a loss of 4% to 12% is normal."]
  })
}

test "a warning goes by the terms that the lot was opened under" {
  play(() => {
    quarter = Quarter()
    earlier = quarter.weighed_lot([1000])
    var wider = agreement.suggested
    wider.stages.sorting.most_loss = 30
    _ = quarter.mediator.send(Server.terms.set(Edit.of(agreement.suggested, wider)))
    later = quarter.weighed_lot([1000])

    tab = quarter.sorter.open_tab("/lots/{earlier}")
    weigh(tab, "800")
    expect warning(tab) == ["Sorting would lose 200 kg (20%), where a loss of 5% to 15% is normal."]
    tab.click("Go back")
    tab.visit("/lots/{later}")
    weigh(tab, "800")
    expect not is_asking(tab) and last_weight(quarter, later, :sorting_out) == 800
  })
}

test "a correction of a lot's first weight gets no warning, whatever loss it would give" {
  play(() => {
    quarter = Quarter()
    number = quarter.weighed_lot([1000, 900])
    tab = quarter.sorter.open_tab("/lots/{number}")
    tab.click("Correct your weight: Before sorting")
    correct(tab, "100")
    expect not is_asking(tab) and last_weight(quarter, number, :sorting_in) == 100
  })
}
