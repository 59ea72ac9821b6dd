// The question before a weight is saved, as a warning and plain. Each lot is opened at 1,000 kg.
import calls { Edit }
import test_tabs { BrowserTab, css }
import server/scenarios { wait }
import ../share/agreement
import ../share/amounts { Kilos, Weight }
import ../share/checkpoints { Reading }
import ./history
import ./main { play }
import ./people { invited }
import ./quarter { Quarter, line_count, recording, ruling_of }
import ./samples { Turn, handover_turns, normal_weights }
import ./screens { correct, is_asking, weigh, weight_field }
import ./terms
import ./lots

with scenarios, test_tabs

const finality = "You won't be able to change it afterward."

// What the open warning says below its title.
fn warning(tab: BrowserTab) -> List<Text> { tab.texts(css(".weight-question:has(.alert) p")) }

fn last_weight(quarter: Quarter, number: Int, reading: Reading) -> Weight? {
  line = try quarter.worker(reading.stage).send(Server.history.lines(number)).last()
  if line.told is :whole(:weighed(read, weight)) and read == reading { weight } else { none }
}

test "the sorters are warned of a slip, and go back to what they typed" {
  play(() => {
    quarter = Quarter()
    number = quarter.weighed_lot([1000])
    tab = quarter.sorter.open_tab("/lots/{number}")
    weigh(tab, "90")
    expect tab.is_visible("Record 90 kg?") and tab.is_focused("Go back")
    expect warning(tab) == ["Sorting would lose 910 kg (91%), where a loss of 5% to 15% is normal."]
    tab.click("Go back")
    expect not is_asking(tab)
      and tab.value(weight_field) == "90"
      and line_count(quarter, number) == 1

    weigh(tab, "900")
    expect not is_asking(tab) and last_weight(quarter, number, :sorting_out) == 900
  })
}

test "a loss on a limit gets no warning, but one just past it does, and so does a gain" {
  play(() => {
    quarter = Quarter()
    tab = quarter.sorter.open_tab("/")
    on_limits: [Weight] = [850, 950]
    for weight in on_limits {
      number = quarter.weighed_lot([1000])
      tab.visit("/lots/{number}")
      weigh(tab, "{weight}")
      expect not is_asking(tab) and last_weight(quarter, number, :sorting_out) == weight
    }

    for (typed, change) in [
      ("849.9", "lose 150.1 kg (15.1%)"),
      ("950.1", "lose 49.9 kg (4.9%)"),
      ("1100", "gain 100 kg (10%)"),
      ("1000", "lose 0 kg (0%)"),
      ("0.1", "lose 999.9 kg (100%)"),
      ("100000", "gain 99,000 kg (9,900%)"),
    ] {
      tab.visit("/lots/{quarter.weighed_lot([1000])}")
      weigh(tab, typed)
      expect warning(tab) == ["Sorting would {change}, where a loss of 5% to 15% is normal."]
      tab.click("Go back")
    }
  })
}

test "the receiver is warned too, may record it anyway, and is warned of a correction" {
  play(() => {
    quarter = Quarter()
    number = quarter.weighed_lot([1000])
    tab = quarter.washer.open_tab("/lots/{number}")
    weigh(tab, "700")
    expect warning(tab) == ["Sorting would lose 300 kg (30%), where a loss of 5% to 15% is normal."]
    tab.click("Record it anyway")
    expect line_count(quarter, number) == 2 and last_weight(quarter, number, :washing_in) == 700

    tab.click("Correct your weight: Handover to the washers")
    correct(tab, "90")
    expect warning(tab) == ["Sorting would lose 910 kg (91%), where a loss of 5% to 15% is normal."]
    tab.click("Go back")
    expect tab.value(weight_field) == "90"
    expect line_count(quarter, number) == 2 and last_weight(quarter, number, :washing_in) == 700

    correct(tab, "900")
    expect not is_asking(tab) and last_weight(quarter, number, :washing_in) == 900
  })
}

test "one question warns of the pellets' weight and says that it's final" {
  play(() => {
    quarter = Quarter()
    weights = normal_weights[..5]
    (slipped, normal) = (quarter.weighed_lot(weights), quarter.weighed_lot(weights))
    tab = quarter.pellet_maker.open_tab("/lots/{slipped}")
    weigh(tab, "80")
    expect warning(tab)
      == ["Pellet making would lose 750 kg (90.4%), where a loss of 1% to 6% is normal.", finality]
    tab.click("Record it anyway")
    expect not is_asking(tab) and last_weight(quarter, slipped, :pelleting_out) == 80
    expect tab.is_visible("Needs the mediator")

    tab.visit("/lots/{normal}")
    weigh(tab, "800")
    expect warning(tab).is_empty() and tab.is_visible("Record 800 kg?") and tab.is_visible(finality)
    tab.click("Yes, record it")
    expect not is_asking(tab) and quarter.lot(normal).status is :for_sale
  })
}

test "there's no warning while the stage's first weight is in dispute, and then a ruling counts" {
  play(() => {
    quarter = Quarter()
    (disputed, ruled) =
      (quarter.weighed_lot([1000, 900, 800]), quarter.weighed_lot([1000, 900, 800]))
    quarter.mediator.send(ruling_of(quarter, ruled, :to_washers, 880))
    tab = quarter.washer.open_tab("/lots/{disputed}")
    weigh(tab, "700")
    expect not is_asking(tab) and last_weight(quarter, disputed, :washing_out) == 700

    tab.visit("/lots/{ruled}")
    weigh(tab, "700")
    expect warning(tab)
      == ["Washing would lose 180 kg (20.5%), where a loss of 4% to 12% is normal."]
  })
}

test "a warning goes by the terms that the lot was opened under" {
  play(() => {
    quarter = Quarter()
    earlier = quarter.weighed_lot([1000])
    var wider = agreement.suggested
    wider.stages.sorting.most_loss = 30
    _ = quarter.mediator.send(Server.terms.set(Edit.of(agreement.suggested, wider)))
    later = quarter.weighed_lot([1000])

    tab = quarter.sorter.open_tab("/lots/{earlier}")
    weigh(tab, "800")
    expect warning(tab) == ["Sorting would lose 200 kg (20%), where a loss of 5% to 15% is normal."]
    tab.click("Go back")
    tab.visit("/lots/{later}")
    weigh(tab, "800")
    expect not is_asking(tab) and last_weight(quarter, later, :sorting_out) == 800
  })
}

test "a correction of a lot's first weight gets no warning, whatever loss it would give" {
  play(() => {
    quarter = Quarter()
    number = quarter.weighed_lot([1000, 900])
    tab = quarter.sorter.open_tab("/lots/{number}")
    tab.click("Correct your weight: Before sorting")
    correct(tab, "100")
    expect not is_asking(tab) and last_weight(quarter, number, :sorting_in) == 100
  })
}

test "a weight is saved as typed, and was warned of just when it then holds the lot" {
  set_time_limit(120s)

  // The pellets have no turn, since only one family weighs them.
  turn = each(handover_turns.map(it => some(it)) + [none])
  (count, reading) = (turn?.count else 5, turn?.first else :pelleting_out)

  // These are just outside and just inside each limit, from 1,000, 897.3 and 831.7 kg.
  edges: List<Weight> = match count {
    1 => [849.9, 850, 950, 950.1]
    3 => [789.6, 789.7, 861.4, 861.5]
    else => [781.7, 781.8, 823.3, 823.4]
  }

  play(() => {
    quarter = Quarter()
    tab = quarter.worker(reading.stage).open_tab("/")
    earlier: [Weight] = [1000, 899, 895.7, 830, 833.4]
    for i, weight in edges {
      number = quarter.weighed_lot(earlier[..count])
      tab.visit("/lots/{number}")
      weigh(tab, "{weight}")
      said = warning(tab).first()?.replace(" would lose ", ": Lost ")
      expect (said is not none) == (i is 0 | 3)
      if is_asking(tab) {
        tab.click(if said is none { "Yes, record it" } else { "Record it anyway" })
      }

      expect not is_asking(tab) and last_weight(quarter, number, reading) == weight
      expect line_count(quarter, number) == count + 1

      if turn?.second is some(second) {
        quarter.worker(second.stage).send(recording(number, second, weight))
      }

      tab.reload()
      judged = tab.texts(css(".questions li p")).first()
      expect said?.cut_text(": ").1 == judged
    }
  })
}

test "the other family's hidden weight makes no difference to what's asked" {
  set_time_limit(120s)
  Turn { count, first, second } = each(handover_turns)
  play(() => {
    quarter = Quarter()
    tab = quarter.worker(second.stage).open_tab("/")
    (normal, unusual) = if count == 1 { ("900", "849") } else { ("830", "791") }
    hidden_weights: [Weight] = [0.1, 791, 796, 830, 849, 855, 900, 100_000]
    var asked = Set<List<Text>>()
    for hidden in hidden_weights {
      number = quarter.weighed_lot(normal_weights[..count])
      quarter.worker(first.stage).send(recording(number, first, hidden))
      tab.visit("/lots/{number}")
      weigh(tab, normal)
      expect tab.texts(css("dialog[open] p")) == [finality]
      tab.click("Cancel")
      weigh(tab, unusual)
      expect warning(tab).size == 2 and warning(tab).last() == finality
      asked.add(warning(tab))
      tab.click("Go back")
    }

    expect asked.size == 1
  })
}

test "a warning needs no network, and going back leaves nothing for anyone else to see" {
  play(() => {
    quarter = Quarter()
    number = quarter.weighed_lot([1000])
    before = quarter.sorter.send(Server.lots.one(number))
    tab = quarter.sorter.open_tab("/lots/{number}")
    tab.set_network(:offline)
    weigh(tab, "123.4")
    expect warning(tab).size == 1
    tab.press("escape")
    expect not is_asking(tab) and tab.value(weight_field) == "123.4"
    tab.set_network(:ok)
    wait(1m)
    expect quarter.sorter.send(Server.lots.one(number)) == before
    expect line_count(quarter, number) == 1

    // The washers borrow the phone.
    tab.click("Your account")
    tab.click("Sign out")
    tab.type("Email", "youssef@example.com")
    tab.type("Password", "a-password")
    tab.click("Sign in")
    tab.visit("/lots/{number}")
    expect tab.value(weight_field) == "" and not tab.screen().contains("123.4")
  })
}

test "leaving the screen during a warning saves nothing, and the form still works afterward" {
  play(() => {
    quarter = Quarter()
    number = quarter.weighed_lot([1000])
    tab = quarter.sorter.open_tab("/lots")
    tab.click(css(".row-link"))
    weigh(tab, "90")
    tab.back()
    expect not is_asking(tab) and line_count(quarter, number) == 1
    tab.forward()
    weigh(tab, "91")
    tab.click("Record it anyway")
    expect line_count(quarter, number) == 2 and last_weight(quarter, number, :sorting_out) == 91
  })
}

test "an open warning follows the lot, and says so once the weight would be final" {
  play(() => {
    quarter = Quarter()
    number = quarter.weighed_lot([1000])
    tab = quarter.washer.open_tab("/lots/{number}")
    weigh(tab, "700")
    quarter.sorter.send(recording(number, :sorting_in, 875, was: 1000))
    quarter.sorter.send(recording(number, :sorting_out, 702))
    wait(5s)
    expect warning(tab)
      == ["Sorting would lose 175 kg (20%), where a loss of 5% to 15% is normal.", finality]
    tab.click("Record it anyway")
    expect not is_asking(tab) and quarter.lot(number).checkpoints[1].counted == 701
  })
}

test "recording anyway doesn't overwrite a weight that a relative saved during the warning" {
  is_correction = each(false, true)
  play(() => {
    quarter = Quarter()
    (relative, _) = invited("Mina", family_id: quarter.family_ids.sorting)
    number = quarter.weighed_lot(normal_weights[..if is_correction { 2 } else { 1 }])
    was = quarter.sorter.send(Server.lots.one(number)).checkpoints[1].readings[0].weight
    tab = quarter.sorter.open_tab("/lots/{number}")
    if is_correction {
      tab.click("Correct your weight: Handover to the washers")
      correct(tab, "90")
    } else {
      weigh(tab, "90")
    }

    relative.send(recording(number, :sorting_out, 905, was: was))
    wait(5s)
    if is_correction { tab.click("Record it anyway") }
    expect warning(tab).is_empty() and last_weight(quarter, number, :sorting_out) == 905

    // Once they've seen it, they can still put their own figure in its place.
    if not is_correction { tab.click("Correct your weight: Handover to the washers") }
    correct(tab, "90")
    tab.click("Record it anyway")
    expect not is_asking(tab) and last_weight(quarter, number, :sorting_out) == 90
  })
}

test "a weight that's recorded anyway is saved once, with no second question, on a bad network" {
  play(() => {
    quarter = Quarter()
    number = quarter.weighed_lot([1000])
    tab = quarter.sorter.open_tab("/lots/{number}")
    weigh(tab, "90.5")
    tab.set_network(each(:lost_request(1), :lost_reply(1), :repeat(5s)))
    tab.click("Record it anyway")
    wait(1m)
    expect not is_asking(tab) and line_count(quarter, number) == 2
    expect last_weight(quarter, number, :sorting_out) == 90.5
  })
}

test "if the start is corrected so that the loss is normal, only the plain question is left" {
  play(() => {
    quarter = Quarter()
    number = quarter.weighed_lot([100])
    tab = quarter.washer.open_tab("/lots/{number}")
    weigh(tab, "900")
    expect warning(tab)
      == ["Sorting would gain 800 kg (800%), where a loss of 5% to 15% is normal."]
    quarter.sorter.send(recording(number, :sorting_in, 1000, was: 100))
    wait(5s)
    expect warning(tab).is_empty() and line_count(quarter, number) == 2
    tab.click("Yes, record it")
    expect not is_asking(tab) and last_weight(quarter, number, :washing_in) == 900
  })
}

test "the plain question becomes the warning once a ruling makes the loss unusual" {
  play(() => {
    quarter = Quarter()
    number = quarter.weighed_lot([1000, 900, 800, 830])
    tab = quarter.pellet_maker.open_tab("/lots/{number}")
    weigh(tab, "83")
    expect tab.is_visible("Record 83 kg?") and tab.texts(css("dialog[open] p")) == [finality]
    quarter.mediator.send(ruling_of(quarter, number, :to_washers, 900))
    wait(1m)
    expect warning(tab)
      == ["Washing would lose 817 kg (90.8%), where a loss of 4% to 12% is normal.", finality]
    expect tab.is_focused("Go back")
    tab.click("Go back")
    expect not is_asking(tab) and line_count(quarter, number) == 5

    weigh(tab, "830")
    expect tab.is_visible("Record 830 kg?") and tab.texts(css("dialog[open] p")) == [finality]
  })
}

test "a plain question that has become the warning is the only one that's asked" {
  play(() => {
    quarter = Quarter()
    number = quarter.weighed_lot([1000, 900])
    tab = quarter.washer.open_tab("/lots/{number}")
    weigh(tab, "900")
    expect tab.texts(css("dialog[open] p")) == [finality]
    quarter.sorter.send(recording(number, :sorting_in, 2000, was: 1000))
    wait(5s)
    expect warning(tab)
      == ["Sorting would lose 1,100 kg (55%), where a loss of 5% to 15% is normal.", finality]
    tab.click("Record it anyway")
    expect not is_asking(tab) and last_weight(quarter, number, :washing_in) == 900
  })
}

// All that an open question says, and its buttons.
fn question(tab: BrowserTab) -> List<Text> { tab.texts(css("dialog[open] :is(h2, p, button)")) }

test "however the lot changes, an open question is the one that would be asked afresh" {
  set_time_limit(120s)
  (count, reading) = each((2, Reading.washing_in), (4, :pelleting_in), (5, :pelleting_out))

  // Each figure is normal after one of the three starts, and a loss or a gain after the others.
  figures = if count == 5 { ["800", "1600", "400"] } else { ["900", "1800", "450"] }
  typed = figures[each(0..3)]
  play(() => {
    quarter = Quarter()
    weights: [Weight] = [1000, 1000, 900, 830, 700]
    number = quarter.weighed_lot(weights[..count])
    open = quarter.worker(reading.stage).open_tab("/lots/{number}")
    weigh(open, typed)
    starts: [Weight] = if count == 5 { [830, 1660, 415, 830] } else { [1000, 2000, 500, 1000] }
    var asked = Set<List<Text>>()
    for i, start in starts {
      point = quarter.lot(number).checkpoints[Int(reading.checkpoint) - 1]
      if point.checkpoint is :intake {
        quarter.sorter.send(recording(number, :sorting_in, start, was: point.counted))
      } else {
        quarter.mediator.send(ruling_of(quarter, number, point.checkpoint, start))
      }

      wait(5s)
      fresh = quarter.worker(reading.stage).open_tab("/lots/{number}", browser: "phone{i}")
      weigh(fresh, typed)
      expect question(open) == question(fresh)
      asked.add(question(fresh))
      fresh.close()
    }

    open.click(css("dialog[open] button:last-child"))
    expect asked.size == 3 and not is_asking(open)
    expect last_weight(quarter, number, reading) == Kilos.read(typed)
  })
}

test "the warning reads in Arabic, of a weight that's typed in Arabic digits" {
  play(() => {
    quarter = Quarter()
    number = quarter.weighed_lot(normal_weights[..5])
    tab = quarter.pellet_maker.open_tab("/lots/{number}?lang=ar")
    for (typed, said) in [
      ("٨٠", "سينقص الوزن في التخريز بمقدار 750 كجم (90.4٪)، والفاقد المعتاد من 1٪ إلى 6٪."),
      ("٨٧١٫٥", "سيزيد الوزن في التخريز بمقدار 41.5 كجم (5٪)، والفاقد المعتاد من 1٪ إلى 6٪."),
    ] {
      tab.type("الوزن على ميزانك (كجم)", typed)
      tab.click("سجّل الوزن")
      expect warning(tab) == [said, "لن تستطيع تغييره بعد ذلك."]
      tab.click("ارجع")
      expect tab.value("الوزن على ميزانك (كجم)") == typed
    }

    tab.click("سجّل الوزن")
    tab.click("سجّله على أي حال")
    expect last_weight(quarter, number, :pelleting_out) == 871.5
  })
}

test "a correction's longest warning is in the middle of a small phone, and Escape closes just it" {
  set_time_limit(120s)
  play(() => {
    quarter = Quarter()
    number = quarter.weighed_lot([0.1, 0.1])
    tab = quarter.sorter.open_tab("/lots/{number}?lang={each("en", "ar")}")
    tab.resize(340, 640)
    tab.click(css(".checkpoint:nth-child(3) .link"))
    tab.type(css("dialog input"), "99999.9")
    tab.press("enter")
    wait(1s)
    box = tab.bounding_box(css(".weight-question"))
    expect box.x > 0.0 and box.x + box.width < 340.0
    expect box.y > 0.0 and (box.y + box.height / 2.0 - 320.0).abs() < 1.0
    expect not tab.overflows_horizontally(css(".weight-question"))
    tab.press("escape")
    expect warning(tab).is_empty() and tab.value(css("dialog input")) == "99999.9"
    expect line_count(quarter, number) == 2
  })
}
