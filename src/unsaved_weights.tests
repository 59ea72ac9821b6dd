// What someone is told when the form for their weight goes before it's saved.
import calls { Edit, Seen }
import test_tabs { BrowserTab, css }
import server/scenarios { wait }
import ../share/amounts { Weight }
import ../share/checkpoints { Reading }
import ./history
import ./lots
import ./main { play }
import ./people { id_of, invited }
import ./quarter { Quarter, new_family, recording }
import ./samples { normal_weights }
import ./screens { correct, is_asking, weigh }

with scenarios, test_tabs

fn not_saved(typed: Str) -> Text {
  "Your {typed} kg wasn't saved, because the book changed while you were entering it."
}

fn is_told(tab: BrowserTab, typed: Str) -> Bool { tab.has_text(css("body"), not_saved(typed)) }

// The sorters have recorded 900 on lot 1, and are being warned of a correction to 800.
fn warned_of_correction(quarter: Quarter) -> BrowserTab {
  _ = quarter.weighed_lot([1000, 900])
  tab = quarter.sorter.open_tab("/lots/1")
  tab.click("Correct your weight: Handover to the washers")
  correct(tab, "800")
  expect tab.is_visible("Record it anyway")
  tab
}

test "the sorters are told that their correction wasn't saved, once the washers' weight is in" {
  received: Weight = each(800, 900)
  play(() => {
    quarter = Quarter()
    tab = warned_of_correction(quarter)
    quarter.washer.send(recording(1, :washing_in, received))
    wait(5s)
    expect is_told(tab, "800") and not is_asking(tab)
    wait(1m)
    expect is_told(tab, "800") and not tab.screen().contains("ask the mediator")

    handover = quarter.lot(1).checkpoints[1]
    expect handover.readings.filter_map(it => it.weight) == [900, received]
    expect handover.counted == if received == 900 { some(received) } else { none }
    expect tab.is_visible("Needs the mediator") == (received == 800)
  })
}

test "a correction that arrives late is only sent to the mediator if the weights disagree" {
  (received, refusal) = each(
    (Weight(800), "That weight is final. If it's wrong, ask the mediator."),
    (900, "That weight is final. The two families' weights agree, so nobody can change it."),
  )
  play(() => {
    quarter = Quarter()
    tab = warned_of_correction(quarter)
    tab.set_network(:late_request(5s))
    tab.click("Record it anyway")
    quarter.washer.send(recording(1, :washing_in, received))
    wait(1m)
    expect tab.has_text(css("body"), refusal) and is_told(tab, "800")
    expect tab.screen().contains("ask the mediator") == (received == 800)
  })
}

test "a pellet maker is told that their weight wasn't saved, once a relative's is in" {
  play(() => {
    quarter = Quarter()
    (relative, _) = invited("Mina", family_id: quarter.family_ids.pelleting)
    tab = quarter.pellet_maker.open_tab("/lots/{quarter.weighed_lot(normal_weights[..5])}")
    weigh(tab, "700")
    expect tab.is_visible("Record it anyway")
    relative.send(recording(1, :pelleting_out, 810))
    wait(1m)
    expect is_told(tab, "700") and quarter.lot(1).checkpoints[3].counted == 810
  })
}

test "the washers are told that their weight wasn't saved, if the lot is canceled as they're asked" {
  play(() => {
    quarter = Quarter()
    number = quarter.weighed_lot([1000, 900])
    tab = quarter.washer.open_tab("/lots/{number}")
    weigh(tab, "898.5")
    expect tab.is_visible("Yes, record it")
    quarter.mediator.send(Server.lots.cancel(number, "Entered twice"))
    wait(1m)
    expect is_told(tab, "898.5") and not is_asking(tab)
  })
}

// Everything that others can do to a lot, or to someone's place, while they enter a weight.
type Interruption = note | other_family | relative | canceled | reassigned | moved | unplaced

// On lot 1, `reading` is entered by its family's first member, after `count` weights.
data Attempt { count: Int, reading: Reading, typed: Weight }

const attempts: List<Attempt> = [
  Attempt { count: 1, reading: :washing_in, typed: 700 },   // a warning
  Attempt { count: 2, reading: :washing_in, typed: 700 },   // a warning of a final weight
  Attempt { count: 2, reading: :washing_in, typed: 898 },   // the plain question
  Attempt { count: 2, reading: :sorting_out, typed: 700 },  // a warning of a correction
  Attempt { count: 2, reading: :sorting_in, typed: 990 },   // a correction with no question
  Attempt { count: 5, reading: :pelleting_out, typed: 700 },
]

// Some of these are refused on some lots, and then change nothing.
fn interrupt(quarter: Quarter, reading: Reading, interruption: Interruption) {
  family_id = quarter.family_ids.at(reading.stage)
  name = ["Mariam", "Youssef", "Adel"][Int(reading.stage)]
  match interruption {
    :note => quarter.mediator.send(Server.history.add_note(1, "It's wet"))
    :other_family => {
      other = if reading is :washing_in { Reading.sorting_out } else { :washing_in }
      _ = quarter.worker(other.stage).post_call(recording(1, other, 900))
    }
    :relative => {
      (mina, _) = invited("Mina", family_id: family_id)
      readings = mina.send(Server.lots.one(1)).checkpoints.flat_map(it => it.readings)
      mina.send(recording(1, reading, 810, was: readings[Int(reading)].weight))
    }
    :canceled => quarter.mediator.send(Server.lots.cancel(1, "Entered twice"))
    :reassigned => {
      (_, rivals) = new_family("Rizk", reading.stage, "Nabil")
      _ = quarter.mediator.post_call(
        Server.lots.reassign(1, reading.stage, Seen.of(family_id), rivals)
      )
    }
    :moved => quarter.move(
      name,
      reading.stage,
      if reading.stage is :sorting { :pelleting } else { :sorting },
    )
    :unplaced => {
      change = Edit.of(some(copy family_id), none)
      _ = quarter.mediator.send(Server.people.place(id_of(quarter.mediator, name), change))
    }
  }
}

fn say_yes(tab: BrowserTab) {
  for label in ["Record it anyway", "Yes, record it"] {
    if tab.is_visible(label) { tab.click(label) }
  }
}

test "whatever happens meanwhile, a weight is saved as typed, or its author is told that it wasn't" {
  set_time_limit(5m)
  (attempt, interruption) = (each(attempts), each(Interruption.all))
  is_on_its_way = each(false, true)
  play(() => {
    quarter = Quarter()
    Attempt { count, reading, typed } = attempt
    _ = quarter.weighed_lot(normal_weights[..count])
    tab = quarter.worker(reading.stage).open_tab("/lots/1")
    if is_on_its_way { tab.set_network(:late_request(5s)) }
    if Int(reading) < count {
      tab.click(css(".checkpoint:nth-child({2 * Int(reading.checkpoint) + 1}) .link"))
      correct(tab, "{typed}")
    } else {
      weigh(tab, "{typed}")
    }

    if is_on_its_way { say_yes(tab) }
    interrupt(quarter, reading, interruption)
    wait(10s)
    say_yes(tab)
    wait(10s)

    // The mediator sees every line, but not a weight that's waiting for the other family's.
    lines =
      quarter.mediator.send(Server.history.lines(1))[count..].filter(it => it.author.name != "Mina")
    is_saved =
      lines.any(it => it.told == :whole(:weighed(reading, typed)) or it.told == :sealed(reading))

    // A form that's still there keeps the figure, and gives the reason itself.
    is_in_form = tab.count(css(".form-error"), showing: "has changed since") == 1
      and tab.value(css("[name=weight]")) == "{typed}"
    expect [is_saved, is_in_form, is_told(tab, "{typed.units / 10}")].count(it => it) == 1
  })
}

test "the message goes once it's dismissed or they leave, and going back or leaving gets none" {
  ending = each(0..4)
  play(() => {
    quarter = Quarter()
    _ = quarter.weighed_lot([1000])
    tab = quarter.washer.open_tab("/lots")
    tab.click(css(".row-link"))
    weigh(tab, "700")
    if ending == 0 { tab.click("Go back") }
    if ending == 1 { tab.back() }
    interrupt(quarter, :washing_in, :relative)
    wait(1m)
    expect is_told(tab, "700") == (ending >= 2)
    if ending == 2 { tab.click("OK") }
    if ending == 3 { tab.click("Today") }
    expect not is_told(tab, "700")
    if ending is 1 | 3 {
      if ending == 1 { tab.forward() } else { tab.back() }
    }

    expect tab.address() == "/lots/1" and not is_told(tab, "700")
  })
}

test "a figure that's still being typed when its form goes is quoted" {
  play(() => {
    quarter = Quarter()
    tab = warned_of_correction(quarter)
    tab.click("Go back")
    tab.type(css("dialog input"), "880")
    quarter.washer.send(recording(1, :washing_in, 900))
    wait(1m)
    expect tab.has_text(css("body"), "may not have been saved. You had typed: “880”")
  })
}

test "on a small phone, in both languages, the message is clear of the refusal and the links" {
  set_time_limit(120s)
  (language, message) = each(
    ("en", not_saved("800")),
    ("ar", "لم يُحفظ الوزن الذي كتبته (800 كجم)، لأن الدفتر تغيّر أثناء إدخاله."),
  )
  play(() => {
    quarter = Quarter()
    tab = quarter.sorter.open_tab("/lots/{quarter.weighed_lot([1000, 900])}?lang={language}")
    tab.resize(340, 640)
    tab.click(css(".checkpoint:nth-child(3) .link"))
    tab.type(css("dialog input"), "800")
    tab.press("enter")
    tab.set_network(:late_request(5s))
    tab.click(css(".weight-question button:last-child"))
    quarter.washer.send(recording(1, :washing_in, 900))
    wait(1m)
    expect tab.has_text(css(".toast-list"), message)
    box = tab.bounding_box(css(".toast-list"))
    expect box.x >= 0.0 and box.x + box.width <= 340.0 and box.y > 0.0
    expect not box.overlaps(tab.bounding_box(css("#notices")))
    expect not box.overlaps(tab.bounding_box(css(".shell nav")))
  })
}
