import test_tabs { BrowserTab, css }
import server/scenarios { becomes_true, wait }
import ./history
import ./lots
import ./main { play }
import ./people { invited }
import ./quarter { Quarter, race, recording }
import ./samples { Turn, handover_turns, normal_weights }
import ./screens { correct, weigh }

with scenarios

fn first_handover(tab: BrowserTab) -> List<Text> {
  tab.texts(css(".checkpoint:nth-child(3) .reading"))
}

test "two families weigh a handover, and neither sees the other's weight first" with test_tabs {
  play(() => {
    quarter = Quarter()
    address = "/lots/{quarter.weighed_lot([1000])}"
    (giver, receiver) = (quarter.sorter.open_tab(address), quarter.washer.open_tab(address))
    weigh(giver, "90")
    giver.click("Record it anyway")
    giver.click("Correct your weight: Handover to the washers")
    correct(giver, "900")
    expect first_handover(giver) == ["900 kg", "Not weighed yet"]
    expect becomes_true(
      5s,
      () => first_handover(receiver) == ["Weighed, and hidden for now", "Not weighed yet"],
    )

    wait(1s)
    weigh(receiver, "894")
    receiver.click("Yes, record it")
    expect becomes_true(5s, () => first_handover(giver) == ["900 kg", "894 kg"])
    expect giver.texts(css(".counted")) == ["1,000 kg", "897 kg"]
    expect giver.texts(css(".loss")) == ["Lost 103 kg (10.3%)"] and giver.is_visible("Normal")
    expect not giver.is_visible("Correct your weight: Handover to the washers")
  })
}

test "nobody can record or change another family's weight" {
  play(() => {
    quarter = Quarter()
    number = quarter.weighed_lot([1000, 900])
    before = quarter.sorter.send(Server.lots.one(number))
    refusal = "Only that family can record its own weight."
    for other in [copy quarter.washer, copy quarter.pellet_maker, copy quarter.mediator] {
      expect other.send(recording(number, :sorting_out, 800, was: 900)) fails e
        and e.message == refusal
    }

    expect quarter.sorter.send(recording(number, :washing_in, 900)) fails e and e.message == refusal
    expect quarter.sorter.send(Server.lots.one(number)) == before
  })
}

test "a right guess at a hidden weight is refused in the same words as a wrong one" {
  play(() => {
    quarter = Quarter()
    weights: [Weight] = [850, 600]
    var refusals = List<List<Text>>()
    for hidden in weights {
      number = quarter.weighed_lot(normal_weights[..3])
      quarter.pellet_maker.send(recording(number, :pelleting_in, hidden))
      var messages = List<Text>()
      for guess in weights {
        for reading in Reading.all {
          quarter.washer.send(recording(number, reading, guess, was: guess)) catch e {
            messages.push(e.message)
          }
        }
      }

      refusals.push(messages)
      shown = copy quarter.washer.send(Server.lots.one(number)).checkpoints[2].readings[1]
      expect shown.is_sealed and shown.weight is none
    }

    expect refusals[0].size == 12 and refusals[0] == refusals[1]
  })
}

test "a family can't explain away an unusual loss by changing its own weight" {
  play(() => {
    quarter = Quarter()
    weights: [Weight] = [1000, 700, 700, 500, 500, 300]
    number = quarter.weighed_lot(weights)
    for i, reading in Reading.all {
      change = recording(number, reading, 650, was: weights[i])
      expect quarter.worker(reading.stage).send(change) fails e and e.message.contains("is final")
    }
  })
}

test "the receiver may weigh first, but nobody may skip a handover" {
  play(() => {
    quarter = Quarter()
    number = quarter.weighed_lot([1000])
    quarter.washer.send(recording(number, :washing_in, 900))
    expect quarter.washer.send(recording(number, :washing_out, 830)) fails e
      and e.message == "Both families have to weigh the earlier handover first."
  })
}

const ask_a_relative =
  "You recorded the other family's weight at this handover, so a relative has to record this one."

test "whoever recorded or corrected the sorters' weight can't record the washers' too" {
  play(() => {
    quarter = Quarter()
    (corrector, _) = invited("Mina", family_id: quarter.family_ids.sorting)
    number = quarter.weighed_lot([1000, 900])
    corrector.send(recording(number, :sorting_out, 901, was: 900))
    for (name, moved) in [("Mariam", copy quarter.sorter), ("Mina", corrector)] {
      quarter.move(name, :sorting, :washing)
      expect moved.send(recording(number, :washing_in, 900)) fails e and e.message == ask_a_relative
    }

    quarter.washer.send(recording(number, :washing_in, 900))
    expect quarter.lot(number).checkpoints[1].counted == 900.5
    quarter.sorter.send(recording(number, :washing_out, 830))
  })
}

test "someone who changes sides is told to ask a relative, at that one handover" with test_tabs {
  Turn { count, first, second } = each(handover_turns)
  play(() => {
    quarter = Quarter()
    (mina, _) = invited("Mina", family_id: quarter.family_ids.at(first.stage))
    (number, other_lot) =
      (quarter.weighed_lot(normal_weights[..count]), quarter.weighed_lot(normal_weights[..count]))
    mina.send(recording(number, first, 850))
    quarter.worker(first.stage).send(recording(other_lot, first, 850))
    quarter.move("Mina", first.stage, second.stage)
    expect mina.send(recording(number, second, 850)) fails e and e.message == ask_a_relative

    tab = mina.open_tab("/lots/{number}")
    expect tab.texts(css(".task p")) == [ask_a_relative] and not tab.is_visible("Record the weight")
    tab.click("Today")
    expect tab.texts(css(".for-me h3")) == ["Lot {other_lot}"]
    mina.send(recording(other_lot, second, 850))

    // Back in her first family, she may still correct its weight.
    quarter.move("Mina", second.stage, first.stage)
    expect mina.send(Server.lots.one(number)).left_to_relative is none
    mina.send(recording(number, first, 851, was: 850))
    quarter.move("Mina", first.stage, second.stage)
    quarter.worker(second.stage).send(recording(number, second, 851))
    expect mina.send(Server.lots.one(number)).left_to_relative is none
  })
}

test "when both families and a relative weigh at once, each family's weight is saved once" {
  delays = [each(0..3), each(0..3), each(0..3)]  // Every order of arrival, and every tie.
  play(() => {
    quarter = Quarter()
    (relative, _) = invited("Mina", family_id: quarter.family_ids.washing)
    number = quarter.weighed_lot([1000])
    attempts = [
      (copy quarter.sorter, recording(number, :sorting_out, 900)),
      (copy quarter.washer, recording(number, :washing_in, 898)),
      (relative, recording(number, :washing_in, 896)),
    ]
    simulate(only: [], () => {
      saved = race(attempts, delays)
      expect saved[0] and saved[1] != saved[2]
      halfway: Weight = if saved[1] { 899 } else { 898 }
      expect quarter.lot(number).checkpoints[1].counted == halfway
    })
  })
}

test "a correction that races the other family's weight is saved before it, or not at all" {
  delays = [each(0, 1, 50), each(0, 1, 50)]
  play(() => {
    quarter = Quarter()
    number = quarter.weighed_lot([1000, 900])
    attempts = [
      (copy quarter.sorter, recording(number, :sorting_out, 896, was: 900)),
      (copy quarter.washer, recording(number, :washing_in, 898)),
    ]
    saved = simulate(only: [], () => race(attempts, delays))
    halfway: Weight = if saved[0] { 897 } else { 899 }
    expect saved[1] and quarter.lot(number).checkpoints[1].counted == halfway
    expect quarter.sorter.send(Server.history.lines(number)).last()?.told
      == :whole(:weighed(:washing_in, 898))
  })
}

test "a family reads the book in Arabic, and types in Arabic digits" with test_tabs {
  play(() => {
    quarter = Quarter()
    number = quarter.weighed_lot([1000])
    tab = quarter.sorter.open_tab("/lots/{number}")
    tab.click("العربية")
    expect tab.attribute(css("html"), "dir") == "rtl"
    tab.type("الوزن على ميزانك (كجم)", "٠")
    tab.click("سجّل الوزن")
    expect tab.is_visible("اكتب وزنًا من 0.1 إلى 100 ألف كجم.")
    tab.type("الوزن على ميزانك (كجم)", "٩٠٢٫٥")
    tab.click("سجّل الوزن")
    expect quarter.sorter.send(Server.lots.one(number)).checkpoints[1].readings[0].weight == 902.5

    _ = quarter.weighed_lot([500])
    tab.click("الشحنات")
    tab.type("بحث", "١")
    wait(2s)
    expect tab.count(css(".row-link")) == 1
  })
}
