import test_tabs { css }
import server/scenarios { wait }
import ./account { signed_in }
import ./main { play }
import ./quarter { Quarter, busy_quarter }
import ./samples { normal_weights }
import ./screens { spans }

with scenarios, test_tabs

test "the report adds up the finished lots, and leaves out one that's canceled" {
  play(() => {
    quarter = busy_quarter()
    _ = quarter.weighed_lot([400, 340, 340])
    tab = quarter.mediator.open_tab("/losses")
    expect tab.is_visible("4 finished lots together")
    expect tab.texts(css(".step strong")) == [
      "3,600 kg",
      "Lost 362 kg (10.1%)",
      "Lost 508 kg (15.7%)",
      "Lost 102 kg (3.7%)",
      "2,628 kg",
    ]
    expect spans(tab, ".bar") == [(0, 1000), (899, 1000), (758, 899), (730, 758), (0, 730)]

    // A family's own line counts a lot as soon as its stage is done.
    expect tab.texts(css(".strip p"))
      == ["Hanna Lost 422 kg (10.6%)", "Girgis Lost 508 kg (15.7%)", "Fawzy Lost 102 kg (3.7%)"]
    expect tab.name_of(css(".dot.unusual")) == "Lot 3: Lost 400 kg (22.3%)"
    expect tab.texts(css(".stage-washing .axis span")) == ["0%", "25%"]
    expect spans(tab, ".stage-washing .normal", along: ".stage-washing .line") == [(160, 480)]
    (start, end) = spans(tab, ".dot.unusual", along: ".stage-washing .line")[0]
    expect (start + end) / 2 == 892
  })
}

test "a period leaves out the lots that were opened before it" {
  play(() => {
    _ = busy_quarter()
    wait(24h * 31)
    tab = signed_in("samia").open_tab("/losses")
    expect tab.is_visible("4 finished lots together")
    tab.click("30 days")
    expect tab.is_visible("No lot from this period has become pellets yet.")
    expect tab.count(css(".dot")) == 0
  })
}

test "a family's line adds up all its lots, and has a dot for only the latest 30" {
  play(() => {
    quarter = Quarter()
    _ = quarter.weighed_lot([1000, 700, 700])
    for _ in 0..30 { _ = quarter.weighed_lot(normal_weights[..3]) }
    tab = quarter.mediator.open_tab("/losses")
    expect tab.texts(css(".strip p")) == ["Hanna Lost 3,300 kg (10.6%)"]
    expect tab.count(css(".dot")) == 30 and tab.count(css(".dot.unusual")) == 0
  })
}
