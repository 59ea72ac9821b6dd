import test_tabs { css }
import server/scenarios
import ./main { play }
import ./quarter { Quarter }
import ./screens { spans }

with scenarios, test_tabs

test "the chart draws each loss to scale, against its normal range" {
  play(() => {
    quarter = Quarter()
    tab = quarter.sorter.open_tab(
      "/lots/{quarter.weighed_lot([2000, 1804, 1796, 1400, 1400, 1358])}"
    )
    expect tab.texts(css(".step strong"))
      == ["2,000 kg", "Lost 200 kg (10%)", "Lost 400 kg (22.3%)", "Lost 42 kg (3%)", "1,358 kg"]
    expect tab.texts(css(".step .danger")) == ["Lost 400 kg (22.3%)"]
    expect spans(tab, ".bar") == [(0, 1000), (900, 1000), (700, 900), (679, 700), (0, 679)]
    expect spans(tab, ".band") == [(850, 950), (792, 864), (658, 693)]
  })
}

test "the chart makes room for a gain, and doesn't guess at a disputed weight" {
  play(() => {
    quarter = Quarter()
    tab = quarter.sorter.open_tab("/lots/{quarter.weighed_lot([800, 1000, 1000])}")
    expect spans(tab, ".bar") == [(0, 800), (800, 1000), (0, 1000)]
    tab.visit("/lots/{quarter.weighed_lot([1000, 950, 850, 800, 800])}")
    expect tab.texts(css(".step strong"))
      == ["1,000 kg", "The weights disagree", "The weights disagree", "800 kg"]
  })
}
