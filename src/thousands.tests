// Figures that are typed with the Arabic thousands mark, as the book itself writes them.
import test_tabs { BrowserTab, css, open_blank_tab }
import server/scenarios { wait }
import ../share/amounts { Pounds, Price, Weight }
import ../share/checkpoints { Reading }
import ./lots
import ./main { play }
import ./quarter { Quarter, recording }
import ./samples { normal_weights }
import ./screens { is_asking }

with scenarios, test_tabs

// Signs in on a browser that's set to this language, such as "ar-EG".
fn browser_in(language: Str, name: Str, address: Str) -> BrowserTab {
  tab = open_blank_tab(browser: "{name}-{language}")
  tab.set_language(language)
  tab.visit(address)
  tab.type(css("[name=email]"), "{name}@example.com")
  enter(tab, "[name=password]", "a-password")
  tab
}

fn enter(tab: BrowserTab, selector: Str, typed: Str) {
  tab.type(css(selector), typed)
  tab.press("enter")
}

fn sell_for(tab: BrowserTab, price: Str) {
  tab.type(css("[name=buyer]"), "Nile Pipes")
  enter(tab, "[name=price]", price)
}

test "an Egyptian browser takes a price as it shows one" {
  (typed, price, shown) =
    each(("١٢٬٥٠٠", Price(12_500), "١٢٬٥٠٠٫٠٠ جنيه"), ("١٢٬٥٠٠٫٥٠", 12_500.50, "١٢٬٥٠٠٫٥٠ جنيه"))
  play(() => {
    quarter = Quarter()
    tab = browser_in("ar-EG", "adel", "/lots/{quarter.weighed_lot(normal_weights)}")
    sell_for(tab, typed)
    expect quarter.lot(1).sales.map(it => it.price) == [price]
    expect tab.has_text(css(".sales tbody"), shown)
  })
}

test "an Egyptian browser takes a weight with a thousands mark, and asks nothing" {
  play(() => {
    quarter = Quarter()
    tab = browser_in("ar-EG", "mariam", "/lots/{quarter.weighed_lot([1500])}")
    enter(tab, "[name=weight]", "١٬٣٥٠")
    expect not is_asking(tab)
    expect quarter.sorter.send(Server.lots.one(1)).checkpoints[1].readings[0].weight == 1350
  })
}

test "a price with a misplaced thousands mark is refused, as one with a comma is" {
  play(() => {
    quarter = Quarter()
    tab = browser_in("ar-EG", "adel", "/lots/{quarter.weighed_lot(normal_weights)}")
    sell_for(tab, each("12,5", "١٢٬٥"))
    expect tab.texts(css(".field-error")) == ["اكتب رقمًا مثل 1.50، لا تزيد خاناته العشرية على 2."]
    expect quarter.lot(1).sales.is_empty()
  })
}

// In the last, a comma is the decimal mark.
const languages: List<Text> = ["ar-EG", "en-US", "de-DE"]

test "every field for a weight or for money takes the mark" {
  set_time_limit(120s)
  language = each(languages)
  play(() => {
    quarter = Quarter()
    sorters = browser_in(language, "mariam", "/new-lot")
    sorters.type(css("[name=description]"), "Crates")
    sorters.type(css("[name=washers_id]"), "Girgis")
    sorters.type(css("[name=pellet_makers_id]"), "Fawzy")
    enter(sorters, "[name=weight]", "١٠٠٬٠٠٠")
    enter(sorters, "[name=weight]", "٩١٬٠٠٠")
    sorters.click(css(".checkpoint:nth-child(3) .link"))
    enter(sorters, "dialog [name=weight]", "٩٠٬٠٠٠٫٥")
    later: [Weight] = [90_000.5, 83_000, 83_000, 80_000]
    for i, reading in Reading.all[2..] {
      quarter.worker(reading.stage).send(recording(1, reading, later[i]))
    }

    tab = browser_in(language, "samia", "/lots/1")
    tab.click(css(".checkpoint:last-child .link"))
    tab.type(css("dialog textarea"), "Weighed again")
    enter(tab, "dialog [name=weight]", "۷۰٬۰۰۰")
    tab.click(css(".questions button"))
    tab.type(css("dialog textarea"), "A sack is missing")
    enter(tab, "dialog [name=deduction]", "1٬234٫56")
    for _ in 0..2 {
      tab.type(css("[name=weight]"), " ١٬٠٠١ ")
      sell_for(tab, "١٬٠٠٠٬٠٠١")
    }

    tab.click(css(".sales tbody tr:first-child .link:first-of-type"))
    tab.type(css("dialog [name=weight]"), "٢٬٠٠٢")
    enter(tab, "dialog [name=price]", "٩٨٬٧٦٥٬٤٣٢٫١٠")

    lot = quarter.lot(1)
    expect lot.checkpoints.filter_map(it => it.counted) == [100_000, 90_000.5, 83_000, 70_000]
    expect lot.stages[2].to_deduct == 1234.56
    expect lot.sales.map(it => (it.weight, it.price)) == [(1001, 1_000_001), (2002, 98_765_432.10)]
  })
}

test "a mark is only taken between groups of three, wherever one or two are put" {
  set_time_limit(120s)
  language = each(languages)
  (figure, right_place, shown) =
    each(("١٢٣٤٥٫٦", 2, "12345.6"), ("1234", 1, "1234"), ("٠٥٠٠", -1, ""), ("٠٫٥٠٠", -1, ""))
  play(() => {
    quarter = Quarter()
    tab = browser_in(language, "adel", "/lots/{quarter.weighed_lot(normal_weights)}")
    letters = figure.chars.map(it => "{it}")
    for first in 0..=letters.size {
      for second in first - 1..=letters.size {
        is_single = second < first
        var typed = copy letters
        if not is_single { typed.insert(second, "٬") }
        typed.insert(first, "٬")
        tab.type(css("[name=weight]"), "1")
        sell_for(tab, typed.join(""))
        expect tab.count(css(".field-error"))
          == if first == right_place and is_single { 0 } else { 1 }
      }
    }

    expect quarter.lot(1).sales.first()?.price == Pounds.read(shown)
  })
}

test "a figure with a mark is kept through a reload, and doesn't outlast its sale" {
  play(() => {
    quarter = Quarter()
    number = quarter.weighed_lot([10_000, 9000, 9000, 8300, 8300, 8000])
    tab = browser_in("ar-EG", "adel", "/lots/{number}")
    tab.type(css("[name=buyer]"), "Nile Pipes")
    tab.type(css("[name=weight]"), "١٬٠٠٠")
    tab.type(css("[name=price]"), "٩٬٠٠٠")
    if each(false, true) { tab.reload() }
    tab.click("سجّل البيع")
    wait(1s)
    sell_for(tab, "٨٠٠")
    expect quarter.lot(number).sales.map(it => (it.weight, it.price)) == [(1000, 9000), (7000, 800)]
  })
}
