// Figures that are typed with the Arabic thousands mark, as the book itself writes them.
import test_tabs { BrowserTab, css, open_blank_tab }
import server/scenarios
import ../share/amounts { Price }
import ./lots
import ./main { play }
import ./payouts { normal_weights }
import ./quarter { Quarter }
import ./weight_warning { is_asking }

with scenarios, test_tabs

// Signs in on a browser that's set to this language, such as "ar-EG".
fn browser_in(language: Str, name: Str, address: Str) -> BrowserTab {
  tab = open_blank_tab(browser: "{name}-{language}")
  tab.set_language(language)
  tab.visit(address)
  tab.type(css("[name=email]"), "{name}@example.com")
  enter(tab, "[name=password]", "a-password")
  tab
}

fn enter(tab: BrowserTab, selector: Str, typed: Str) {
  tab.type(css(selector), typed)
  tab.press("enter")
}

fn sell_for(tab: BrowserTab, price: Str) {
  tab.type(css("[name=buyer]"), "Nile Pipes")
  enter(tab, "[name=price]", price)
}

test "an Egyptian browser takes a price as it shows one" {
  (typed, price, shown) =
    each(("١٢٬٥٠٠", Price(12_500), "١٢٬٥٠٠٫٠٠ جنيه"), ("١٢٬٥٠٠٫٥٠", 12_500.50, "١٢٬٥٠٠٫٥٠ جنيه"))
  play(() => {
    quarter = Quarter()
    tab = browser_in("ar-EG", "adel", "/lots/{quarter.weighed_lot(normal_weights)}")
    sell_for(tab, typed)
    expect quarter.lot(1).sales.map(it => it.price) == [price]
    expect tab.has_text(css(".sales tbody"), shown)
  })
}

test "an Egyptian browser takes a weight with a thousands mark, and asks nothing" {
  play(() => {
    quarter = Quarter()
    tab = browser_in("ar-EG", "mariam", "/lots/{quarter.weighed_lot([1500])}")
    enter(tab, "[name=weight]", "١٬٣٥٠")
    expect not is_asking(tab)
    expect quarter.sorter.send(Server.lots.one(1)).checkpoints[1].readings[0].weight == 1350
  })
}

test "a price with a misplaced thousands mark is refused, as one with a comma is" {
  play(() => {
    quarter = Quarter()
    tab = browser_in("ar-EG", "adel", "/lots/{quarter.weighed_lot(normal_weights)}")
    sell_for(tab, "12,5")
    refusal = tab.texts(css(".field-error"))
    sell_for(tab, "١٢٬٥")
    expect refusal.size == 1 and tab.texts(css(".field-error")) == refusal
    expect quarter.lot(1).sales.is_empty()
  })
}
