// What several scenes type on a screen, or read from one.
import test_tabs { BrowserTab, css }

pub const weight_field = "Weight on your scale (kg)"

pub fn weigh(tab: BrowserTab, typed: Str) {
  tab.type(weight_field, typed)
  tab.click("Record the weight")
}

// For a correction whose dialog is open.
pub fn correct(tab: BrowserTab, typed: Str) {
  tab.type(weight_field, typed)
  tab.click("Save")
}

pub fn is_asking(tab: BrowserTab) -> Bool { tab.count(css("dialog[open]")) > 0 }

// With no `weight`, the form keeps the one that it started at.
pub fn fill_in_sale(tab: BrowserTab, price: Str, weight: Str? = none) {
  tab.type("Buyer", "Nile Pipes")
  tab.type("Price for that weight (EGP)", price)
  if weight is some(typed) { tab.type("Weight sold (kg)", typed) }
}

// Where each match is drawn along the chart's tracks, in thousandths of their length.
pub fn spans(tab: BrowserTab, selector: Str, along: Str = ".track") -> List<(Int, Int)> {
  track = copy tab.bounding_boxes(css(along))[0]
  tab.bounding_boxes(css(selector)).map(box => {
    start = box.x - track.x
    (thousandths(start / track.width), thousandths((start + box.width) / track.width))
  })
}

fn thousandths(part: F64) -> Int {
  (part * 1000.0).round().to_int() else panic("a track has a width")
}
