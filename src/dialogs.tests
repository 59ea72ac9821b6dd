// The six buttons on a lot's screen that each open a form in a dialog.
import test_tabs { BrowserTab, css }
import server/scenarios { wait }
import ./main { play }
import ./people { invited }
import ./quarter { Quarter, line_count, pay_out, recording, ruling_of, sell, settling }
import ./samples { lossy_washing_weights, normal_weights }
import ./screens { is_asking }

with scenarios, test_tabs

// Whether a press is stopped by a change that came while the dialog was still closed.
table Button     | opener: Str                                    | sender: Str         | minds_earlier: Bool {
  correct_weight | "Correct your weight: Handover to the washers" | "Save"              | false
  correct_sale   | "Correct sale 1"                               | "Save"              | false
  withdraw_sale  | "Withdraw sale 1"                              | "Withdraw the sale" | false
  write_off      | "Write off the rest"                           | "Yes, write it off" | true
  rule           | "Change: Before sorting"                       | "Save the decision" | true
  settle         | "Change: Washing"                              | "Save the decision" | true
}

// Makes lot 1, and opens it for someone who gets that button.
fn screen_with(quarter: Quarter, button: Button) -> BrowserTab {
  if button is :correct_weight {
    return quarter.sorter.open_tab("/lots/{quarter.weighed_lot(normal_weights[..2])}")
  }

  number = quarter.weighed_lot(lossy_washing_weights)
  quarter.mediator.send(settling(quarter, number, :washing))
  sell(quarter, number, 100, 1000)
  if button is :write_off { pay_out(quarter, number) }
  quarter.mediator.open_tab("/lots/{number}")
}

fn fill_in(tab: BrowserTab, button: Button) {
  if button is :correct_weight | :rule { tab.type(css("dialog [name=weight]"), "910") }
  if button is not :correct_weight | :correct_sale { tab.type("Reason", "I was there") }
}

// Someone else changes what the form decides on. The page hears of it all at once, so the button
// stays where it is.
fn change_elsewhere(quarter: Quarter, tab: BrowserTab, button: Button) {
  tab.set_network(:offline)
  match button {
    :correct_weight => {
      (relative, _) = invited("Mina", family_id: quarter.family_ids.sorting)
      relative.send(recording(1, :sorting_out, 905, was: 900))
    }
    :correct_sale | :withdraw_sale | :write_off => sell(quarter, 1, 100, 1000)
    :rule => quarter.mediator.send(ruling_of(quarter, 1, :intake, 1010))
    :settle => quarter.mediator.send(settling(quarter, 1, :washing, 50))
  }

  if button is :write_off { pay_out(quarter, 1) }
  tab.set_network(:ok)
  wait(1m)
}

test "a dialog is closed by Cancel, by Escape and by its save, even if the reply is lost" {
  (button, is_reply_lost) = (each(Button.all), each(false, true))
  play(() => {
    quarter = Quarter()
    tab = screen_with(quarter, button)
    before = line_count(quarter, 1)
    for is_escape in [false, true] {
      tab.click(button.opener)
      expect is_asking(tab)
      fill_in(tab, button)
      if is_escape { tab.press("escape") } else { tab.click("Cancel") }
      expect not is_asking(tab)
        and tab.is_focused(button.opener)
        and line_count(quarter, 1) == before
    }

    tab.click(button.opener)
    fill_in(tab, button)
    if is_reply_lost { tab.set_network(:lost_reply(1)) }
    tab.click(button.sender)
    wait(1m)
    expect not is_asking(tab) and line_count(quarter, 1) == before + 1
    expect tab.texts(css("#notices")).join("") == ""
  })
}

test "a change under an open dialog stops one press, and for three buttons an earlier one does too" {
  (button, is_opened_first) = (each(Button.all), each(false, true))
  play(() => {
    quarter = Quarter()
    tab = screen_with(quarter, button)
    if is_opened_first { tab.click(button.opener) }
    change_elsewhere(quarter, tab, button)
    if not is_opened_first { tab.click(button.opener) }
    before = line_count(quarter, 1)
    fill_in(tab, button)
    tab.click(button.sender)
    if is_opened_first or button.minds_earlier {
      expect tab.has_text(css("dialog[open]"), "has changed since")
        and line_count(quarter, 1) == before
      tab.click(button.sender)
    }

    expect not is_asking(tab) and line_count(quarter, 1) == before + 1
  })
}
