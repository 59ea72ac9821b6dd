import test_tabs { css }
import server/scenarios
import ./main { play }
import ./quarter { busy_quarter, new_family }

with scenarios, test_tabs

test "a family sees its own totals, and the pellet makers what they still have to hand over" {
  play(() => {
    quarter = busy_quarter()
    washer = quarter.washer.open_tab("/money")
    expect washer.texts(css(".stats dd")) == ["EGP 9,750.00", "EGP 5,000.00", "EGP 0.00"]
    expect washer.texts(css(".debts tbody tr")) == ["Lot 1 Payout 1 Fawzy Girgis EGP 5,000.00"]
    expect quarter.pellet_maker.open_tab("/money").texts(css(".debts tbody tr"))
      == ["Lot 1 Payout 1 Fawzy Girgis EGP 5,000.00"]

    outsider = new_family("Rizk", :washing, "Nabil").0.open_tab("/money")
    expect outsider.texts(css(".stats dd")) == ["EGP 0.00", "EGP 0.00", "EGP 0.00"]
    expect outsider.is_visible("Nothing is owed.")
  })
}

test "a mediator sees every family's totals, which add up to the sales" {
  play(() => {
    tab = busy_quarter().mediator.open_tab("/money")
    expect tab.texts(css(".stats dd")) == ["EGP 39,000.00", "EGP 5,000.00", "EGP 15,000.00"]
    expect tab.texts(css(".balances tbody tr")) == [
      "Hanna EGP 15,600.00 EGP 0.00 EGP 8,000.00",
      "Girgis EGP 9,750.00 EGP 5,000.00 EGP 0.00",
      "Fawzy EGP 13,650.00 EGP 0.00 EGP 7,000.00",
    ]
  })
}
