// The example in README.md, press by press, in one browser.
import test_tabs { BrowserTab, css, open_tab }
import server/scenarios { checkpoint }
import ./account { mailed_code, sign_in_by_form }
import ./main { play }
import ./screens { fill_in_sale, weigh }

with scenarios, test_tabs

const members = [
  ("Mariam", "Hanna", "Sorting"), ("Youssef", "Girgis", "Washing"),
  ("Adel", "Fawzy", "Pellet making"),
]

// Returns the code in each member's mail.
fn set_up_the_book(tab: BrowserTab) -> List<Text> {
  sign_in_by_form(tab, "admin", "a-password")
  for label in ["Terms", "Set the terms", "Save", "Families"] { tab.click(label) }
  for (_, family, trade) in members {
    tab.click("Add a family")
    tab.type("Family's name", family)
    tab.type("Trade", trade)
    tab.click("Add")
  }

  tab.click("People")
  members.map(((name, family, trade)) => {
    since = checkpoint()
    tab.click("Invite someone")
    tab.type("Their name", name)
    tab.type("Their email", "{name.lower_ascii()}@example.com")
    tab.type("Their family", "{family} ({trade})")
    tab.click("Invite")
    mailed_code(name, since)
  })
}

fn accept_invitation(tab: BrowserTab, name: Str, code: Str) {
  tab.visit("/reset#{code}")
  tab.type("Password", "a-password")
  tab.click("Set password")
  tab.click("Sign in with it")
  sign_in_by_form(tab, name, "a-password")
}

fn weigh_for_good(tab: BrowserTab, typed: Str) {
  weigh(tab, typed)
  tab.click("Yes, record it")
}

test "a newcomer takes one lot from an empty book to its payout, as README.md shows" {
  play(() => {
    tab = open_tab("/")
    codes = set_up_the_book(tab)

    accept_invitation(tab, "mariam", codes[0])
    tab.click("Open a lot")
    tab.type("Weight before sorting (kg)", "1000")
    tab.type("Description", "Clear bottles")
    tab.type("Who will wash it?", "Girgis")
    tab.type("Who will make the pellets?", "Fawzy")
    tab.click("Open the lot")
    weigh(tab, "900")

    accept_invitation(tab, "youssef", codes[1])
    tab.click(css(".lot-card"))
    expect tab.is_visible("Weighed, and hidden for now")
    weigh_for_good(tab, "898")
    expect tab.texts(css(".counted")) == ["1,000 kg", "899 kg"]
    weigh(tab, "830")

    accept_invitation(tab, "adel", codes[2])
    tab.click(css(".lot-card"))
    weigh_for_good(tab, "830")
    weigh_for_good(tab, "800")
    expect tab.texts(css(".loss"))
      == ["Lost 101 kg (10.1%)", "Lost 69 kg (7.7%)", "Lost 30 kg (3.6%)"]
    fill_in_sale(tab, "20000")
    tab.click("Record the sale")

    tab.click("Your account")
    tab.click("Sign out")
    sign_in_by_form(tab, "admin", "a-password")
    tab.click(css(".lot-card"))
    tab.click("Release the payout")
    tab.click("Yes, release it")
    expect tab.is_visible("Paid out")
    expect tab.texts(css(".amount"))
      == ["EGP 8,000.00", "EGP 5,000.00", "EGP 7,000.00", "EGP 20,000.00"]
    tab.click("Money")
    expect tab.texts(css(".debts tbody tr"))
      == ["Lot 1 Payout 1 Fawzy Hanna EGP 8,000.00", "Lot 1 Payout 1 Fawzy Girgis EGP 5,000.00"]
  })
}
