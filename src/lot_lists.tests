import test_tabs { css }
import server/scenarios { TestClient, wait }
import ./account { joined, signed_in }
import ./lot_record { Label }
import ./lots { NewLot }
import ./main { play }
import ./quarter { Quarter, busy_quarter, new_family, pay_out, sell }
import ./samples { normal_weights }

with scenarios, test_tabs

fn tasks_of(person: TestClient) -> List<Text> {
  person.open_tab("/").texts(css(".for-me h3, .for-me .next"))
}

test "each person's first screen has just what's waiting for them" {
  play(() => {
    quarter = busy_quarter()
    expect tasks_of(quarter.sorter).is_empty()
    expect tasks_of(quarter.washer)
      == ["Lot 1", "Confirm your share", "Lot 6", "Record your weight"]
    expect tasks_of(quarter.pellet_maker) == ["Lot 4", "Record the sale"]
    expect tasks_of(quarter.mediator) == ["Lot 2", "Release the payout", "Lot 3", "Settle it"]
    expect quarter.sorter.open_tab("/").texts(css(".for-others .amount"))
      == ["400 kg", "1,350 kg", "78 kg", "700 kg"]
    expect new_family("Rizk", :washing, "Nabil").0.open_tab("/").count(css(".lot-card")) == 0
  })
}

test "a partly sold lot waits for each person in turn, and can be filtered for" {
  play(() => {
    quarter = Quarter()
    (number, _) = (quarter.weighed_lot(normal_weights), quarter.weighed_lot([1000, 900, 900]))
    sell(quarter, number, 300, 9000)
    expect tasks_of(quarter.mediator) == ["Lot 1", "Release the payout"]
    expect tasks_of(quarter.pellet_maker)[..2] == ["Lot 1", "Record the sale"]
    pay_out(quarter, number)
    expect tasks_of(quarter.mediator).is_empty()
    expect tasks_of(quarter.sorter) == ["Lot 1", "Confirm your share"]
    expect tasks_of(quarter.pellet_maker)[..2] == ["Lot 1", "Record the sale"]
    tab = quarter.mediator.open_tab("/lots?filter=status:partly_sold")
    expect tab.texts(css(".row-link, td .badge")) == ["Lot 1", "Partly sold"]

    // The table's figures cover the sale that's waiting too.
    sell(quarter, number, 500, 1000)
    expect tasks_of(quarter.pellet_maker) == ["Lot 2", "Record your weight"]
    for (person, figure) in [
      (copy quarter.mediator, "EGP 10,000.00"),
      (copy quarter.washer, "EGP 2,500.00"),
    ] {
      expect person.open_tab("/lots").texts(css("td:nth-child(5)")) == ["–", figure]
    }
  })
}

test "a new book tells its mediator what to set up" {
  play(() => {
    _ = joined("ann")
    waiting = "1 person is waiting to be placed in a family"
    expect signed_in("admin").open_tab("/").texts(css(".alert")) == [
      "Set the normal losses and the shares",
      "Add a family for each of the three trades",
      waiting,
    ]
    expect Quarter().mediator.open_tab("/").texts(css(".alert")) == [waiting]
  })
}

test "the table has each lot's weights and the family's share, to sort, filter and search" {
  play(() => {
    tab = busy_quarter().washer.open_tab("/lots")
    expect tab.texts(css("td:nth-child(3)"))
      == ["700 kg", "1,000 kg", "100 kg", "2,000 kg", "500 kg", "1,000 kg"]
    expect tab.texts(css("td:nth-child(4)"))
      == ["–", "800 kg", "78 kg", "1,350 kg", "400 kg", "800 kg"]
    expect tab.texts(css("td:nth-child(5)"))
      == ["–", "–", "–", "EGP 7,500.00", "EGP 2,250.00", "EGP 5,000.00"]
    tab.visit("/lots?sort=-share")
    expect tab.texts(css(".row-link"))[..3] == ["Lot 3", "Lot 1", "Lot 2"]
    tab.visit("/lots?filter=status:held")
    expect tab.texts(css(".row-link")) == ["Lot 3"]
    tab.visit("/lots?search=fawzy+bottles+4")
    expect tab.texts(css(".row-link")) == ["Lot 4"]
    tab.click("Today")
    expect tab.address() == "/"
  })
}

test "a lot is found by what the screens call it, but not by another family" {
  language = each("en", "ar")
  play(() => {
    quarter = Quarter()
    for _ in 0..12 { _ = quarter.weighed_lot([1000]) }
    (outsider, _) = new_family("Rizk", :washing, "Nabil")
    title = copy quarter.washer.open_tab("/lots/2?lang={language}").texts(css("h1"))[0]
    for search in [copy title, "Lot 2", "lot 2", "LOT 2", "شحنة ٢", "lot 2 bottles"] {
      address: Text = "/lots?lang={language}&search={search.replace(" ", "+")}"
      expect quarter.washer.open_tab(address).texts(css(".row-link")) == [title]
      expect outsider.send(Server.lot_lists.page(Query { search })).total == 0
    }
  })
}

test "a lot is found by its own description, with a thousands mark after the word for lot" {
  play(() => {
    quarter = Quarter()
    descriptions: [Label] = [
      "شحنة ١٬٥٠٠ كجم", "شحنة 1,500 كجم", "Big lot 1,500 kg", "Big lot 900 kg",
    ]
    for description in descriptions {
      _ = quarter.sorter.send(Server.lots.open(NewLot { ..quarter.new_lot(1000), description }))
    }

    (outsider, _) = new_family("Rizk", :washing, "Nabil")
    tab = quarter.washer.open_tab("/lots")
    var searches = List<(Text, List<Text>)>()
    for i, description in descriptions { searches.push((description, ["Lot {i + 1}"])) }
    searches.extend([("lot 1,500", ["Lot 3", "Lot 2"]), ("Lot 2", ["Lot 2"])])
    for (search, titles) in searches {
      tab.type("Search", search)
      wait(2s)
      expect tab.texts(css(".row-link")) == titles
      expect outsider.send(Server.lot_lists.page(Query { search })).total == 0
    }
  })
}

test "the mediator's table has each price and status, and a card shows how far its lot has come" {
  play(() => {
    tab = busy_quarter().mediator.open_tab("/lots?sort=number")
    expect tab.texts(css("td:nth-child(5)"))
      == ["EGP 20,000.00", "EGP 9,000.00", "EGP 30,000.00", "–", "–", "–"]
    expect tab.texts(css("td .badge")) == [
      "Paid out", "Ready to pay out", "Needs the mediator", "Ready to sell", "Canceled",
      "With the sorters",
    ]
    tab.click("Today")
    expect tab.texts(css(`[href="/lots/6"] .reached`)) == ["Hanna"]
  })
}

test "every screen fits a small phone, in both languages" {
  set_time_limit(120s)
  play(() => {
    tab = busy_quarter().mediator.open_tab("/?lang={each("en", "ar")}")
    tab.resize(340, 700)
    for screen in [
      "", "lots", "lots/3", "losses", "money", "terms", "families", "families/people",
    ] {
      tab.visit("/{screen}")
      expect tab.count(css("nav [aria-current=page] svg")) == 1
      expect not tab.overflows_horizontally(css("html"))
    }
  })
}

fn listed(number: Int, description: Str) -> Row {
  Row {
    number,
    opened_at: Moment.epoch(),
    description,
    families: ["Hanna", "Girgis", "Fawzy"],
    weight_in: none,
    pellets: none,
    price: none,
    share: none,
    status: :with_sorters,
  }
}

// How a browser may write a number, by its language.
fn spellings(number: Int) -> List<Text> {
  var arabic = number.with_commas().replace(",", "٬")
  for digit, letter in ["٠", "١", "٢", "٣", "٤", "٥", "٦", "٧", "٨", "٩"] {
    arabic = arabic.replace("{digit}", letter)
  }

  ["{number}", number.with_commas(), arabic]
}

fn numbers_found(rows: List<Row>, typed: Str) -> List<Int> {
  search(rows, Query { search: typed }).rows.map(row => row.number)
}

test "a lot's title finds it with or without a thousands mark" {
  rows: List<Row> = [listed(1, "Crates"), listed(234, "Crates"), listed(1234, "Crates")]
  expect numbers_found(rows, each("Lot 1,234", "Lot 1234", "شحنة ١٬٢٣٤")) == [1234]
}

test "any lot's title finds just what its number does, among any other words" (number: u32) {
  wanted = Int(number)
  rows: List<Row> = [
    listed(wanted, "Clear bottles"),
    listed(wanted * 10 + 1, "Clear bottles"),
    listed(wanted * 10 + 2, "{wanted} crates"),
    listed(wanted * 10 + 3, "A mixed lot"),
  ]
  expect numbers_found(rows, "lot") == [wanted * 10 + 3]
  for (before, after) in [("", ""), ("hanna ", ""), (" ", " bottles"), ("", " mixed")] {
    expected = numbers_found(rows, "{before}{wanted}{after}")
    for word in ["Lot", "lOT", "شحنة", "شحنه", "الشحنة", "الشحنه"] {
      for spelled in spellings(wanted) {
        expect numbers_found(rows, "{before}{word} {spelled}{after}") == expected
      }
    }
  }
}

// What descriptions are made of, with much that a title is made of too.
type Piece = lot_word(u8) | number(u32, spelling: u8) | sign(u8) | other(Text)

fn written(piece: Piece) -> Text {
  signs = [" ", "  ", ",", "٬", ".", "٫", "-", "\"", "#", "0", "\u{a0}", "\u{200f}", "\u{64e}"]
  match piece {
    :lot_word(pick) => "{["Lot", "LOT", "شحنة", "شَحنه", "الشحنة"][pick % 5]} "
    :number(number, spelling) => spellings(Int(number) * 37)[spelling % 3]
    :sign(pick) => signs[Int(pick) % signs.size]
    :other(text) => text
  }
}

test "any lot is found by its whole description" (pieces: List<Piece>, separator: Bool) {
  text = pieces.map(it => written(it)).join(if separator { " " } else { "" })
  letters = text.chars.map(it => "{it}")

  // A long text is cut into as many descriptions as it takes.
  for part in letters.chunks(60) {
    description = Label.of(part.join("")) else continue
    expect numbers_found([listed(7, description)], description) == [7]
  }
}
