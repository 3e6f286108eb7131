import system { FakeDisk }
import ./outputs { down, end, render, screen_of, single_spaced }
import ./prices
import ./sale { Bidder, Lot }
import ./samples { lot, sale_of }

with Fs, Disk, FileInfo, FileControl = FakeDisk.new()

test "a client who raised is listed once, in her first place, with her latest maximum" {
  screen = screen_of(sale_of([lot([(1, 600), (2, 700), (1, 800), (1, 900)])]), "")
  expect screen.contains("2 written bids.") and screen.count("Ann Ash") == 1
  rows = screen.lines()[4..6].map(line => single_spaced(line))
  expect rows[0].contains("Ann Ash raised £900 - can bid")
  expect rows[1].contains("Bo Birch £700 - can bid")
}

test "four written bids are listed, and the rest scroll" {
  names: List<Text> = ["Ann", "Bob", "Cy", "Dee", "Eve", "Fay"]
  var records = sale_of([lot(List.filled_by(names.size, at => (at + 1, 900)))])
  for at, name in names { records.bidders[at + 1] = Bidder { name } }
  (first, scrolled) = (screen_of(records, ""), screen_of(records, "\t{end}"))
  expect first.contains("6 written bids.")
  expect names.filter(name => first.contains(name)) == ["Ann", "Bob", "Cy", "Dee"]
  expect names.filter(name => scrolled.contains(name)) == ["Cy", "Dee", "Eve", "Fay"]
}

test "the mark on a raised bid shows in 80 columns, whatever the name and the amounts" {
  amount = 10.pow(each(3..=18))
  var records = sale_of([lot([(1, 600), (1, amount)])], [(1, amount)])
  records.bidders[1].name = "The Trustees of the Ash Family Settlement of 1926"
  screen = screen_of(records, "")
  expect screen.contains("raised") and screen.count(records.money(amount)) == 2
}

// What the lot's panel shows from each of these names, up to the next.
fn entries_for(names: [Text], screen: Str) -> List<Text> {
  var rest: Text = screen.cut_text("╭ Bidding").0, entries = List<Text>()
  for name in reverse names {
    (above, entry) = rest.cut_text(name)
    entries.insert(0, entry else "")
    rest = above
  }

  entries
}

test "in 80 columns, a raised bid in rupiah leaves room for every name and amount" {
  written = lot([(1, 1_000_000_000), (2, 1_200_000_000), (1, 1_500_000_000)])
  var records = sale_of([Lot { ..written, opening: 500_000_000 }], [(1, 2_000_000_000)])
  (records.currency, records.increments.first_step) = ("IDR", 100_000_000)
  records.bidders[1].name = "Ann Lee"
  records.bidders[2].name = "Bob Ray"
  entries = entries_for(["Ann Lee", "Bob Ray"], screen_of(records, ""))
  for words in ["raised", "IDR 1,500,000,000", "IDR 2,000,000,000", "can bid"] {
    expect entries[0].contains(words)
  }

  expect entries[1].contains("IDR 1,200,000,000") and entries[1].contains("can bid")
}

// Each has a name's first twelve letters, or all that it has, and then the rest.
const name_sets: List<List<(Text, Text)>> = [
  [("Ann", ""), ("Bob", ""), ("Cy", ""), ("Dee", "")],
  [
    ("Annabel Ashle", "y"),
    ("Bo Birch", ""),
    ("C. J. van der Ced", "arwood"),
    ("Diana Dogwood", ""),
  ],
  [
    ("Ann", ""),
    ("東京国立近代美術館友の会", "事務局"),
    ("Cy", ""),
    ("The Trustees o", "f the Dogwood Settlement"),
  ],
]

test "in 80 columns, each written bid shows its whole amounts, mark, status and twelve letters" {
  (currency, names) = (each("£", "IDR"), each(name_sets))
  unit = 10.pow(each(2..=9))
  (has_raise, has_budgets) = (each(false, true), each(false, true))
  var bids: List<(bidding.Paddle, prices.Amount)> = [
    (1, 9 * unit),
    (2, 8 * unit),
    (3, 3 * unit),
    (4, 7 * unit),
  ]
  if has_raise { bids.insert(1, (2, 6 * unit)) }

  // The lot before has the widest amounts that there can be, which mustn't cramp this one.
  var records = sale_of([
    Lot { ..lot([(3, 10.pow(18))]), opening: 1 },
    Lot { ..lot(bids, reserve: 5 * unit), opening: 5 * unit },
  ])
  (records.currency, records.increments.first_step) = (currency, unit)
  for at, (start, rest) in names { records.bidders[at + 1].name = "{start}{rest}" }
  if has_budgets {
    records.bidders[1].budget = 10 * unit - 1
    records.bidders[4].budget = 4 * unit
  }

  var state = App.new(records), session = ui.Session.new((80, 24))
  _ = render(edit session, edit state)
  session.send_keys("{down} ")
  entries = entries_for(names.map(name => name.0), render(edit session, edit state))
  statuses = ["leading", "can bid", "out: max", if has_budgets { "out: budget" } else { "can bid" }]
  for at, times in [9, 8, 3, 7] {
    expect entries[at].contains(records.money(times * unit)) and entries[at].contains(statuses[at])
    expect entries[at].contains("raised") == (has_raise and at == 1)
    if records.bidders[at + 1].budget is some(budget) {
      expect entries[at].contains(records.money(budget))
    }
  }
}

test "a wider screen goes back to a line for each written bid only when that fits" {
  var records = sale_of([lot([(1, 600), (1, 1_500_000_000)])], [(1, 2_000_000_000)])
  records.currency = "IDR"
  records.bidders[1].name = "Annabel Ashley-Cooper"
  columns = each(80..=120)
  entry = entries_for(["Annabel Ashle"], screen_of(records, "", (columns, 24)))[0]
  for words in ["raised", "IDR 1,500,000,000", "IDR 2,000,000,000", "can bid"] {
    expect entry.contains(words)
  }

  if columns == 120 { expect entry.lines()[0].contains("can bid") }
}
