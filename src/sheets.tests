table headings(sheet: Sheet) -> Str {
  :sale       => "house,title,currency"
  :increments => "from,step"
  :bidders    => "paddle,name,budget"
  :lots       => "lot,title,opening,reserve"
  :written    => "lot,paddle,maximum,received"
  :live       => "lot,paddle,amount,via"
  :log        => "lot,paddle,amount,via"
  :results    => "lot,paddle,price"
}

table usual_rows(sheet: Sheet) -> Str {
  :sale       => "Gavel & Co,Spring Pictures,£"
  :increments => "0,50\n1000,100"
  :bidders    => "1,Ann Ash,2000\n2,Bo Birch,\n3,Cy Cedar,"
  :lots       => "7A,Harbour,500,800\n2,Marsh,100,"
  :written    => "7A,1,900,2026-12-01 09:15"
  :live       => "7A,2,850,telephone\n7A,3,600,room"
  :log        => "7A,2,500,telephone\n7A,1,800,Written"
  :results    => "2,,\n7A,1,900"
}

// The sale has the file that's changed, and whichever others it needs.
fn has_sheet(changed: Sheet, sheet: Sheet) -> Bool {
  match sheet {
    :live => changed is not :log
    :log => changed is :log
    :results => changed is :log | :results
    else => true
  }
}

fn with_file(changed: Sheet, text: Str) -> Sale {
  read_sale(
    sheet => has_sheet(changed, sheet),
    sheet => if sheet == changed { "{text}" } else { "{headings(sheet)}\n{usual_rows(sheet)}" },
  )
}

fn with_rows(sheet: Sheet, rows: Str) -> Sale { with_file(sheet, "{headings(sheet)}\n{rows}") }

fn complaint(sheet: Sheet, rows: Str) -> Text {
  _ = with_rows(sheet, rows) catch e {
    return if e.line is some(line) { "{line}: {e.message}" } else { e.describe() }
  }

  "accepted"
}

test "a sale is read with its lots and live bids in the order listed" {
  loaded = with_rows(:sale, usual_rows(:sale))
  expect (loaded.house, loaded.title, loaded.currency) == ("Gavel & Co", "Spring Pictures", "£")
  expect loaded.increments == Increments { first_step: 50, bands: [Band { from: 1000, step: 100 }] }
  expect loaded.budget_of(1) == 2000 and loaded.budget_of(2) is none
  expect loaded.lots.map(lot => (lot.opening, lot.reserve)) == [(500, 800), (100, none)]
  expect loaded.lots[0].written.bids.map(bid => (bid.paddle, bid.maximum)) == [(1, 900)]
  expect loaded.lots[0].calls == [
    Bid { paddle: 2, amount: 850, channel: :telephone },
    Bid { paddle: 3, amount: 600, channel: :room },
  ]
}

test "written bids go by the time they arrived, and then by their rows" {
  loaded = with_rows(
    :written,
    "2,3,900,2026-12-02 08:00\n2,1,900,2026-12-02 08:00\n2,2,900,2026-12-01 23:59:30",
  )
  expect loaded.lots[1].written.bids.map(bid => bid.paddle) == [2, 3, 1]
}

test "a spreadsheet's export is read" {
  loaded =
    with_file(:live, "\u{feff}Via, Lot ,Paddle,Amount,Clerk\r\nroom, 2 ,1,100,JB\r\n,,,,\r\n")
  expect loaded.lots[1].calls == [Bid { paddle: 1, amount: 100, channel: :room }]
}

test "a file without its headings is refused" {
  expect with_file(:live, each("", "2,1,100,room")) fails Mistake { sheet: :live, line: 1, .. }
  expect with_file(:bidders, "paddle,name,bugdet\n1,Ann,5") fails Mistake { line: 1, .. }
}

test "records that don't fit together are refused, with their line" {
  expect complaint(:sale, "") == "2: the sale's row is missing"
  expect complaint(:sale, "a,b,$\nc,d,$") == "3: there can be only one sale"
  expect complaint(:increments, "") == "2: there are no increments"
  expect complaint(:increments, "5,5") == "2: the first increment must be from 0"
  expect complaint(:increments, "0,5\n9,6\n9,7") == "4: from must be higher than in the row above"
  expect complaint(:bidders, "1,Ann,\n1,Bo,") == "3: paddle 1 is listed twice"
  expect complaint(:lots, "") == "2: there are no lots"
  expect complaint(:lots, "2,a,1,\n2,b,1,") == "3: lot 2 is listed twice"
  expect complaint(:live, "9,1,100,room") == "2: lot 9 isn't in lots.csv"
  expect complaint(:live, "2,9,100,room") == "2: paddle 9 isn't in bidders.csv"
  expect complaint(:written, "9,1,100,2026-12-01 09:15") == "2: lot 9 isn't in lots.csv"
  expect complaint(:written, "2,9,100,2026-12-01 09:15") == "2: paddle 9 isn't in bidders.csv"
}

test "a client's second written bid on a lot has to be a raise" {
  first = "2,1,100,2026-12-01 09:15"
  two = "3: paddle 1 has two written bids on lot 2, and"
  expect complaint(:written, "{first}\n2,1,200,2026-12-02 09:15") == "accepted"
  expect complaint(:written, "{first}\n7A,1,50,2026-12-01 09:15") == "accepted"
  expect complaint(:written, "{first}\n{first}") == "{two} they were received at the same time"
  expect complaint(:written, "{first}\n2,1,200,2026-11-30 09:15")
    == "{two} the later one's maximum isn't higher"
}

test "a cell that makes no sense is refused, with its column" {
  expect complaint(:increments, "0,0").starts_with("2: step ")
  expect complaint(:live, "2,1,{each("-5", "1.50", "", "9000000000000000000")},room")
    .starts_with("2: amount ")
  expect complaint(:live, "2,1,100,written") == "2: via must be room or telephone"
  expect complaint(:written, "2,1,100,{each("2026-12-01", "2026-02-30 09:00")}")
    .starts_with("2: received ")
  expect complaint(:bidders, "1, ,5") == "2: name can't be blank"
  expect complaint(:bidders, "1,\x1b[2J,") == "2: name must be one line of plain text"
}

test "results are optional, and may come in any order" {
  expect with_rows(:live, "").lots.all(lot => lot.recorded is none)
  lots = with_rows(:results, usual_rows(:results)).lots
  expect lots[0].recorded == Recorded.sold(1, 900) and lots[1].recorded == Recorded.unsold
}

test "a result that's missing, repeated, half empty or unknown is refused" {
  expect complaint(:results, "7A,1,900") == "results.csv: lot 2 has no result"
  expect complaint(:results, "") == "results.csv: lot 7A has no result"
  expect complaint(:results, "2,,\n7A,1,900\n{each("2,,", "2,1,100")}")
    == "4: lot 2 is listed twice"
  expect complaint(:results, "2,,\n{each("7A,1,", "7A,,900")}")
    == "3: paddle and price must both be given, or both be empty"
  expect complaint(:results, "9,,") == "2: lot 9 isn't in lots.csv"
  expect complaint(:results, "2,9,100") == "2: paddle 9 isn't in bidders.csv"
  expect complaint(:results, "2,1,{each("0", "1.50")}").starts_with("2: price ")
  expect with_file(:results, "") fails Mistake { sheet: :results, line: 1, .. }
}

test "a log takes the place of the live bids, and may have written rows" {
  loaded = with_rows(:log, usual_rows(:log))
  expect loaded.has_log and not with_rows(:results, usual_rows(:results)).has_log
  expect loaded.lots[0].calls == [
    Bid { paddle: 2, amount: 500, channel: :telephone },
    Bid { paddle: 1, amount: 800, channel: :written },
  ]
}

test "a log's row is refused if it's unknown, or has no written bid behind it" {
  expect complaint(:log, "2,1,100,written") == "2: paddle 1 has no written bid on lot 2"
  expect complaint(:log, "7A,2,500,written") == "2: paddle 2 has no written bid on lot 7A"
  expect complaint(:log, "7A,1,500,fax") == "2: via must be room, telephone or written"
  expect complaint(:log, "9,1,100,room") == "2: lot 9 isn't in lots.csv"
  expect complaint(:log, "2,9,100,room") == "2: paddle 9 isn't in bidders.csv"
}

test "any rows are read or refused" (sheet: Sheet, rows: Text) { _ = complaint(sheet, rows) }
