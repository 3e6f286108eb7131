// Whole sales with results or raised bids, from their records to the screen and the saved folder.
import system { FakeDisk }
import ./app { App }
import ./bidding { Paddle }
import ./outputs { first_outcome, reasons, saved, screen_of, single_spaced, story, told }
import ./prices
import ./random_sales { random_sale }
import ./sale { Lot, Sale }
import ./samples { logged, lot, sale_of, sale_with_log, sold, unsold }
import ./sheets

with Fs, Disk, FileInfo, FileControl = FakeDisk.new()

fn unwrapped(letter: Str) -> Text { letter.replace("\n", " ") }

test "a log that agrees with its result is replayed as it was called" {
  rows: List<(Paddle, prices.Amount)> = [(3, 500), (1, 600), (3, 700), (1, 800), (3, 900)]
  records = sale_with_log([sold(logged([(1, 800)], rows), 3, 900)])
  expect story(first_outcome(records)) == "3:500 1:600 3:700 1:800 3:900"
  expect screen_of(records, "").lines()[0].contains("All lots agree")
  files = saved(records)
  expect files.keys() == ["paddle-1.txt"]
  expect unwrapped(files["paddle-1.txt"])
    .contains("It sold for £900. That is above your written maximum of £800.")
}

test "a client who didn't hold the bid is told that someone offered the price first" {
  rows: List<(Paddle, prices.Amount)> = [(1, 500), (3, 600), (4, 700), (3, 800), (4, 900)]
  records = sale_with_log([sold(logged([(1, 900)], rows), 4, 900)])
  expect reasons(records) == [[]]
  expect unwrapped(saved(records)["paddle-1.txt"]).contains(
    "It sold for £900. Your written maximum was £900. Someone offered £900 in the room first, and "
      + "the first to bid an amount holds it. The next bid would have been £1,000, which is more "
      + "than we could bid for you."
  )
}

test "the earlier of equal maximums takes over, whether or not the log says so" {
  tie = logged([(1, 700), (2, 700)], [(1, 500), (3, 600), (2, 700)])
  added = sale_with_log([sold(tie, 1, 700)])
  expect story(first_outcome(added)) == "1:500 3:600 2:700 +1:700" and reasons(added) == [[]]
  expect screen_of(added, "\r").contains("£700  Ann Ash (written), not in the log")

  in_full = logged([(1, 700), (2, 700)], [(1, 500), (3, 600), (2, 700), (1, 700)])
  listed = sale_with_log([sold(in_full, 1, 700)])
  expect story(first_outcome(listed)) == "1:500 3:600 2:700 1:700" and reasons(listed) == [[]]
  every_step = screen_of(listed, "\r", (100, 40))
  expect every_step.contains("Takes over from Bo Birch")
    and not every_step.contains("not in the log")

  to_the_later = sale_with_log([sold(tie, 2, 700)])
  expect reasons(to_the_later) == [[:differs]]
  expect saved(to_the_later).entry_list().map(file => file.value)
    == ["paddle 1: lot 1\npaddle 2: lot 1\npaddle 3: lot 1\n"]
}

test "a written bid that the auctioneer missed holds the notes of its own lot alone" {
  records = sale_with_log([
    sold(logged([(1, 1000)], [(3, 500)]), 3, 500),
    sold(logged([(2, 500)], [(2, 500), (3, 600), (4, 700)]), 4, 700),
  ])
  expect story(first_outcome(records)) == "3:500 +1:600" and reasons(records) == [[:differs], []]
  expect screen_of(records, each("c", "/2\rc")) == screen_of(records, "\r")
  files = saved(records)
  expect files.keys() == ["held.txt", "paddle-2.txt"]
  expect files["held.txt"] == "paddle 1: lot 1\npaddle 3: lot 1\n"
  report = screen_of(records, "s")
  expect report.contains("Saved 1 note in") and report.contains("Held 2 notes")
}

test "a written row may jump only to a reserve that's within the maximum" {
  jump = sale_with_log([sold(logged([(1, 1000)], [(3, 500), (1, 800)]), 1, 800)])
  expect story(first_outcome(jump)) == "3:500 wrong_price +1:600"
    and reasons(jump) == [[:differs, :refused_row]]
  expect screen_of(jump, "\r").contains("Refused: the asking price is £600.")

  reserved = sale_with_log([sold(logged([(1, 1000)], [(3, 500), (1, 800)], reserve: 800), 1, 800)])
  expect story(first_outcome(reserved)) == "3:500 1:800" and reasons(reserved) == [[]]

  too_high = logged([(1, 700)], [(3, 500), (1, 800), (4, 900)], reserve: 800)
  over = sale_with_log([sold(too_high, 4, 900)])
  expect story(first_outcome(over)) == "3:500 over_maximum 4:900"
    and reasons(over) == [[:refused_row]]
}

test "a log that leaves a client in the lead below a reserve that she covered is queried" {
  stuck = logged([(1, 1000)], [(1, 500), (3, 600), (1, 700)], reserve: 800)
  records = sale_with_log([unsold(stuck)])
  expect story(first_outcome(records)) == "1:500 3:600 1:700"
    and reasons(records) == [[:left_unsold]]
  expect screen_of(records, "\r").contains("Not sold. Bidding ended at £700")
  files = saved(records)
  expect files.keys() == ["held.txt"] and files["held.txt"] == "paddle 1: lot 1\npaddle 3: lot 1\n"
}

test "a budget follows the replay, and a recorded buyer who never bid is held too" {
  records =
    sale_of([sold(lot([(1, 600)]), 4, 600), sold(lot([(1, 600), (2, 600)]), 2, 600)], [(1, 1000)])
  expect App.new(records).played[1].auction.budget_left(1) == 500
  expect reasons(records) == [[:differs], []]
  files = saved(records)
  expect files.keys() == ["held.txt"] and files["held.txt"] == "paddle 1: lot 1\npaddle 4: lot 1\n"
}

fn paddles_told_of(figure: Str, records: Sale) -> List<Int> {
  files = saved(records)
  [1, 2, 3, 4].filter(paddle => (files.get("paddle-{paddle}.txt") else "").contains(figure))
}

const outbid_at_500 =
  "It sold for £1,000. Your offer of £500 in the room was below the price that it sold for."

test "without a log, no note quotes a reserve that the replay went straight to" {
  records = sale_of([sold(lot([(1, 2000)], [(4, 500), (3, 700), (3, 900)], reserve: 850), 1, 1000)])
  expect told(4, records) == outbid_at_500
  expect paddles_told_of("£850", records) == []
}

test "with a log, a note quotes the standing bid that the room heard" {
  rows: List<(Paddle, prices.Amount)> = [
    (4, 500),
    (1, 600),
    (3, 700),
    (1, 800),
    (4, 600),
    (3, 900),
    (1, 1000),
  ]
  expect told(4, sale_with_log([sold(logged([(1, 2000)], rows, reserve: 850), 1, 1000)])).ends_with(
    "Your offer of £600 in the room could not be taken, because the bidding had already reached £800."
  )
}

test "without a log, no note quotes a rival's maximum that the replay ran up to" {
  records = sale_of([sold(lot([(1, 2000), (2, 700)], [(4, 500), (3, 900)]), 1, 1000)])
  expect told(4, records) == outbid_at_500
  expect paddles_told_of("£700", records) == [2]
  expect told(4, sale_of([lot([(1, 700), (2, 700)], [(4, 500)], reserve: 1000)]))
    == "It was not sold. Your offer of £500 in the room was below the seller's reserve."
}

test "without a log, an offer that reached the hammer price is told that it stood" {
  records = sale_of([sold(lot([(1, 900), (2, 700)], [(3, 700), (4, 750)]), 1, 700)])
  expect told(3, records)
    .ends_with("could not be taken, because the bidding had already reached £700.")
  expect told(4, records).ends_with("fell short of the next bid over the standing bid of £700.")
}

test "without a log, a bidder isn't told at what price she already held the bid" {
  beaten = "It sold for £1,000. That is above your written maximum of £900."
  expect told(1, sale_of([lot([(1, 900)], [(1, 1000), (3, 1000)], reserve: 850)]))
    == "{beaten} Your offer of £1,000 in the room could not be taken, because you already held the "
      + "bid. That bid was later outbid."
  expect told(1, sale_of([lot([(1, 900)], [(1, 900), (3, 1000)], reserve: 850)]))
    == "{beaten} Your offer of £900 in the room was below the price that it sold for."
}

// Ann leaves £600 on 1 December, and raises it to £900 on the 3rd.
const anns_first = "1,1,600,2026-12-01 09:00"
const anns_raise = "1,1,900,2026-12-03 09:00"

// Reads a sale of one lot from its files. `room` has Cy's bids.
fn with_written(rows: [Str], room: [Int] = []) -> Sale {
  sheets.read_sale(
    sheet => sheet is not :log | :results,
    sheet => match sheet {
      :sale => "house,title,currency\nGavel & Co,Spring Pictures,£"
      :increments => "from,step\n0,100"
      :bidders => "paddle,name,budget\n1,Ann,\n2,Bob,\n3,Cy,"
      :lots => "lot,title,opening,reserve\n1,Harbour,500,"
      :written => "lot,paddle,maximum,received\n{rows.join("\n")}"
      else => "lot,paddle,amount,via\n" + room.map(amount => "1,3,{amount},room").join("\n")
    },
  )
}

test "a raised bid wins, whichever of its rows comes first in the file" {
  records = with_written(each([anns_first, anns_raise], [anns_raise, anns_first]), [600, 800])
  expect story(first_outcome(records)) == "+1:500 3:600 +1:700 3:800 +1:900"
  expect screen_of(records, "\r").contains("Sold to Ann for £900.")
  opening = single_spaced(screen_of(records, ""))
  expect opening.contains("1 written bid.") and opening.contains("Ann raised £900")
  expect opening.count("Ann") == 1
  expect saved(records).keys() == ["paddle-3.txt"]
}

test "a raised bid that loses is explained once" {
  letter =
    unwrapped(saved(with_written([anns_first, anns_raise], [600, 800, 1000]))["paddle-1.txt"])
  expect letter.count("Lot 1:") == 1
  expect letter.contains(
    "It sold for £1,000. That is above your written maximum of £900. "
      + "You had raised your maximum from £600 to £900."
  )
}

test "a raise doesn't cost a client her place" {
  records = with_written([anns_raise, "1,2,700,2026-12-02 09:00", "1,1,700,2026-12-01 09:00"])
  expect story(first_outcome(records)) == "+1:500 +2:600 +1:700"
  expect screen_of(records, "\r").contains("Sold to Ann for £700.")
  expect screen_of(records, "").cut_text("Ann").1 is some(below) and below.contains("Bob")
}

test "a client doesn't lose to an equal raise that came after his bid" {
  records = with_written([anns_first, anns_raise, "1,2,900,2026-12-02 09:00"])
  expect screen_of(records, "\r").contains("Sold to Bob for £900.")
  expect screen_of(records, "").cut_text("Ann").1 is some(below) and below.contains("Bob")
}

test "a client who lost a tie at her raised maximum is told that the other came before her raise" {
  expect told(1, with_written([anns_first, anns_raise, "1,2,900,2026-12-02 09:00"]))
    == "It sold for £900. Your written maximum was £900. Another written bid was also good for £900, "
      + "and it had priority because it was in our book before you raised yours to cover that price. "
      + "The next bid would have been £1,000, which is more than we could bid for you. "
      + "You had raised your maximum from £600 to £900."
}

test "a client who lost a tie at her first maximum is told that the other came before hers" {
  rows = ["1,2,700,2026-12-01 09:00", "1,1,700,2026-12-02 09:00", "1,1,750,2026-12-03 09:00"]
  paragraph = told(1, with_written(rows))
  expect paragraph.starts_with("It sold for £700.")
    and paragraph.contains("in our book before yours.")
}

test "a takeover from a raised bid says whose maximum allows no further step" {
  shown =
    screen_of(with_written([anns_first, anns_raise, "1,2,700,2026-12-02 09:00"]), "\r", (100, 40))
  expect single_spaced(shown.replace("│", " "))
    .contains("Ann's bid dates from a raise. Bob's maximum of £700 allows no further step.")
}

test "a raise and a rival's bid of the same time rank in the order of their rows" {
  bobs = "1,2,900,2026-12-03 09:00"
  expect screen_of(with_written([anns_first, bobs, anns_raise]), "\r")
    .contains("Sold to Bob for £900.")
  expect screen_of(with_written([anns_raise, bobs, anns_first]), "\r")
    .contains("Sold to Ann for £900.")
}

test "a budget binds a bid that was raised twice" {
  var records = with_written([anns_first, anns_raise, "1,1,700,2026-12-02 09:00"], [600, 800])
  records.bidders[1].budget = 700
  expect unwrapped(saved(records)["paddle-1.txt"]).contains(
    "It sold for £800. Your written maximum was £900, but only £700 of your budget was available. "
      + "The price went above that, and we never bid past a budget. "
      + "You had raised your maximum from £600 to £900."
  )
}

test "a raised bid goes straight to a reserve that its first maximum didn't meet" {
  var records = with_written([anns_first, anns_raise])
  records.lots[0].reserve = 800
  expect story(first_outcome(records)) == "+1:800"
    and screen_of(records, "\r").contains("Sold to Ann for £800.")
}

test "a log's written rows may go up to a raised maximum, and no further" {
  written: List<(Paddle, prices.Amount)> = [(1, 600), (1, 900)]
  var rows: List<(Paddle, prices.Amount)> = [(3, 500), (1, 600), (3, 700), (1, 800)]
  within = sale_with_log([sold(logged(written, rows), 1, 800)])
  expect story(first_outcome(within)) == "3:500 1:600 3:700 1:800" and reasons(within) == [[]]

  rows.extend([(3, 900), (1, 1000)])
  over = sale_with_log([sold(logged(written, rows), 1, 1000)])
  expect reasons(over) == [[:differs, :refused_row]]
  expect screen_of(over, "\r").contains("Refused: it's over their maximum of £900.")
}

// What the results alone say that a note to this reader must report, in the note's order.
fn owed_to(reader: Paddle, records: Sale) -> List<Text> {
  var lost = List<Text>(), bought = List<Text>()
  for each_lot in records.lots {
    heading = "Lot {each_lot.number}: {each_lot.title}"
    match each_lot.recorded {
      some(:sold(buyer, price)) if buyer == reader =>
        bought.push("{heading}, for {records.money(price)}")
      _ if not each_lot.has_bid_from(reader) => {}
      some(:sold(_, price)) => lost.push("{heading} It sold for {records.money(price)}")
      else => lost.push("{heading} It was not sold")
    }
  }

  lost + bought
}

fn reported_in(letter: Str) -> List<Text> {
  lines = letter.lines()
  var reports = List<Text>()
  for at, line in lines {
    if not line.starts_with("Lot ") { continue }
    reports.push(if line.contains(", for ") { line } else { "{line} {lines[at + 1].cut('.').0}" })
  }

  reports
}

test "no saved note contradicts the results, and each loser has a note or a line but not both" {
  var notes = 0, lines = 0
  for seed in 0..500 {
    records = random_sale(seed, has_log: true)
    files = saved(records)
    held = files.get("held.txt") else ""
    for reader in 1..=4 {
      letter = files.get("paddle-{reader}.txt")
      is_listed = held.contains("paddle {reader}: ")
      has_lost =
        records.lots.any(each => each.has_bid_from(reader) and each.recorded?.buyer() != reader)
      expect (seed, letter is not none) == (seed, has_lost and not is_listed)
      if letter is some(text) {
        expect (seed, reported_in(text)) == (seed, owed_to(reader, records))
        notes += 1
      }

      if is_listed { lines += 1 }
    }
  }

  expect notes >= 500 and lines >= 500
}
