import system { FakeDisk }
import ./outputs { first_outcome, reasons, saved, screen_of, story, told }
import ./prices
import ./samples { logged, lot, sale_of, sale_with_log, sold, unsold }

with Fs, Disk, FileInfo, FileControl = FakeDisk.new()

test "a lot isn't queried if it agrees with its result, or has none" {
  expect reasons(sale_of([lot([(1, 900)])])) == [[]]
  expect reasons(sale_of([sold(lot([(1, 900)]), 1, 500)])) == [[]]
  expect reasons(sale_of([unsold(lot([(1, 400)]))])) == [[]]
}

test "a lot is queried if its buyer, its price or whether it sold differs" {
  expect reasons(sale_of([sold(lot([(1, 900)]), 2, 500)])) == [[:differs]]
  expect reasons(sale_of([sold(lot([(1, 900)]), 1, 600)])) == [[:differs]]
  expect reasons(sale_of([unsold(lot([(1, 900)]))])) == [[:differs]]
  expect reasons(sale_of([sold(lot([(1, 400)]), 1, 400)])) == [[:differs]]
}

test "a refused row is a reason to query a lot only if it's written" {
  expect reasons(sale_with_log([sold(logged([(1, 500)], [(3, 500), (4, 500)]), 3, 500)])) == [[]]
  expect reasons(sale_with_log([sold(logged([(1, 500)], [(3, 500), (1, 500)]), 3, 500)]))
    == [[:refused_row]]
}

test "a lot is queried if it's left unsold although a written bid covered it, within its budget" {
  stuck = unsold(logged([(1, 800)], [(1, 500)], reserve: 800))
  expect reasons(sale_with_log([stuck], [(1, 800)])) == [[:left_unsold]]
  expect reasons(sale_with_log([stuck], [(1, 799)])) == [[]]
  expect reasons(sale_with_log([unsold(logged([(1, 799)], [(1, 500)], reserve: 800))])) == [[]]
  expect reasons(sale_with_log([unsold(logged([(1, 499)], [], reserve: 400))])) == [[]]
}

test "notes are held for a queried lot's bidders and its recorded buyer, with their lots in order" {
  records = sale_of([
    sold(lot([(1, 900)], [(3, 100), (3, 200)]), 4, 600),
    sold(lot([(1, 500), (2, 900)]), 2, 600),
    sold(lot([(1, 500)], [(1, 600)]), 1, 600),
  ])
  held = audit(records, replay.play(records)).held
  expect held.size == 3 and held[1] == [0, 2] and held[3] == [0] and held[4] == [0]
}

test "a log that agrees with its result is replayed as it was called" {
  rows: List<(Paddle, prices.Amount)> = [(3, 500), (1, 600), (3, 700), (1, 800), (3, 900)]
  records = sale_with_log([sold(logged([(1, 800)], rows), 3, 900)])
  expect story(first_outcome(records)) == "3:500 1:600 3:700 1:800 3:900"
  expect screen_of(records, "").lines()[0].contains("All lots agree")
  expect saved(records).keys() == ["paddle-1.txt"]
  expect told(1, records) == "It sold for £900. That is above your written maximum of £800."
}

test "the earlier of equal maximums takes over, whether or not the log says so" {
  tie = logged([(1, 700), (2, 700)], [(1, 500), (3, 600), (2, 700)])
  added = sale_with_log([sold(tie, 1, 700)])
  expect story(first_outcome(added)) == "1:500 3:600 2:700 +1:700" and reasons(added) == [[]]
  expect screen_of(added, "\r").contains("£700  Ann Ash (written), not in the log")

  in_full = logged([(1, 700), (2, 700)], [(1, 500), (3, 600), (2, 700), (1, 700)])
  listed = sale_with_log([sold(in_full, 1, 700)])
  expect story(first_outcome(listed)) == "1:500 3:600 2:700 1:700" and reasons(listed) == [[]]
  every_step = screen_of(listed, "\r", (100, 40))
  expect every_step.contains("Takes over from Bo Birch")
    and not every_step.contains("not in the log")

  to_the_later = sale_with_log([sold(tie, 2, 700)])
  expect reasons(to_the_later) == [[:differs]]
  expect saved(to_the_later).entry_list().map(file => file.value)
    == ["paddle 1: lot 1\npaddle 2: lot 1\npaddle 3: lot 1\n"]
}

test "a written bid that the auctioneer missed holds the notes of its own lot alone" {
  records = sale_with_log([
    sold(logged([(1, 1000)], [(3, 500)]), 3, 500),
    sold(logged([(2, 500)], [(2, 500), (3, 600), (4, 700)]), 4, 700),
  ])
  expect story(first_outcome(records)) == "3:500 +1:600" and reasons(records) == [[:differs], []]
  expect screen_of(records, each("c", "/2\rc")) == screen_of(records, "\r")
  files = saved(records)
  expect files.keys() == ["held.txt", "paddle-2.txt"]
  expect files["held.txt"] == "paddle 1: lot 1\npaddle 3: lot 1\n"
  report = screen_of(records, "s")
  expect report.contains("Saved 1 note in") and report.contains("Held 2 notes")
}

test "a written row may jump only to a reserve that's within the maximum" {
  jump = sale_with_log([sold(logged([(1, 1000)], [(3, 500), (1, 800)]), 1, 800)])
  expect story(first_outcome(jump)) == "3:500 wrong_price +1:600"
    and reasons(jump) == [[:differs, :refused_row]]
  expect screen_of(jump, "\r").contains("Refused: the asking price is £600.")

  reserved = sale_with_log([sold(logged([(1, 1000)], [(3, 500), (1, 800)], reserve: 800), 1, 800)])
  expect story(first_outcome(reserved)) == "3:500 1:800" and reasons(reserved) == [[]]

  too_high = logged([(1, 700)], [(3, 500), (1, 800), (4, 900)], reserve: 800)
  over = sale_with_log([sold(too_high, 4, 900)])
  expect story(first_outcome(over)) == "3:500 over_maximum 4:900"
    and reasons(over) == [[:refused_row]]
}

test "a log's written rows may go up to a raised maximum, and no further" {
  written: List<(Paddle, prices.Amount)> = [(1, 600), (1, 900)]
  var rows: List<(Paddle, prices.Amount)> = [(3, 500), (1, 600), (3, 700), (1, 800)]
  within = sale_with_log([sold(logged(written, rows), 1, 800)])
  expect story(first_outcome(within)) == "3:500 1:600 3:700 1:800" and reasons(within) == [[]]

  rows.extend([(3, 900), (1, 1000)])
  over = sale_with_log([sold(logged(written, rows), 1, 1000)])
  expect reasons(over) == [[:differs, :refused_row]]
  expect screen_of(over, "\r").contains("Refused: it's over their maximum of £900.")
}

test "a log that leaves a client in the lead below a reserve that she covered is queried" {
  stuck = logged([(1, 1000)], [(1, 500), (3, 600), (1, 700)], reserve: 800)
  records = sale_with_log([unsold(stuck)])
  expect story(first_outcome(records)) == "1:500 3:600 1:700"
    and reasons(records) == [[:left_unsold]]
  expect screen_of(records, "\r").contains("Not sold. Bidding ended at £700")
  files = saved(records)
  expect files.keys() == ["held.txt"] and files["held.txt"] == "paddle 1: lot 1\npaddle 3: lot 1\n"
}

test "a budget follows the replay, and a recorded buyer who never bid is held too" {
  records =
    sale_of([sold(lot([(1, 600)]), 4, 600), sold(lot([(1, 600), (2, 600)]), 2, 600)], [(1, 1000)])
  expect replay.play(records)[1].auction.budget_left(1) == 500
  expect reasons(records) == [[:differs], []]
  files = saved(records)
  expect files.keys() == ["held.txt"] and files["held.txt"] == "paddle 1: lot 1\npaddle 4: lot 1\n"
}
