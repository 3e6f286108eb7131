import system { FakeDisk }
import ./bidding { Paddle }
import ./outputs { reasons, saved, told }
import ./sale { Sale }
import ./samples { anns_first, anns_raise, logged, lot, sale_of, sale_with_log, sold, with_written }

with Fs, Disk, FileInfo, FileControl = FakeDisk.new()

test "a letter explains why the lot sold for the very amount that she offered" {
  expect saved(sale_of([lot([(2, 800), (1, 800)]), lot([(1, 900)])]))["paddle-1.txt"] == """
    Dear Ann Ash,

    Thank you for bidding in Spring Pictures. We are sorry that you did not
    secure this lot.

    Lot 1: Harbour
    It sold for £800. Your written maximum was £800. Another written bid was
    also good for £800, and it had priority because it was in our book
    before yours. The next bid would have been £900, which is more than we
    could bid for you.

    We are glad to confirm that you bought:
    Lot 2: Harbour, for £500

    Yours sincerely,
    Gavel & Co

    """
}

test "a live bid at her maximum isn't called a written tie" {
  expect told(1, sale_of([lot([(1, 600)], [(2, 600)], channel: :telephone)]))
    == "It sold for £600. Your written maximum was £600. You held the bid until someone offered "
      + "£600 by telephone, and the first to bid an amount holds it. "
      + "The next bid would have been £700, which is more than we could bid for you."
}

test "a maximum that was too low is compared with what it fell short of" {
  expect told(1, sale_of([lot([(1, 600), (2, 900)])]))
    == "It sold for £700. That is above your written maximum of £600."
  expect told(1, sale_of([lot([(1, 499)])]))
    == "It was not sold. The opening price of £500 was above your written maximum of £499."
  expect told(1, sale_of([lot([(1, 500)], reserve: 900)]))
    == "It was not sold. Your written maximum was £500. That was below the seller's reserve."
}

test "the budget is blamed only if the maximum would have reached the price" {
  expect told(1, sale_of([lot([(1, 2000), (2, 900)])], [(1, 600)]))
    == "It sold for £700. Your written maximum was £2,000, but only £600 of your budget was "
      + "available. The price went above that, and we never bid past a budget."
  expect told(1, sale_of([lot([(1, 2000)])], [(1, 400)]))
    .ends_with("That was below the opening price of £500.")
  expect not told(1, sale_of([lot([(1, 700)], [(2, 900)])], [(1, 600)])).contains("budget")
}

test "after a price between two steps, the next bid that's quoted is the next step price" {
  expect told(1, sale_of([lot([(1, 900)], [(2, 850)])], [(1, 880)]))
    == "It sold for £850. Your written maximum was £900, but only £880 of your budget was "
      + "available. You held the bid until someone offered £850 in the room, and the first to bid "
      + "an amount holds it. The next bid would have been £900, which is more than we could bid "
      + "for you."
}

test "a live bidder is told what became of their last bid" {
  expect told(1, sale_of([lot([(2, 900)], [(1, 600), (1, 800)])]))
    == "It sold for £900. Your bid of £800 in the room was later outbid."
  expect told(1, sale_of([lot([], [(1, 500)], reserve: 900)]))
    == "It was not sold. Your bid of £500 in the room was below the seller's reserve."
}

test "a live bidder is told why an offer wasn't taken" {
  expect told(1, sale_of([lot([], [(1, 400)])]))
    .ends_with("because it was below the opening price of £500.")
  expect told(1, sale_of([lot([(2, 500)], [(1, 500)])]))
    .ends_with("because the bidding had already reached £500.")
  expect told(1, sale_of([lot([(2, 500)], [(1, 550)])]))
    .ends_with("because it fell short of the next bid over the standing bid of £500.")
  expect told(1, sale_of([lot([], [(1, 700)])], [(1, 600)]))
    .ends_with("only £600 of your budget was available.")
  on_her_own = lot([], [(1, 500), (1, 900), (2, 600)])
  expect told(1, sale_of([on_her_own])).ends_with("held the bid. That bid was later outbid.")
  expect told(1, sale_with_log([on_her_own]))
    .ends_with("held the bid, at £500. That bid was later outbid.")
}

test "an offer between the standing bid and the next step price fell short" {
  lost = lot([], [(2, 800), (3, 950), (1, 975), (2, 1000)])
  expect told(1, sale_of([lost]))
    == "It sold for £1,000. Your offer of £975 in the room was below the price that it sold for."
  expect told(1, sale_with_log([lost]))
    == "It sold for £1,000. Your offer of £975 in the room could not be taken, because it fell "
      + "short of the next bid over the standing bid of £950."
}

test "an offer that fell short of the reserve reads as if it fell short of any other step" {
  lost = lot([], [(2, 500), (1, 510), (3, 900)], reserve: each(none, 520, 590))
  expect told(1, sale_of([lost]))
    == "It sold for £900. Your offer of £510 in the room was below the price that it sold for."
  expect told(1, sale_with_log([lost]))
    == "It sold for £900. Your offer of £510 in the room could not be taken, because it fell "
      + "short of the next bid over the standing bid of £500."
}

test "every refused offer that reached the price is explained" {
  text = told(1, sale_of([lot([(2, 500)], [(1, 300), (1, 550), (1, 900)])], [(1, 600)]))
  expect text.contains("offer of £550")
    and text.contains("offer of £900")
    and not text.contains("£300")
}

test "an offer that was refused twice is explained once" {
  expect told(3, sale_of([lot([(1, 900)], [(3, 500), (3, 500)])]))
    == "It sold for £500. Your offer of £500 in the room could not be taken, because the bidding "
      + "had already reached £500."
}

test "a price that's also the reserve reads like any other price" {
  at_reserve = told(1, sale_of([lot([(2, 2000), (1, 600)], reserve: 850)]))
  expect at_reserve == "It sold for £850. That is above your written maximum of £600."
  expect at_reserve == told(1, sale_of([lot([(1, 600)], [(2, 850)])]))
}

fn paddles_told_of(figure: Str, records: Sale) -> List<Int> {
  files = saved(records)
  [1, 2, 3, 4].filter(paddle => (files.get("paddle-{paddle}.txt") else "").contains(figure))
}

const outbid_at_500 =
  "It sold for £1,000. Your offer of £500 in the room was below the price that it sold for."

test "without a log, no note quotes a reserve that the replay went straight to" {
  records = sale_of([sold(lot([(1, 2000)], [(4, 500), (3, 700), (3, 900)], reserve: 850), 1, 1000)])
  expect told(4, records) == outbid_at_500
  expect paddles_told_of("£850", records) == []
}

test "with a log, a note quotes the standing bid that the room heard" {
  rows: List<(Paddle, prices.Amount)> = [
    (4, 500),
    (1, 600),
    (3, 700),
    (1, 800),
    (4, 600),
    (3, 900),
    (1, 1000),
  ]
  expect told(4, sale_with_log([sold(logged([(1, 2000)], rows, reserve: 850), 1, 1000)])).ends_with(
    "Your offer of £600 in the room could not be taken, because the bidding had already reached £800."
  )
}

test "without a log, no note quotes a rival's maximum that the replay ran up to" {
  records = sale_of([sold(lot([(1, 2000), (2, 700)], [(4, 500), (3, 900)]), 1, 1000)])
  expect told(4, records) == outbid_at_500
  expect paddles_told_of("£700", records) == [2]
  expect told(4, sale_of([lot([(1, 700), (2, 700)], [(4, 500)], reserve: 1000)]))
    == "It was not sold. Your offer of £500 in the room was below the seller's reserve."
}

test "without a log, an offer that reached the hammer price is told that it stood" {
  records = sale_of([sold(lot([(1, 900), (2, 700)], [(3, 700), (4, 750)]), 1, 700)])
  expect told(3, records)
    .ends_with("could not be taken, because the bidding had already reached £700.")
  expect told(4, records).ends_with("fell short of the next bid over the standing bid of £700.")
}

test "without a log, a bidder isn't told at what price she already held the bid" {
  beaten = "It sold for £1,000. That is above your written maximum of £900."
  expect told(1, sale_of([lot([(1, 900)], [(1, 1000), (3, 1000)], reserve: 850)]))
    == "{beaten} Your offer of £1,000 in the room could not be taken, because you already held the "
      + "bid. That bid was later outbid."
  expect told(1, sale_of([lot([(1, 900)], [(1, 900), (3, 1000)], reserve: 850)]))
    == "{beaten} Your offer of £900 in the room was below the price that it sold for."
}

test "she's told that she held the bid only if she did, just before the winning one" {
  expect told(1, sale_with_log([logged([(1, 700)], [(3, 500), (1, 600), (4, 600), (4, 700)])]))
    .contains("You held the bid until someone offered £700 in the room, and")
  var passed_over = logged([(1, 700)], [(1, 500), (3, 600), (4, 700)])
  passed_over.calls[2].channel = :telephone
  expect told(1, sale_with_log([passed_over]))
    .contains("Someone offered £700 by telephone first, and")
}

test "a client who didn't hold the bid is told that someone offered the price first" {
  rows: List<(Paddle, prices.Amount)> = [(1, 500), (3, 600), (4, 700), (3, 800), (4, 900)]
  records = sale_with_log([sold(logged([(1, 900)], rows), 4, 900)])
  expect reasons(records) == [[]]
  expect told(1, records).contains(
    "It sold for £900. Your written maximum was £900. Someone offered £900 in the room first, and "
      + "the first to bid an amount holds it. The next bid would have been £1,000, which is more "
      + "than we could bid for you."
  )
}

test "a bid that an earlier written bid took over from isn't said to have been outbid" {
  var tied = logged([(1, 500), (2, 500)], [(2, 500), (2, 600), (1, 500)])
  tied.calls[1].channel = :room
  expect told(2, sale_with_log([tied])).ends_with(
    "you already held the bid, at £500. That bid gave way to an earlier written bid for the same amount."
  )
}

test "the paragraph on a raised bid ends with her first and latest maximums" {
  raised = "You had raised your maximum from £600 to £900."
  expect told(1, sale_of([lot([(1, 600), (1, 700), (1, 900)], reserve: 1000)]))
    == "It was not sold. Your written maximum was £900. That was below the seller's reserve. {raised}"
  expect told(1, sale_of([lot([(1, 600), (1, 900)], [(3, 1000), (1, 1100), (3, 1200)])]))
    == "It sold for £1,200. That is above your written maximum of £900. "
      + "Your bid of £1,100 in the room was later outbid. {raised}"
}

test "a raised bid that loses is explained once" {
  records = with_written([anns_first, anns_raise], [600, 800, 1000])
  expect saved(records)["paddle-1.txt"].count("Lot 1:") == 1
  expect told(1, records)
    == "It sold for £1,000. That is above your written maximum of £900. "
      + "You had raised your maximum from £600 to £900."
}

test "a budget binds a bid that was raised twice" {
  var records = with_written([anns_first, anns_raise, "1,1,700,2026-12-02 09:00"], [600, 800])
  records.bidders[1].budget = 700
  expect told(1, records).contains(
    "It sold for £800. Your written maximum was £900, but only £700 of your budget was available. "
      + "The price went above that, and we never bid past a budget. "
      + "You had raised your maximum from £600 to £900."
  )
}

test "a client who lost a tie at her raised maximum is told that the other came before her raise" {
  expect told(1, with_written([anns_first, anns_raise, "1,2,900,2026-12-02 09:00"]))
    == "It sold for £900. Your written maximum was £900. Another written bid was also good for £900, "
      + "and it had priority because it was in our book before you raised yours to cover that price. "
      + "The next bid would have been £1,000, which is more than we could bid for you. "
      + "You had raised your maximum from £600 to £900."
}

test "a client who lost a tie at her first maximum is told that the other came before hers" {
  rows = ["1,2,700,2026-12-01 09:00", "1,1,700,2026-12-02 09:00", "1,1,750,2026-12-03 09:00"]
  paragraph = told(1, with_written(rows))
  expect paragraph.starts_with("It sold for £700.")
    and paragraph.contains("in our book before yours.")
}

test "a tie at a raised maximum reads the same whatever the winner left" {
  expect told(1, sale_of([lot([(1, 600), (2, each(900, 7777)), (1, 900)])]))
    == "It sold for £900. Your written maximum was £900. Another written bid was also good for £900, "
      + "and it had priority because it was in our book before you raised yours to cover that price. "
      + "The next bid would have been £1,000, which is more than we could bid for you. "
      + "You had raised your maximum from £600 to £900."
  expect told(1, sale_with_log([logged([(1, 600), (1, 900)], [(3, 800), (4, 900)])]))
    .contains("Someone offered £900 in the room first, and")
}

test "a note says nothing of anyone else's raise" {
  expect told(1, sale_of([lot([(2, 600), (1, 700), (2, 900)])]))
    == told(1, sale_of([lot([(1, 700), (2, 900)])]))
}
