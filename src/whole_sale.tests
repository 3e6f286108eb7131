// Checks the notes of thousands of small sales against the records that they came from.
import ./bidding { Paddle }
import ./disclosure
import ./note
import ./random_sales { random_sale, sales_per_test }
import ./replay { PlayedLot }
import ./sale { Sale }
import ./samples

fn note_to(paddle: Paddle, records: Sale) -> Text {
  note.draft(disclosure.account_for(paddle, records, replay.play(records)))
}

test "a note doesn't change if everyone else is renamed" {
  for seed in 0..sales_per_test {
    records = random_sale(seed)
    reader = 1 + seed % 4
    var renamed = copy records
    for paddle, edit bidder in renamed.bidders {
      if paddle != reader { bidder.name = "Someone Else" }
    }

    expect note_to(reader, renamed) == note_to(reader, records)
  }
}

// A maximum is unspent if it won its lot, or if a budget stopped the house short of it. Someone who
// won by bidding past it in person has spent it.
test "nobody else's note changes if an unspent maximum is raised" {
  for seed in 0..sales_per_test {
    records = random_sale(seed)
    keen = 1 + seed % 4
    var raised = copy records
    for at, played in replay.play(records) {
      var bids = copy records.lots[at].written.bids
      edit bid = bids.first_where(each => each.paddle == keen) else continue
      has_won =
        played.outcome.winner is some(won) and won.paddle == keen and won.amount <= bid.maximum
      was_held_back = played.auction.budget_left(keen) is some(left) and left <= bid.maximum
      if has_won or was_held_back { bid.maximum += 1 + seed }
      raised.lots[at].written = samples.book_of(bids)
    }

    for reader in 1..=4 {
      if reader != keen { expect note_to(reader, raised) == note_to(reader, records) }
    }
  }
}

fn step_over(price: Int, records: Sale) -> Int {
  var step = records.increments.first_step
  for band in records.increments.bands {
    if band.from <= price { step = band.step }
  }

  step
}

// Pairs each thing that a note may say about a lot with whether the records bear it out.
fn statements(paddle: Paddle, records: Sale, played: [PlayedLot], at: Size) -> List<(Text, Bool)> {
  lot = records.lots[at]
  winner = played[at].outcome.winner
  (price, reserve) = (winner?.amount else 0, lot.reserve else 0)
  var left: Int = records.bidders[paddle].budget else 1_000_000
  for earlier in played[..at] {
    if earlier.outcome.winner is some(bid) and bid.paddle == paddle { left -= bid.amount }
  }

  mine = lot.written.bids.first_where(bid => bid.paddle == paddle)
  maximum = mine?.maximum else 0
  limit = min(maximum, left)
  taken = played[at].outcome.steps.filter(step => step.is_taken())
  my_best = taken.last_where(step => step.bid.paddle == paddle)?.bid.amount else 0
  next = price + step_over(price, records)
  (my_row, winners_row) = (
    lot.written.bids.find_where(bid => bid.paddle == paddle) else 0,
    lot.written.bids.find_where(bid => bid.paddle == winner?.paddle) else 0,
  )
  winner_was_earlier = mine is some(own)
    and lot.written.bids.any(
      bid => bid.paddle == winner?.paddle
        and (bid.received, winners_row) < (own.received, my_row)
        and bid.maximum >= price
    )
  [
    ("It sold for £{price.with_commas()}.", winner is not none),
    ("It was not sold", winner is none),
    ("was above your written maximum", maximum < lot.opening),
    ("That is above your written maximum", maximum < price),
    ("but only £{left.with_commas()} of your budget", left < maximum),
    ("That was below the opening price", limit < lot.opening),
    ("below the seller's reserve", max(limit, my_best) < reserve),
    ("we never bid past a budget", left < price <= maximum),
    ("in our book before yours", winner_was_earlier and price <= limit),
    ("You held the bid until", taken.last()?.before?.paddle == paddle),
    ("£{next.with_commas()}, which is more than we could bid", next > limit),
    ("was later outbid", 0 < my_best < price),
    (
      "because only £{left.with_commas()} of",
      lot.live.any(bid => bid.paddle == paddle and bid.amount > left),
    ),
  ]
}

test "each lost lot is in the note, and what's said of it is true" {
  var times_said = List.filled(13, 0)
  for seed in 0..sales_per_test {
    records = random_sale(seed)
    played = replay.play(records)
    for reader in 1..=4 {
      text = note_to(reader, records)
      var has_lost = false
      for at, lot in records.lots {
        (_, rest) = text.cut_text("Lot {lot.number}: {lot.title}\n")
        paddles = lot.written.bids.map(bid => bid.paddle) + lot.live.map(bid => bid.paddle)
        expect (rest is not none)
          == (paddles.has(reader) and played[at].outcome.winner?.paddle != reader)
        (paragraph, _) = (rest else continue).cut('\n')
        has_lost = true
        for kind, (words, is_true) in statements(reader, records, played, at) {
          if not paragraph.contains(words) { continue }
          expect (seed, paragraph, words, is_true) == (seed, paragraph, words, true)
          times_said[kind] += 1
        }
      }

      expect disclosure.disappointed(played).has(reader) == has_lost
    }
  }

  // A sentence that's reworded would otherwise go unchecked.
  expect not times_said.has(0)
}
