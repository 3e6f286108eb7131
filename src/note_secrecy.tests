// Changes the secrets of thousands of small sales, and checks that the notes stay the same.
import ./bidding { Paddle }
import ./disclosure
import ./note
import ./random_sales { random_sale, sales_per_test }
import ./replay
import ./sale { Sale }
import ./samples

fn note_to(paddle: Paddle, records: Sale) -> Text {
  note.draft(disclosure.account_for(paddle, records, replay.play(records)))
}

test "a note doesn't change if everyone else is renamed" {
  for seed in 0..sales_per_test {
    records = random_sale(seed)
    reader = 1 + seed % 4
    var renamed = copy records
    for paddle, edit bidder in renamed.bidders {
      if paddle != reader { bidder.name = "Someone Else" }
    }

    expect note_to(reader, renamed) == note_to(reader, records)
  }
}

// A maximum is unspent if it won its lot, or if a budget stopped the house short of it. Someone who
// won by bidding past it in person has spent it.
test "nobody else's note changes if an unspent maximum is raised" {
  for seed in 0..sales_per_test {
    records = random_sale(seed)
    keen = 1 + seed % 4
    var raised = copy records
    for at, played in replay.play(records) {
      var bids = copy records.lots[at].written.bids
      edit bid = bids.first_where(each => each.paddle == keen) else continue
      has_won =
        played.outcome.winner is some(won) and won.paddle == keen and won.amount <= bid.maximum
      was_held_back = played.auction.budget_left(keen) is some(left) and left <= bid.maximum
      if has_won or was_held_back { bid.maximum += 1 + seed }
      raised.lots[at].written = samples.book_of(bids)
    }

    for reader in 1..=4 {
      if reader != keen { expect note_to(reader, raised) == note_to(reader, records) }
    }
  }
}
