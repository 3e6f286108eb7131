// Changes the secrets of thousands of small sales, and checks that the notes stay the same.
import random
import ./bidding { Paddle }
import ./book { WrittenBid }
import ./disclosure
import ./note
import ./random_sales { random_sale, sales_per_test }
import ./replay
import ./sale { Sale }
import ./samples
import ./prices

fn note_to(paddle: Paddle, records: Sale) -> Text {
  note.draft(disclosure.account_for(paddle, records, replay.play(records)))
}

test "a note doesn't change if everyone else is renamed" {
  has_log = each(false, true)
  for seed in 0..sales_per_test {
    records = random_sale(seed, has_log)
    reader = 1 + seed % 4
    var renamed = copy records
    for paddle, edit bidder in renamed.bidders {
      if paddle != reader { bidder.name = "Someone Else" }
    }

    expect note_to(reader, renamed) == note_to(reader, records)
  }
}

// A maximum is unspent if it won its lot, or if a budget stopped the house short of it. Someone who
// won by bidding past it in person has spent it.
test "nobody else's note changes if an unspent maximum is raised" {
  for seed in 0..sales_per_test {
    records = random_sale(seed)
    keen = 1 + seed % 4
    var raised = copy records
    for at, played in replay.play(records) {
      var bids = copy records.lots[at].written.bids
      edit bid = bids.last_where(each => each.paddle == keen) else continue
      has_won =
        played.outcome.winner is some(won) and won.paddle == keen and won.amount <= bid.maximum
      was_held_back = played.auction.budget_left(keen) is some(left) and left <= bid.maximum
      if has_won or was_held_back { bid.maximum += 1 + seed }
      raised.lots[at].written = samples.book_of(bids)
    }

    for reader in 1..=4 {
      if reader != keen { expect note_to(reader, raised) == note_to(reader, records) }
    }
  }
}

test "a raise that the winner didn't need changes no step, and nobody else's note" {
  for seed in 0..sales_per_test {
    records = random_sale(seed)
    played = replay.play(records)
    var raised = copy records
    for at, edit lot in raised.lots {
      if played[at].outcome.winner is some(won) and won.channel is :written {
        lot.written.add(WrittenBid {
          paddle: won.paddle,
          maximum: 7777,
          received: Moment.epoch() + 9h,
        })
      }
    }

    expect replay.play(raised).map(lot => lot.outcome) == played.map(lot => lot.outcome)
    for reader in 1..=4 { expect note_to(reader, raised) == note_to(reader, records) }
  }
}

// What the reader saw for themselves: how each lot ended, and how their live bids were answered.
// Only a log says what bid stood then, and whether they held the bid just before the last one.
fn witnessed(reader: Paddle, records: Sale) -> Text {
  var seen = ""
  for played in replay.play(records) {
    for step in played.outcome.steps {
      if step.bid.paddle == reader and step.bid.channel is not :written {
        seen.add("{step.move} {step.before is none}, ")
        if records.has_log { seen.add("at {step.before?.amount else 0}, ") }
      }
    }

    if played.outcome.winner is some(bid) {
      seen.add("sold {bid.amount} {bid.channel} {bid.paddle == reader}")
    }

    if records.has_log { seen.add(" {played.outcome.underbidder() == reader}") }
    seen.add("\n")
  }

  seen
}

type Secret = reserve | budget | maximum

fn redraw(secret: Secret, edit records: Sale, owner: Paddle, edit rng: random.Rng) {
  at = rng.below(records.lots.size)
  match secret {
    :reserve => records.lots[at].reserve = random_sales.some_reserve(edit rng)
    :budget => records.bidders[owner].budget = random_sales.some_budget(edit rng)
    :maximum => {
      var bids = copy records.lots[at].written.bids
      edit bid = bids.last_where(each => each.paddle == owner) else return
      (maximum, received) = (random_sales.some_amount(edit rng), bid.received)
      bid.maximum = maximum

      // An earlier row has to go if this one no longer raises it.
      bids.retain(row => row.paddle != owner or row.received == received or row.maximum < maximum)
      records.lots[at].written = samples.book_of(bids)
    }
  }
}

test "a note tells no more of a reserve, a budget or a maximum than its reader witnessed" {
  secret = each(Secret.all)
  has_log = each(false, true)
  var compared = 0
  for seed in 0..sales_per_test {
    records = random_sale(seed, has_log)
    var rng = random.new(-1 - seed)
    for reader in 1..=4 {
      var changed = copy records
      redraw(secret, edit changed, owner: 1 + reader % 4, rng: edit rng)
      if changed == records or witnessed(reader, changed) != witnessed(reader, records) { continue }
      expect (seed, note_to(reader, changed)) == (seed, note_to(reader, records))
      compared += 1
    }
  }

  expect compared >= sales_per_test
}

// Ann loses each of these lots, and `secret` is Bo's maximum or budget.
fn sale_with_unspent(secret: prices.Amount, way: Int) -> Sale {
  match way {
    0 => samples.sale_of([samples.lot([(2, secret), (1, 800)])])
    1 => samples.sale_of([samples.lot([(1, 700), (2, secret)])])
    2 => samples.sale_of([samples.lot([(2, secret)], [(1, 550), (3, 9000)])])
    3 => samples.sale_of([samples.lot([(2, secret), (1, 700), (3, 900)])], [(2, 600)])
    4 => samples.sale_with_log([
      samples.logged([(1, 700), (2, secret)], [(3, 500), (2, 600), (1, 700), (2, 800)]),
    ])
    5 => samples.sale_of([samples.lot([(2, 600), (1, 500), (1, 700), (2, secret)])])
    else => samples.sale_of([samples.lot([(2, 9000), (1, 800)])], [(2, secret)])
  }
}

// The proof would say little if few sales met its conditions.
test "the proof covers a limit that won, was jumped over or was held back" {
  way = each(0..7)
  (a, b) = (sale_with_unspent(800, way), sale_with_unspent(7777, way))
  claim has_same_catalogue(a, b) and has_same_affairs(1, a, b)
  claim unspent.sales_differ_only_in_unspent(play(a), play(b))
  expect note_to(1, a) == note_to(1, b)
}
