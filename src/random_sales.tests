// Small random sales, of three lots among paddles 1 to 4.
import random
import ./bidding { Bid, Paddle }
import ./book { WrittenBid }
import ./prices { Amount, Band, Increments }
import ./replay
import ./sale { Lot, Recorded, Sale }
import ./samples

pub const sales_per_test = 2000

// Amounts are few and close together, so that ties and near misses are common.
pub fn some_amount(edit rng: random.Rng) -> Amount {
  nudge = if rng.below(4) == 0 { rng.below(3) - 1 } else { 0 }
  400 + 50 * rng.below(14) + nudge
}

pub fn some_reserve(edit rng: random.Rng) -> Amount? {
  if rng.below(2) == 0 { some_amount(edit rng) } else { none }
}

// It's enough for about one lot, for about two, or for anything.
pub fn some_budget(edit rng: random.Rng) -> Amount? {
  match rng.below(4) {
    0 => some_amount(edit rng)
    1 => 600 + some_amount(edit rng)
    else => none
  }
}

fn some_increments(edit rng: random.Rng) -> Increments {
  steps: List<Amount> = [25, 50, 50, 100, 100, 150]
  var increments = Increments { first_step: steps[rng.below(steps.size)] }
  for from in [600, 750, 900] {
    if rng.below(3) == 0 {
      increments.bands.push(Band { from, step: steps[rng.below(steps.size)] })
    }
  }

  increments
}

fn some_lot(edit rng: random.Rng) -> Lot {
  var paddles: List<Paddle> = [1, 2, 3, 4]
  rng.shuffle(edit paddles)

  // With only three times, bids often share one, or are listed out of order.
  written = paddles[..rng.below(5)].map(paddle => WrittenBid {
    paddle,
    maximum: some_amount(edit rng),
    received: Moment.epoch() + 1h * rng.below(3),
  })

  live = List.filled_by(rng.below(6), _ => Bid {
    paddle: paddles[rng.below(4)],
    amount: some_amount(edit rng),
    channel: if rng.below(2) == 0 { :room } else { :telephone },
  })

  Lot {
    ..samples.lot([]),
    opening: 400 + 50 * rng.below(5),
    reserve: some_reserve(edit rng),
    written: samples.book_of(written),
    calls: live,
  }
}

// Makes some of the bids raises, by adding earlier and lower rows for their clients.
fn with_earlier_rows(edit rng: random.Rng, bids: [WrittenBid]) -> List<WrittenBid> {
  var rows = List<WrittenBid>()
  for bid in bids {
    var row = bid
    rows.push(row)
    while row.maximum > 200 and rng.below(3) == 0 {
      row.maximum -= 50 * (1 + rng.below(4))
      row.received -= 1h * (1 + rng.below(2))
      rows.push(row)
    }
  }

  rows
}

fn sale_without_log(seed: Int) -> Sale {
  var rng = random.new(seed)
  var records = samples.sale_of(List.filled_by(3, _ => some_lot(edit rng)))
  records.increments = some_increments(edit rng)
  for _, edit bidder in records.bidders { bidder.budget = some_budget(edit rng) }
  for edit lot in records.lots {
    lot.written = samples.book_of(with_earlier_rows(edit rng, lot.written.bids))
  }

  records
}

// A row that may come next in the log of the last lot. Most are at a right price.
fn some_row(edit rng: random.Rng, records: Sale) -> Bid {
  lot = records.lots[records.lots.size - 1]
  played = replay.play(records)[records.lots.size - 1]
  standing = played.outcome.standing(lot.calls.size)?.amount
  amount: Amount = match rng.below(8) {
    0 => some_amount(edit rng)
    1 => lot.reserve else lot.opening
    2 | 3 => standing else lot.opening
    else => played.auction.terms.asking(standing)
  }

  if rng.below(5) < 3 and rng.choice(lot.written.bids) is some(client) {
    return Bid { paddle: client.paddle, amount, channel: :written }
  }

  Bid {
    paddle: 1 + rng.below(4),
    amount,
    channel: if rng.below(2) == 0 { :room } else { :telephone },
  }
}

// Few written rows are refused and few results differ, so that many notes aren't held.
fn sale_with_log(seed: Int) -> Sale {
  var rng = random.new(-1 - seed), records = Sale { ..sale_without_log(seed), has_log: true }
  for at, lot in replace(edit records.lots, []) {
    records.lots.push(Lot { ..lot, calls: [] })
    for _ in 0..rng.below(14) {
      row = some_row(edit rng, records)
      records.lots[at].calls.push(row)
      is_taken = replay.play(records)[at].outcome.steps[records.lots[at].calls.size - 1].is_taken()
      if row.channel is :written and not is_taken and rng.below(30) > 0 {
        _ = records.lots[at].calls.pop()
      }
    }

    winner = replay.play(records)[at].outcome.winner
    records.lots[at].recorded = match (rng.below(40), winner) {
      (0, _) => Recorded.sold(1 + rng.below(4), winner?.amount else lot.opening)
      (1, some(bid)) => Recorded.sold(bid.paddle, some_amount(edit rng))
      (2, _) | (_, none) => Recorded.unsold
      (_, some(bid)) => Recorded.sold(bid.paddle, bid.amount)
    }
  }

  records
}

// A sale with a log has results too.
pub fn random_sale(seed: Int, has_log: Bool = false) -> Sale {
  if has_log { sale_with_log(seed) } else { sale_without_log(seed) }
}
