// Small random sales, of three lots among paddles 1 to 4.
import random
import ./bidding { Bid, Paddle }
import ./book { WrittenBid }
import ./prices { Amount, Band, Increments }
import ./sale { Lot, Sale }
import ./samples

pub const sales_per_test = 2000

// Amounts are few and close together, so that ties and near misses are common.
pub fn some_amount(edit rng: random.Rng) -> Amount {
  nudge = if rng.below(4) == 0 { rng.below(3) - 1 } else { 0 }
  400 + 50 * rng.below(14) + nudge
}

pub fn some_reserve(edit rng: random.Rng) -> Amount? {
  if rng.below(2) == 0 { some_amount(edit rng) } else { none }
}

// It's enough for about one lot, for about two, or for anything.
pub fn some_budget(edit rng: random.Rng) -> Amount? {
  match rng.below(4) {
    0 => some_amount(edit rng)
    1 => 600 + some_amount(edit rng)
    else => none
  }
}

fn some_increments(edit rng: random.Rng) -> Increments {
  steps: List<Amount> = [25, 50, 50, 100, 100, 150]
  var increments = Increments { first_step: steps[rng.below(steps.size)] }
  for from in [600, 750, 900] {
    if rng.below(3) == 0 {
      increments.bands.push(Band { from, step: steps[rng.below(steps.size)] })
    }
  }

  increments
}

fn some_lot(edit rng: random.Rng) -> Lot {
  var paddles: List<Paddle> = [1, 2, 3, 4]
  rng.shuffle(edit paddles)

  // With only three times, bids often share one, or are listed out of order.
  written = paddles[..rng.below(5)].map(paddle => WrittenBid {
    paddle,
    maximum: some_amount(edit rng),
    received: Moment.epoch() + 1h * rng.below(3),
  })

  live = List.filled_by(rng.below(6), _ => Bid {
    paddle: paddles[rng.below(4)],
    amount: some_amount(edit rng),
    channel: if rng.below(2) == 0 { :room } else { :telephone },
  })

  Lot {
    ..samples.lot([]),
    opening: 400 + 50 * rng.below(5),
    reserve: some_reserve(edit rng),
    written: samples.book_of(written),
    calls: live,
  }
}

pub fn random_sale(seed: Int) -> Sale {
  var rng = random.new(seed)
  var records = samples.sale_of(List.filled_by(3, _ => some_lot(edit rng)))
  records.increments = some_increments(edit rng)
  for _, edit bidder in records.bidders { bidder.budget = some_budget(edit rng) }
  records
}
