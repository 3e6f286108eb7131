// Plays a sale's lots in order, and carries each budget from one to the next.
import ./bidding { Auction, Bid, Call, Order, Outcome, Paddle }
import ./prices { Terms }
import ./sale { Lot, Sale }

// Every step of a sale is kept in memory, and this many take up to 500 MB. No saleroom could call
// them all, so a sale that needs more has a mistake in its records.
pub const max_sale_steps = 10_000_000

pub data PlayedLot { auction: Auction, outcome: Outcome }

// The sale passed its limit during the lot with this number.
pub data TooManySteps { lot: Text, max_steps: Size }

pub fn TooManySteps.describe(self) -> Text {
  "by lot {@lot} the bidding takes more than {@max_steps.with_commas()} steps, which is too many to "
    + "replay. Check the maximums in written.csv, and the steps in increments.csv"
}

pub fn play(sale: Sale, max_steps: Size = max_sale_steps) -> List<PlayedLot> {
  claim terminates
  claim if succeeds { result.size == sale.lots.size }
  claim if succeeds {
    every lot in result { lot.auction.is_fair_outcome(lot.outcome) }
  }

  claim if succeeds {
    every lot in result { lot.auction.is_whole_run(lot.outcome.steps) }
  }

  claim if succeeds {
    every at, lot in result { is_prepared(lot.auction, sale, sale.lots[at], result[..at]) }
  }

  // No records can make the replay fill the memory.
  claim if succeeds { step_count(result) <= max_steps }

  // Nobody's bill is more than their budget.
  claim every paddle: Paddle {
    if succeeds and sale.budget_of(paddle) is some(budget) { bill(paddle, result) <= budget }
  }

  // Nobody loses to a written bid that was received after theirs, at a price that they could pay.
  claim if succeeds {
    every at, lot in result {
      if lot.outcome.winner is some(winner) and winner.channel is :written {
        passes_nobody_over(winner, sale, sale.lots[at], result[..at])
      }
    }
  }

  // No written bid loses while it could have paid a step price above the hammer price.
  claim if succeeds {
    every at, lot in result {
      if lot.outcome.winner is some(winner) {
        leaves_no_step_unbid(winner, sale, sale.lots[at], result[..at])
      }
    }
  }

  var played = List<PlayedLot>(), spent = Map<Paddle, Int>(), steps_left: Size = max_steps
  for done, lot in sale.lots {
    invariant played.size == done
    invariant step_count(played) + steps_left == max_steps
    invariant every each in played { each.auction.is_fair_outcome(each.outcome) }
    invariant every each in played { each.auction.is_whole_run(each.outcome.steps) }
    invariant every at, each in played {
      is_prepared(each.auction, sale, sale.lots[at], played[..at])
    }

    invariant every paddle: Paddle {
      if sale.budget_of(paddle) is some(budget) {
        (spent.get(paddle) else 0) == bill(paddle, played) <= budget
      }
    }

    auction = prepare(sale, lot, spent)
    outcome = auction.run(steps_left) else fail TooManySteps { lot: lot.number, max_steps }
    steps_left -= outcome.steps.size
    if outcome.winner is some(winner) and sale.budget_of(winner.paddle) is not none {
      spent.get_or_insert(winner.paddle, 0) += winner.amount
    }

    played.push(PlayedLot { auction, outcome })
  }

  played
}

fn budget_left(sale: Sale, spent: Map<Paddle, Int>, paddle: Paddle) -> Int? {
  (try sale.budget_of(paddle)) - (spent.get(paddle) else 0)
}

fn prepare(sale: Sale, lot: Lot, spent: Map<Paddle, Int>) -> Auction {
  Auction {
    terms: Terms { opening: lot.opening, reserve: lot.reserve, increments: sale.increments },
    book: lot.written.bids.map(bid => Order {
      paddle: bid.paddle,
      maximum: bid.maximum,
      budget_left: budget_left(sale, spent, bid.paddle),
    }),
    calls: lot.calls.map(bid => Call {
      paddle: bid.paddle,
      amount: bid.amount,
      channel: bid.channel,
      budget_left: budget_left(sale, spent, bid.paddle),
    }),
    is_logged: sale.has_log,
  }
}

// The rules, as the claims above use them.

pub spec fn step_count(lots: [PlayedLot]) -> Int { lots.sum(lot => lot.outcome.steps.size) }

pub spec fn bill(paddle: Paddle, lots: [PlayedLot]) -> Int {
  lots.sum(lot => if lot.outcome.winner is some(bid) and bid.paddle == paddle {
    bid.amount
  } else {
    0
  })
}

pub spec fn is_left(left: Int?, sale: Sale, paddle: Paddle, earlier: [PlayedLot]) -> Bool {
  budget = sale.budget_of(paddle) else return left is none
  left is some(amount) and amount == budget - bill(paddle, earlier)
}

// The auction has just this lot's prices and bids, with each budget as the earlier lots left it.
pub spec fn is_prepared(auction: Auction, sale: Sale, lot: Lot, earlier: [PlayedLot]) -> Bool {
  auction.terms.opening == lot.opening
    and auction.terms.reserve == lot.reserve
    and auction.terms.increments == sale.increments
    and auction.is_logged == sale.has_log
    and auction.book.size == lot.written.bids.size
    and auction.calls.size == lot.calls.size
    and (every at, order in auction.book {
      order.paddle == lot.written.bids[at].paddle
        and order.maximum == lot.written.bids[at].maximum
        and is_left(order.budget_left, sale, order.paddle, earlier)
    })
    and every at, call in auction.calls {
      call.paddle == lot.calls[at].paddle
        and call.amount == lot.calls[at].amount
        and call.channel == lot.calls[at].channel
        and is_left(call.budget_left, sale, call.paddle, earlier)
    }
}

pub spec fn is_replay(played: [PlayedLot], records: Sale) -> Bool {
  played.size == records.lots.size and every at, lot in played {
    is_prepared(lot.auction, records, records.lots[at], played[..at])
      and lot.auction.is_fair_outcome(lot.outcome)
  }
}

// The winner had left a maximum that covers the price by the time of any written bid that could pay
// it. Each of a client's rows counts, so a raise neither loses their place nor takes anyone else's.
pub spec fn passes_nobody_over(winner: Bid, sale: Sale, lot: Lot, earlier: [PlayedLot]) -> Bool {
  every lost in lot.written.bids {
    winner.amount > lost.maximum
      or (sale.budget_of(lost.paddle) is some(budget)
        and bill(lost.paddle, earlier) + winner.amount > budget)
      or any won in lot.written.bids {
        won.paddle == winner.paddle
          and won.maximum >= winner.amount
          and won.received <= lost.received
      }
  }
}

// Each step price above the winner's is over the maximum or the budget of each written bid that
// lost.
pub spec fn leaves_no_step_unbid(winner: Bid, sale: Sale, lot: Lot, earlier: [PlayedLot]) -> Bool {
  every lost in lot.written.bids {
    every price in winner.amount + 1..=lost.maximum {
      if lost.paddle != winner.paddle and sale.increments.is_step_price(price) {
        sale.budget_of(lost.paddle) is some(budget) and bill(lost.paddle, earlier) + price > budget
      }
    }
  }
}
