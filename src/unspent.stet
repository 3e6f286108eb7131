// What it means for two sales to differ only in limits that weren't spent. Only the secrecy proof
// needs this, and nothing here runs.
import ./bidding { Auction, Bid, Call, Order, Outcome, standing_after }
import ./prices { Terms }
import ./replay { PlayedLot }

pub spec fn sales_differ_only_in_unspent(a: [PlayedLot], b: [PlayedLot]) -> Bool {
  a.size == b.size and every at, lot in a {
    lots_differ_only_in_unspent(lot.auction, b[at].auction, lot.outcome)
  }
}

// `other` has the same prices and bids, apart from how much of each limit `outcome` left unspent.
// The winner's may be anything that covers the price. Anyone else's may be anything that gives the
// same yes or no to each price that came up. Each has to give the same answer to its own rows in a
// log.
pub spec fn lots_differ_only_in_unspent(
  auction: Auction,
  other: Auction,
  outcome: Outcome,
) -> Bool {
  auction.terms == other.terms
    and auction.is_logged == other.is_logged
    and auction.book.size == other.book.size
    and auction.calls.size == other.calls.size
    and (every at, call in auction.calls {
      twin = other.calls[at]
      call == Call { ..twin, budget_left: call.budget_left }
        and call.is_affordable() == twin.is_affordable()
    })
    and every at, order in auction.book {
      twin = other.book[at]
      is_untested = agree_on_prices_in_play(
        auction.terms,
        order,
        twin,
        standing_after(outcome.steps),
      )
        and every step in outcome.steps {
          agree_on_prices_in_play(auction.terms, order, twin, step.before)
        }

      order.paddle == twin.paddle
        and (both_cover(outcome.winner, order, twin) or is_untested)
        and every call in auction.calls { agree_on_logged_row(order, twin, call) }
    }
}

// They're the winner's, and both cover the hammer price.
pub spec fn both_cover(winner: Bid?, order: Order, twin: Order) -> Bool {
  winner is some(bid)
    and bid.paddle == order.paddle
    and order.allows(bid.amount)
    and twin.allows(bid.amount)
}

// They give the same yes or no to the standing price, the asking price and the reserve.
pub spec fn agree_on_prices_in_play(
  terms: Terms,
  order: Order,
  twin: Order,
  standing: Bid?,
) -> Bool {
  (asking, reserve) = (terms.asking(standing?.amount), terms.reserve)
  order.allows(asking) == twin.allows(asking)
    and (if reserve is some(price) { order.allows(price) == twin.allows(price) })
    and if standing is some(bid) { order.allows(bid.amount) == twin.allows(bid.amount) }
}

// If this is a log's written row for their client, they give it the same yes or no, both by the
// maximum and by the budget.
pub spec fn agree_on_logged_row(order: Order, twin: Order, call: Call) -> Bool {
  if call.channel is :written and call.paddle == order.paddle {
    (call.amount <= order.maximum) == (call.amount <= twin.maximum)
      and order.allows(call.amount) == twin.allows(call.amount)
  }
}
