// What one bidder may be told: their own bids, and what anyone in the saleroom heard. A note is
// written from an Account and nothing else, so keep other people's names and limits, and the
// sellers' reserves, out of these types.
import ./bidding { Channel, Order, Paddle, Refusal, Step }
import ./prices { Amount }
import ./replay { PlayedLot }
import ./sale { Lot, Sale }

// How a lot sold. `next` is what the next bid would have been.
pub data Hammer { price: Amount, channel: Channel, next: Int }

// One of the bidder's own live bids, and the price that stood when they made it.
pub data Offer { amount: Amount, channel: Channel, stood_at: Amount?, refusal: Refusal? }

pub data Loss {
  number: Text,
  title: Text,
  opening: Amount,
  hammer: Hammer?,
  maximum: Amount?,
  budget_left: Int?,
  offers: List<Offer>,
}

pub data Purchase { number: Text, title: Text, price: Amount }

pub data Account {
  house: Text,
  sale_title: Text,
  currency: Text,
  name: Text,
  losses: List<Loss> = [],
  purchases: List<Purchase> = [],
}

// Those who bid on this lot and didn't get it. Someone who bid more than once is repeated.
pub fn losers(played: PlayedLot) -> List<Paddle> {
  bidders =
    played.auction.book.map(order => order.paddle) + played.auction.calls.map(call => call.paddle)
  bidders.filter(paddle => played.outcome.winner?.paddle != paddle)
}

// Everyone who lost a lot, by paddle number.
pub fn disappointed(played: [PlayedLot]) -> List<Paddle> {
  Set.of(played.flat_map(lot => losers(lot))).keys().sorted()
}

pub fn account_for(paddle: Paddle, records: Sale, played: [PlayedLot]) -> Account {
  claim records.bidders.get(paddle) is some(bidder) and result.name == bidder.name

  var losses = List<Loss>(), purchases = List<Purchase>()
  for at, lot in records.lots {
    if played[at].outcome.winner is some(bid) and bid.paddle == paddle {
      purchases.push(Purchase { number: lot.number, title: lot.title, price: bid.amount })
    } else if lot.has_bid_from(paddle) {
      losses.push(loss_for(paddle, lot, played[at]))
    }
  }

  Account {
    house: records.house,
    sale_title: records.title,
    currency: records.currency,
    name: records.name_of(paddle),
    losses,
    purchases,
  }
}

fn loss_for(paddle: Paddle, lot: Lot, played: PlayedLot) -> Loss {
  // The only maximum that's passed on is the bidder's own.
  claim if result.maximum is some(maximum) {
    any order in played.auction.book { order.paddle == paddle and order.maximum == maximum }
  }

  claim result.hammer?.price == played.outcome.winner?.amount

  auction = played.auction
  Loss {
    number: lot.number,
    title: lot.title,
    opening: lot.opening,
    hammer: played.outcome.winner.map(bid => {
      Hammer { price: bid.amount, channel: bid.channel, next: auction.terms.asking(bid.amount) }
    }),
    maximum: auction.book.first_where(order => order.paddle == paddle)?.maximum,
    budget_left: auction.budget_left(paddle),
    offers: played.outcome.steps.filter_map(step => offer_by(paddle, step)),
  }
}

fn offer_by(paddle: Paddle, step: Step) -> Offer? {
  if step.bid.paddle != paddle or step.bid.channel is :written { return none }
  Offer {
    amount: step.bid.amount,
    channel: step.bid.channel,
    stood_at: step.before?.amount,
    refusal: if step.move is :refused(reason) { reason } else { none },
  }
}
