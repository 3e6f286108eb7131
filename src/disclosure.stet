// What one bidder may be told: their own bids, and what anyone in the saleroom heard. A note is
// written from an Account and nothing else, so keep other people's names and limits, and the
// sellers' reserves, out of these types.
import ./bidding { Channel, Order, Paddle, Step }
import ./prices { Amount }
import ./replay { PlayedLot }
import ./sale { Lot, Sale }

// How a lot sold. `next` is what the next bid would have been.
pub data Hammer { price: Amount, channel: Channel, next: Int }

// How the standing bid kept an offer from being taken.
pub type Obstacle = too_low | already_leading

// What became of an offer. Only a log says what standing bid the room heard. Without one, the
// replay's figure may be the reserve, or a maximum that was never bid.
pub type Answer =
  | taken
  | over_budget
  | below_opening
  | blocked_with_log(Obstacle, standing: Amount)
  | blocked_without_log(Obstacle)

// One of the bidder's own live bids.
pub data Offer { amount: Amount, channel: Channel, answer: Answer }

pub data Loss {
  number: Text,
  title: Text,
  opening: Amount,
  hammer: Hammer?,
  maximum: Amount?,
  raised_from: Amount? = none,  // Their first maximum, if they raised it.
  budget_left: Int?,
  offers: List<Offer>,
  // A live bid won at a price that their written bid could pay, and they didn't hold the bid just
  // before it. That happens only with a log.
  was_passed_over: Bool = false,
}

pub data Purchase { number: Text, title: Text, price: Amount }

pub data Account {
  house: Text,
  sale_title: Text,
  currency: Text,
  name: Text,
  losses: List<Loss> = [],
  purchases: List<Purchase> = [],
}

// Those who bid on this lot and didn't get it. Someone who bid more than once is repeated.
pub fn losers(played: PlayedLot) -> List<Paddle> {
  claim every paddle: Paddle { result.has(paddle) == has_lost(paddle, played) }

  bidders =
    played.auction.book.map(order => order.paddle) + played.auction.calls.map(call => call.paddle)
  bidders.filter(paddle => played.outcome.winner?.paddle != paddle)
}

// Everyone who lost a lot, by paddle number.
pub fn disappointed(played: [PlayedLot]) -> List<Paddle> {
  claim every paddle: Paddle {
    result.has(paddle) == any lot in played { has_lost(paddle, lot) }
  }

  Set.of(played.flat_map(lot => losers(lot))).keys().sorted()
}

pub fn account_for(paddle: Paddle, records: Sale, played: [PlayedLot]) -> Account {
  require played.size == records.lots.size

  claim records.bidders.get(paddle) is some(bidder) and result.name == bidder.name
  claim result.house == records.house
    and result.sale_title == records.title
    and result.currency == records.currency

  // It has each lot that they lost or bought, in order, with the facts as they were.
  claim are_losses(result.losses, paddle, records.lots, played, played.size)
  claim are_purchases(result.purchases, paddle, records.lots, played, played.size)

  var losses = List<Loss>(), purchases = List<Purchase>()
  for at, lot in records.lots {
    // Both lists are complete for the lots so far.
    invariant are_losses(losses, paddle, records.lots, played, at)
      and are_purchases(purchases, paddle, records.lots, played, at)

    if played[at].outcome.winner is some(bid) and bid.paddle == paddle {
      purchases.push(Purchase { number: lot.number, title: lot.title, price: bid.amount })
    } else if lot.has_bid_from(paddle) {
      losses.push(loss_for(paddle, lot, played[at]))
    }
  }

  Account {
    house: records.house,
    sale_title: records.title,
    currency: records.currency,
    name: records.name_of(paddle),
    losses,
    purchases,
  }
}

fn loss_for(paddle: Paddle, lot: Lot, played: PlayedLot) -> Loss {
  // Each fact is true, and the only maximums among them are the bidder's own.
  claim is_true_loss(result, paddle, lot, played)

  auction = played.auction
  own = auction.latest_order(paddle)
  Loss {
    number: lot.number,
    title: lot.title,
    opening: lot.opening,
    hammer: played.outcome.winner.map(bid => {
      Hammer { price: bid.amount, channel: bid.channel, next: auction.terms.asking(bid.amount) }
    }),
    maximum: own?.maximum,
    raised_from: auction.raised_from(paddle),
    budget_left: auction.budget_left(paddle),
    offers: played.outcome.steps.filter_map(step => offer_by(paddle, step, auction.is_logged)),
    was_passed_over: played.outcome.winner is some(bid)
      and bid.channel is not :written
      and own is some(order)
      and order.limit() >= bid.amount
      and played.outcome.underbidder() != paddle,
  }
}

fn offer_by(paddle: Paddle, step: Step, is_logged: Bool) -> Offer? {
  if step.bid.paddle != paddle or step.bid.channel is :written { return none }
  Offer { amount: step.bid.amount, channel: step.bid.channel, answer: answer_to(step, is_logged) }
}

fn answer_to(live: Step, is_logged: Bool) -> Answer {
  :refused(reason) = live.move else return :taken
  match (reason, live.before) {
    (:over_budget, _) => :over_budget
    (:too_low, none) => :below_opening
    (:too_low, some(standing)) => blocked(:too_low, standing.amount, is_logged)
    (:already_leading, some(standing)) => blocked(:already_leading, standing.amount, is_logged)
    (:already_leading, none) | (:over_maximum, _) | (:wrong_price, _) =>
      panic("the bidding never refuses a live bid like that")
  }
}

fn blocked(obstacle: Obstacle, standing: Amount, is_logged: Bool) -> Answer {
  if is_logged { :blocked_with_log(obstacle, standing) } else { :blocked_without_log(obstacle) }
}

// The rules, as the claims above use them.

pub spec fn has_lost(paddle: Paddle, played: PlayedLot) -> Bool {
  did_bid = (any order in played.auction.book { order.paddle == paddle })
    or any call in played.auction.calls { call.paddle == paddle }
  did_bid and played.outcome.winner?.paddle != paddle
}

pub spec fn live_steps(paddle: Paddle, steps: [Step]) -> [Step] {
  steps.filter(step => step.bid.paddle == paddle and step.bid.channel is not :written)
}

pub spec fn is_true_offer(offer: Offer, step: Step, is_logged: Bool) -> Bool {
  offer.amount == step.bid.amount and offer.channel == step.bid.channel and match offer.answer {
    :taken => step.is_taken()
    :over_budget => step.move is :refused(:over_budget)
    :below_opening => step.move is :refused(:too_low) and step.before is none
    :blocked_with_log(obstacle, standing) =>
      is_logged and is_true_obstacle(obstacle, step) and step.before?.amount == standing
    :blocked_without_log(obstacle) =>
      not is_logged and is_true_obstacle(obstacle, step) and step.before is not none
  }
}

pub spec fn is_true_obstacle(obstacle: Obstacle, step: Step) -> Bool {
  match obstacle {
    :too_low => step.move is :refused(:too_low)
    :already_leading => step.move is :refused(:already_leading)
  }
}

pub spec fn are_offers(offers: [Offer], paddle: Paddle, played: PlayedLot) -> Bool {
  own = live_steps(paddle, played.outcome.steps)
  offers.size == own.size
    and every at, offer in offers { is_true_offer(offer, own[at], played.auction.is_logged) }
}

pub spec fn is_true_loss(loss: Loss, paddle: Paddle, lot: Lot, played: PlayedLot) -> Bool {
  loss.number == lot.number
    and loss.title == lot.title
    and loss.opening == lot.opening
    and loss.hammer?.price == played.outcome.winner?.amount
    and loss.hammer?.channel == played.outcome.winner?.channel
    and (if loss.hammer is some(hammer) {
      hammer.next == played.auction.terms.asking(hammer.price)
    })
    and has_true_maximums(loss, paddle, played.auction.book)
    and loss.budget_left == played.auction.budget_left(paddle)
    and are_offers(loss.offers, paddle, played)
    and loss.was_passed_over == is_passed_over(paddle, played)
}

// It has their latest maximum, and their first if that was another.
pub spec fn has_true_maximums(loss: Loss, paddle: Paddle, book: [Order]) -> Bool {
  first = book.first_where(order => order.paddle == paddle)?.maximum
  latest = book.last_where(order => order.paddle == paddle)?.maximum
  loss.maximum == latest and loss.raised_from == if first == latest { none } else { first }
}

pub spec fn is_passed_over(paddle: Paddle, played: PlayedLot) -> Bool {
  winner = played.outcome.winner else return false
  own = played.auction.book.last_where(order => order.paddle == paddle) else return false
  winner.channel is not :written
    and own.allows(winner.amount)
    and played.outcome.underbidder() != paddle
}

// Which of the first `count` lots this bidder bid on and didn't get.
pub spec fn lots_lost(paddle: Paddle, lots: [Lot], played: [PlayedLot], count: Int) -> [Int] {
  range_list(0, count).filter(
    at => lots.get(at) is some(lot)
      and lot.has_bid_from(paddle)
      and played.get(at)?.outcome.winner?.paddle != paddle
  )
}

pub spec fn lots_bought(paddle: Paddle, played: [PlayedLot], count: Int) -> [Int] {
  range_list(0, count).filter(at => played.get(at)?.outcome.winner?.paddle == paddle)
}

pub spec fn are_losses(
  losses: [Loss],
  paddle: Paddle,
  lots: [Lot],
  played: [PlayedLot],
  count: Int,
) -> Bool {
  lost = lots_lost(paddle, lots, played, count)
  losses.size == lost.size and every nth, at in lost {
    0 <= at < min(lots.size, played.size)
      and is_true_loss(losses[nth], paddle, lots[at], played[at])
  }
}

pub spec fn are_purchases(
  purchases: [Purchase],
  paddle: Paddle,
  lots: [Lot],
  played: [PlayedLot],
  count: Int,
) -> Bool {
  bought = lots_bought(paddle, played, count)
  purchases.size == bought.size and every nth, at in bought {
    0 <= at < min(lots.size, played.size)
      and purchases[nth].number == lots[at].number
      and purchases[nth].title == lots[at].title
      and purchases[nth].price == played[at].outcome.winner?.amount
  }
}
