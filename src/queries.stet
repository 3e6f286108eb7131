// Checks the replay of each lot against its recorded result, and works out whose notes must wait.
import ./bidding { Paddle }
import ./replay { PlayedLot }
import ./sale { Lot, Recorded, Sale }

pub type Reason =
  | differs      // The buyer, the price or whether it sold isn't as recorded.
  | refused_row  // One of the log's written rows was refused.
  | left_unsold  // It's unsold, although a written bid could have bought it.

// A lot is known here by its position in the sale.
pub data Audit {
  queried: Map<Size, List<Reason>>,
  // Everyone whose note is held, with their queried lots in sale order.
  held: Map<Paddle, List<Size>>,
}

pub fn audit(records: Sale, played: [PlayedLot]) -> Audit {
  require played.size == records.lots.size

  claim every at, lot in records.lots { result.queried.has(at) == is_queried(lot, played[at]) }

  // A note is held just for the queried lots that its reader bid on or is recorded as buying.
  claim every paddle: Paddle {
    result.held.has(paddle)
      == any at, lot in records.lots { is_queried(lot, played[at]) and is_party(paddle, lot) }
  }

  var queried = Map<Size, List<Reason>>(), held = Map<Paddle, List<Size>>()
  for at, lot in records.lots {
    reasons = reasons_to_query(lot, played[at])
    if reasons.is_empty() { continue }
    queried[at] = reasons
    for paddle in parties(lot) {
      edit lots = held.get_or_insert(paddle, [])
      if lots.last() != at { lots.push(at) }
    }
  }

  Audit { queried, held }
}

// Those who bid on this lot, and its recorded buyer. Someone may be repeated.
pub fn parties(lot: Lot) -> List<Paddle> {
  claim every paddle: Paddle { result.has(paddle) == is_party(paddle, lot) }

  var paddles = lot.written.bids.map(bid => bid.paddle) + lot.calls.map(bid => bid.paddle)
  if lot.recorded?.buyer() is some(buyer) { paddles.push(buyer) }
  paddles
}

fn reasons_to_query(lot: Lot, played: PlayedLot) -> List<Reason> {
  claim result.is_empty() == not is_queried(lot, played)
  claim if lot.recorded is some(recorded) {
    result.has(:differs) == not agrees(played, recorded)
      and result.has(:refused_row) == has_refused_row(played)
      and result.has(:left_unsold) == is_left_unsold(lot, played)
  }

  recorded = lot.recorded else return []
  replayed: Recorded = if played.outcome.winner is some(bid) {
    :sold(bid.paddle, bid.amount)
  } else {
    :unsold
  }

  var reasons = List<Reason>()
  if replayed != recorded { reasons.push(:differs) }
  if played.outcome.steps.any(step => step.bid.channel is :written and not step.is_taken()) {
    reasons.push(:refused_row)
  }

  least = max(lot.opening, lot.reserve else 0)
  if replayed is :unsold and played.auction.book.any(order => order.limit() >= least) {
    reasons.push(:left_unsold)
  }

  reasons
}

// The rules, as the claims above use them.

pub spec fn is_queried(lot: Lot, played: PlayedLot) -> Bool {
  lot.recorded is some(recorded)
    and (not agrees(played, recorded) or has_refused_row(played) or is_left_unsold(lot, played))
}

pub spec fn has_refused_row(played: PlayedLot) -> Bool {
  any step in played.outcome.steps { step.bid.channel is :written and step.move is :refused(_) }
}

pub spec fn is_left_unsold(lot: Lot, played: PlayedLot) -> Bool {
  played.outcome.winner is none and any order in played.auction.book {
    order.allows(lot.opening) and order.allows(lot.reserve else 0)
  }
}

pub spec fn is_party(paddle: Paddle, lot: Lot) -> Bool {
  lot.has_bid_from(paddle) or (lot.recorded is some(:sold(buyer, _)) and buyer == paddle)
}

pub spec fn agrees(played: PlayedLot, recorded: Recorded) -> Bool {
  match recorded {
    :unsold => played.outcome.winner is none
    :sold(buyer, price) =>
      played.outcome.winner is some(bid) and bid.paddle == buyer and bid.amount == price
  }
}
