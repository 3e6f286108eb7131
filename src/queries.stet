// Checks the replay of each lot against its recorded result, and works out whose notes must wait.
import ./bidding { Paddle }
import ./replay { PlayedLot }
import ./sale { Lot, Recorded, Sale }

pub type Reason = differs

// A lot is known here by its position in the sale.
pub data Audit {
  queried: Map<Size, List<Reason>>,
  // Everyone whose note is held, with their queried lots in sale order.
  held: Map<Paddle, List<Size>>,
}

pub fn audit(records: Sale, played: [PlayedLot]) -> Audit {
  require played.size == records.lots.size

  claim every at, lot in records.lots { result.queried.has(at) == is_queried(lot, played[at]) }

  // A note is held just for the queried lots that its reader bid on or is recorded as buying.
  claim every paddle: Paddle {
    result.held.has(paddle)
      == any at, lot in records.lots { is_queried(lot, played[at]) and is_party(paddle, lot) }
  }

  var queried = Map<Size, List<Reason>>(), held = Map<Paddle, List<Size>>()
  for at, lot in records.lots {
    reasons = reasons_to_query(lot, played[at])
    if reasons.is_empty() { continue }
    queried[at] = reasons
    for paddle in parties(lot) {
      edit lots = held.get_or_insert(paddle, [])
      if lots.last() != at { lots.push(at) }
    }
  }

  Audit { queried, held }
}

// Those who bid on this lot, and its recorded buyer. Someone may be repeated.
pub fn parties(lot: Lot) -> List<Paddle> {
  claim every paddle: Paddle { result.has(paddle) == is_party(paddle, lot) }

  var paddles = lot.written.bids.map(bid => bid.paddle) + lot.calls.map(bid => bid.paddle)
  if lot.recorded?.buyer() is some(buyer) { paddles.push(buyer) }
  paddles
}

fn reasons_to_query(lot: Lot, played: PlayedLot) -> List<Reason> {
  claim result.is_empty() == not is_queried(lot, played)

  recorded = lot.recorded else return []
  replayed: Recorded = if played.outcome.winner is some(bid) {
    :sold(bid.paddle, bid.amount)
  } else {
    :unsold
  }

  var reasons = List<Reason>()
  if replayed != recorded { reasons.push(:differs) }
  reasons
}

// The rules, as the claims above use them.

pub spec fn is_queried(lot: Lot, played: PlayedLot) -> Bool {
  lot.recorded is some(recorded) and not agrees(played, recorded)
}

pub spec fn is_party(paddle: Paddle, lot: Lot) -> Bool {
  lot.has_bid_from(paddle) or (lot.recorded is some(:sold(buyer, _)) and buyer == paddle)
}

pub spec fn agrees(played: PlayedLot, recorded: Recorded) -> Bool {
  match recorded {
    :unsold => played.outcome.winner is none
    :sold(buyer, price) =>
      played.outcome.winner is some(bid) and bid.paddle == buyer and bid.amount == price
  }
}
