// Checks the replay of each lot against its recorded result, and works out whose notes must wait.
part proofs/as_recorded

import ./bidding { Paddle }
import ./disclosure { Account, Loss, Purchase }
import ./replay { PlayedLot, is_replay }
import ./sale { Lot, Recorded, Sale }

pub type Reason =
  | differs      // The buyer, the price or whether it sold isn't as recorded.
  | refused_row  // One of the log's written rows was refused.
  | left_unsold  // It's unsold, although a written bid could have bought it.

// A lot is known here by its position in the sale.
pub data Audit {
  queried: Map<Size, List<Reason>>,
  // Everyone whose note is held, with their queried lots in sale order.
  held: Map<Paddle, List<Size>>,
}

pub fn audit(records: Sale, played: [PlayedLot]) -> Audit {
  require played.size == records.lots.size

  claim every at, lot in records.lots { result.queried.has(at) == is_queried(lot, played[at]) }

  // A note is held just for the queried lots that its reader bid on or is recorded as buying.
  claim every paddle: Paddle {
    result.held.has(paddle) == must_hold(paddle, records.lots, played)
  }

  claim every paddle: Paddle {
    (result.held.get(paddle) else []) == lots_held_for(paddle, records.lots, played, played.size)
  }

  var queried = Map<Size, List<Reason>>(), held = Map<Paddle, List<Size>>()
  for at, lot in records.lots {
    invariant every paddle: Paddle {
      (held.get(paddle) else []) == lots_held_for(paddle, records.lots, played, at)
    }

    reasons = reasons_to_query(lot, played[at])
    if reasons.is_empty() { continue }
    queried[at] = reasons
    hold(edit held, Set.of(parties(lot)), at)
  }

  Audit { queried, held }
}

fn hold(edit held: Map<Paddle, List<Size>>, paddles: Set<Paddle>, at: Size) {
  claim every paddle: Paddle {
    held.has(paddle) == ((old held).has(paddle) or paddles.has(paddle))
  }

  claim every paddle: Paddle {
    before = (old held).get(paddle) else []
    (held.get(paddle) else []) == if paddles.has(paddle) { before + [at] } else { before }
  }

  for paddle in paddles { held.get_or_insert(paddle, []).push(at) }
}

// Those who bid on this lot, and its recorded buyer. Someone may be repeated.
pub fn parties(lot: Lot) -> List<Paddle> {
  claim every paddle: Paddle { result.has(paddle) == is_party(paddle, lot) }

  var paddles = lot.written.bids.map(bid => bid.paddle) + lot.calls.map(bid => bid.paddle)
  if lot.recorded?.buyer() is some(buyer) { paddles.push(buyer) }
  paddles
}

fn reasons_to_query(lot: Lot, played: PlayedLot) -> List<Reason> {
  claim result.is_empty() == not is_queried(lot, played)
  claim if lot.recorded is some(recorded) {
    result.has(:differs) == not agrees(played, recorded)
      and result.has(:refused_row) == has_refused_row(played)
      and result.has(:left_unsold) == is_left_unsold(lot, played)
  }

  recorded = lot.recorded else return []
  replayed: Recorded = if played.outcome.winner is some(bid) {
    :sold(bid.paddle, bid.amount)
  } else {
    :unsold
  }

  var reasons = List<Reason>()
  if replayed != recorded { reasons.push(:differs) }
  if played.outcome.steps.any(step => step.bid.channel is :written and not step.is_taken()) {
    reasons.push(:refused_row)
  }

  least = max(lot.opening, lot.reserve else 0)
  if replayed is :unsold and played.auction.book.any(order => order.limit() >= least) {
    reasons.push(:left_unsold)
  }

  reasons
}

// The rules, as the claims above use them.

pub spec fn is_queried(lot: Lot, played: PlayedLot) -> Bool {
  lot.recorded is some(recorded)
    and (not agrees(played, recorded) or has_refused_row(played) or is_left_unsold(lot, played))
}

pub spec fn has_refused_row(played: PlayedLot) -> Bool {
  any step in played.outcome.steps { step.bid.channel is :written and step.move is :refused(_) }
}

pub spec fn is_left_unsold(lot: Lot, played: PlayedLot) -> Bool {
  played.outcome.winner is none and any order in played.auction.book {
    order.allows(lot.opening) and order.allows(lot.reserve else 0)
  }
}

pub spec fn is_party(paddle: Paddle, lot: Lot) -> Bool {
  lot.has_bid_from(paddle) or (lot.recorded is some(:sold(buyer, _)) and buyer == paddle)
}

pub spec fn must_hold(paddle: Paddle, lots: [Lot], played: [PlayedLot]) -> Bool {
  any at, lot in lots {
    at < played.size and is_queried(lot, played[at]) and is_party(paddle, lot)
  }
}

// Which of the first `count` lots are queried, and have this bidder as a party.
pub spec fn lots_held_for(paddle: Paddle, lots: [Lot], played: [PlayedLot], count: Int) -> [Int] {
  range_list(0, count).filter(at => {
    lots.get(at) is some(lot)
      and played.get(at) is some(each)
      and is_queried(lot, each)
      and is_party(paddle, lot)
  })
}

pub spec fn agrees(played: PlayedLot, recorded: Recorded) -> Bool {
  match recorded {
    :unsold => played.outcome.winner is none
    :sold(buyer, price) =>
      played.outcome.winner is some(bid) and bid.paddle == buyer and bid.amount == price
  }
}

// The lots that the account says were lost and bought went as the results have it, and it leaves
// out none of its reader's recorded purchases.
pub spec fn matches_results(account: Account, reader: Paddle, lots: [Lot]) -> Bool {
  (every loss in account.losses {
    any lot in lots { is_recorded_loss(loss, reader, lot) }
  })
    and (every purchase in account.purchases {
      any lot in lots { is_recorded_purchase(purchase, reader, lot) }
    })
    and every lot in lots {
      if lot.recorded?.buyer() == reader {
        any purchase in account.purchases { is_recorded_purchase(purchase, reader, lot) }
      }
    }
}

pub spec fn is_recorded_loss(loss: Loss, reader: Paddle, lot: Lot) -> Bool {
  loss.number == lot.number and match lot.recorded {
    none => true
    some(:unsold) => loss.hammer is none
    some(:sold(buyer, price)) => buyer != reader and loss.hammer?.price == price
  }
}

pub spec fn is_recorded_purchase(purchase: Purchase, reader: Paddle, lot: Lot) -> Bool {
  purchase.number == lot.number and match lot.recorded {
    none => true
    some(:unsold) => false
    some(:sold(buyer, price)) => buyer == reader and purchase.price == price
  }
}

pub spec fn lost_by_results(paddle: Paddle, lots: [Lot]) -> Bool {
  any lot in lots {
    lot.has_bid_from(paddle) and lot.recorded is some(recorded) and recorded.buyer() != paddle
  }
}
