// Checks the replay of each lot against its recorded result.
import ./replay { PlayedLot }
import ./sale { Lot, Recorded, Sale }

pub type Reason = differs

// `queried` has the reasons for each queried lot, by its position in the sale.
pub data Audit { queried: Map<Size, List<Reason>> }

pub fn audit(records: Sale, played: [PlayedLot]) -> Audit {
  require played.size == records.lots.size

  claim every at, lot in records.lots { result.queried.has(at) == is_queried(lot, played[at]) }

  var queried = Map<Size, List<Reason>>()
  for at, lot in records.lots {
    reasons = reasons_to_query(lot, played[at])
    if not reasons.is_empty() { queried[at] = reasons }
  }

  Audit { queried }
}

fn reasons_to_query(lot: Lot, played: PlayedLot) -> List<Reason> {
  claim result.is_empty() == not is_queried(lot, played)

  recorded = lot.recorded else return []
  replayed: Recorded = if played.outcome.winner is some(bid) {
    :sold(bid.paddle, bid.amount)
  } else {
    :unsold
  }

  var reasons = List<Reason>()
  if replayed != recorded { reasons.push(:differs) }
  reasons
}

// The rules, as the claims above use them.

pub spec fn is_queried(lot: Lot, played: PlayedLot) -> Bool {
  lot.recorded is some(recorded) and not agrees(played, recorded)
}

pub spec fn agrees(played: PlayedLot, recorded: Recorded) -> Bool {
  match recorded {
    :unsold => played.outcome.winner is none
    :sold(buyer, price) =>
      played.outcome.winner is some(bid) and bid.paddle == buyer and bid.amount == price
  }
}
