// Proves that a note keeps other people's secrets, by comparing the notes of two sales that may
// differ in all of them. Nothing here runs.
part proofs/same_account

import ./bidding { Auction, Outcome, Paddle }
import ./disclosure { Loss, Offer, Purchase, account_for, live_steps, lots_bought, lots_lost }
import ./note
import ./replay { PlayedLot, is_replay, play }
import ./sale { Lot, Sale }
import ./unspent

// A note depends only on the catalogue, its reader's own affairs and what they witnessed. Nothing
// is required of the reserves, or of anyone else's name, paddle, maximum, budget or time of
// bidding.
pub proof fn note_tells_nothing_new(reader: Paddle, a: Sale, b: Sale) {
  require has_same_catalogue(a, b), has_same_affairs(reader, a, b)
  require witnesses_same(reader, play(a), play(b))

  claim if account_for(reader, a, play(a)) returns of_a
      and account_for(reader, b, play(b)) returns of_b {
    of_a == of_b and note.draft(of_a) == note.draft(of_b) and note.letter(of_a) == note.letter(of_b)
  }

  (in_a, in_b) = (play(a), play(b))
  if account_for(reader, a, in_a) returns of_a and account_for(reader, b, in_b) returns of_b {
    same_losses(reader, a, b, in_a, in_b, of_a.losses, of_b.losses)
    same_purchases(reader, a, b, in_a, in_b, of_a.purchases, of_b.purchases)
  }
}

// Nor does what they witnessed give away an unspent maximum or budget, such as through the price.
pub proof fn note_hides_unspent_limits(reader: Paddle, a: Sale, b: Sale) {
  require has_same_catalogue(a, b), has_same_affairs(reader, a, b)
  require unspent.sales_differ_only_in_unspent(play(a), play(b))

  claim if account_for(reader, a, play(a)) returns of_a
      and account_for(reader, b, play(b)) returns of_b {
    of_a == of_b and note.draft(of_a) == note.draft(of_b) and note.letter(of_a) == note.letter(of_b)
  }

  (in_a, in_b) = (play(a), play(b))
  prove every at, lot in in_a { lot.outcome == in_b[at].outcome } by {
    bidding.unspent_limits_change_no_step(
      lot.auction,
      in_b[at].auction,
      lot.outcome,
      in_b[at].outcome,
    )
  }

  note_tells_nothing_new(reader, a, b)
}

// Only a log says what bid stood when the reader made theirs, and whether they held the bid just
// before the last one. Without one, the replay's standing bid may be a figure that nobody heard.
pub spec fn witnesses_same(reader: Paddle, a: [PlayedLot], b: [PlayedLot]) -> Bool {
  a.size == b.size and every at, lot in a {
    looks_same(reader, lot.outcome, b[at].outcome)
      and lot.auction.is_logged == b[at].auction.is_logged
      and if lot.auction.is_logged {
        (lot.outcome.underbidder() == reader) == (b[at].outcome.underbidder() == reader)
          and has_same_standing_bids(reader, lot.outcome, b[at].outcome)
      }
  }
}

pub spec fn has_same_catalogue(a: Sale, b: Sale) -> Bool {
  a.house == b.house
    and a.title == b.title
    and a.currency == b.currency
    and a.increments == b.increments
    and a.lots.size == b.lots.size
    and every at, lot in a.lots {
      lot.number == b.lots[at].number
        and lot.title == b.lots[at].title
        and lot.opening == b.lots[at].opening
    }
}

pub spec fn has_same_affairs(reader: Paddle, a: Sale, b: Sale) -> Bool {
  a.bidders.get(reader) == b.bidders.get(reader)
    and a.lots.size == b.lots.size
    and every at, lot in a.lots {
      lot.has_bid_from(reader) == b.lots[at].has_bid_from(reader)
        and lot.written.bids.first_where(bid => bid.paddle == reader)?.maximum
          == b.lots[at].written.bids.first_where(bid => bid.paddle == reader)?.maximum
        and lot.written.bids.last_where(bid => bid.paddle == reader)?.maximum
          == b.lots[at].written.bids.last_where(bid => bid.paddle == reader)?.maximum
    }
}

pub spec fn looks_same(reader: Paddle, a: Outcome, b: Outcome) -> Bool {
  (mine_a, mine_b) = (live_steps(reader, a.steps), live_steps(reader, b.steps))
  a.winner?.amount == b.winner?.amount
    and a.winner?.channel == b.winner?.channel
    and (a.winner?.paddle == reader) == (b.winner?.paddle == reader)
    and mine_a.size == mine_b.size
    and every at, step in mine_a {
      step.bid == mine_b[at].bid
        and step.move == mine_b[at].move
        and (step.before is none) == (mine_b[at].before is none)
    }
}

pub spec fn has_same_standing_bids(reader: Paddle, a: Outcome, b: Outcome) -> Bool {
  (mine_a, mine_b) = (live_steps(reader, a.steps), live_steps(reader, b.steps))
  mine_a.size == mine_b.size
    and every at, step in mine_a { step.before?.amount == mine_b[at].before?.amount }
}
