// The written bids on one lot. The bidding favors whichever comes first here, so only this module
// may choose a bid's place.
import ./bidding { Paddle }
import ./prices { Amount }

pub data WrittenBid { paddle: Paddle, maximum: Amount, received: Moment }

// A raise is a bid of its own here, and the bid that it raises keeps its place.
pub type Book { pub readonly bids: List<WrittenBid> = [] }
  // The bids are in order of arrival, and each of a client's is later and higher than their last.
  claim every later, bid in @bids {
    every earlier in 0..later {
      @bids[earlier].received <= bid.received
        and if @bids[earlier].paddle == bid.paddle { is_raise(@bids[earlier], bid) }
    }
  }

// Why two bids from one client can't both be in a book.
pub type Clash = same_time | not_higher

pub fn Book.new() -> Book { Book {} }

pub fn Book.has_bid_from(self, paddle: Paddle) -> Bool { @bids.any(bid => bid.paddle == paddle) }

fn clash_between(one: WrittenBid, other: WrittenBid) -> Clash? {
  if one.paddle != other.paddle { return none }
  if one.received == other.received { return :same_time }
  (earlier, later) = if one.received < other.received { (one, other) } else { (other, one) }
  if later.maximum > earlier.maximum { none } else { :not_higher }
}

// A client's bids may be added in any order.
pub fn Book.add(edit self, bid: WrittenBid) {
  claim succeeds == every other in old @bids {
    if other.paddle == bid.paddle { is_raise(other, bid) or is_raise(bid, other) }
  }

  claim if fails { @bids == old @bids }

  // The others keep their order, and it goes behind any that have the same time.
  claim if succeeds {
    any at in 0..@bids.size {
      @bids[at] == bid
        and @bids.without(at) == old @bids
        and every behind in @bids[at + 1..] { bid.received < behind.received }
    }
  }

  for other in @bids {
    if clash_between(other, bid) is some(clash) { fail clash }
  }

  place = @bids.find_where(other => bid.received < other.received) else @bids.size
  @bids.insert(place, bid)
}

// The rules, as the claims above use them.

pub spec fn is_raise(from: WrittenBid, to: WrittenBid) -> Bool {
  from.received < to.received and from.maximum < to.maximum
}
