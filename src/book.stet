// The written bids on one lot. The bidding favors whichever comes first here, so only this module
// may choose a bid's place.
import ./bidding { Paddle }
import ./prices { Amount }

pub data WrittenBid { paddle: Paddle, maximum: Amount, received: Moment }

pub type Book { pub readonly bids: List<WrittenBid> = [] }
  // The bids are in order of arrival, and nobody has two.
  claim every later, bid in @bids {
    every earlier in 0..later {
      @bids[earlier].received <= bid.received and @bids[earlier].paddle != bid.paddle
    }
  }

pub fn Book.new() -> Book { Book {} }

pub fn Book.has_bid_from(self, paddle: Paddle) -> Bool { @bids.any(bid => bid.paddle == paddle) }

// Returns false if this bidder is in the book already.
pub fn Book.add(edit self, bid: WrittenBid) -> Bool {
  claim result == every other in old @bids { other.paddle != bid.paddle }
  claim result or @bids == old @bids

  // The others keep their order, and it goes behind any that have the same time.
  claim if result {
    any at in 0..@bids.size {
      @bids[at] == bid
        and @bids.without(at) == old @bids
        and every behind in @bids[at + 1..] { bid.received < behind.received }
    }
  }

  if @has_bid_from(bid.paddle) { return false }
  place = @bids.find_where(other => bid.received < other.received) else @bids.size
  @bids.insert(place, bid)
  true
}
