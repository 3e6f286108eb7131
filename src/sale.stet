// A sale's records, as the clerk loads them.
import ./bidding { Bid, Paddle }
import ./book { Book }
import ./prices { Amount, Increments }

// `budget` is the most that they'll spend over the whole sale.
pub data Bidder { name: Text, budget: Amount? = none }

// How a lot ended, according to the saleroom's own record.
pub type Recorded = unsold | sold(buyer: Paddle, price: Amount)

pub fn Recorded.buyer(self) -> Paddle? {
  if self is :sold(buyer, _) { buyer } else { none }
}

pub data Lot {
  number: Text,
  title: Text,
  opening: Amount,
  reserve: Amount? = none,
  written: Book = Book(),
  calls: List<Bid> = [],       // The live bids or the log's rows, in the order made.
  recorded: Recorded? = none,  // Every lot of a sale has this, or none does.
}

pub fn Lot.has_bid_from(self, paddle: Paddle) -> Bool {
  claim result
    == ((any bid in @written.bids { bid.paddle == paddle })
      or any bid in @calls { bid.paddle == paddle })

  @written.has_bid_from(paddle) or @calls.any(bid => bid.paddle == paddle)
}

pub data Sale {
  house: Text,
  title: Text,
  currency: Text,
  increments: Increments,
  bidders: Map<Paddle, Bidder>,
  lots: List<Lot>,
  has_log: Bool = false,
}

pub fn Sale.has_results(self) -> Bool { @lots.first()?.recorded is not none }

pub fn Sale.budget_of(self, paddle: Paddle) -> Amount? {
  // The claims about budgets all go through this, so it has to give the one on record.
  claim if @bidders.get(paddle) is some(bidder) { result == bidder.budget } else { result is none }

  @bidders.get(paddle)?.budget
}

pub fn Sale.name_of(self, paddle: Paddle) -> Str {
  @bidders.get(paddle)?.name else panic("every bid's paddle is checked when the sale is read")
}

pub fn Sale.money(self, amount: Int) -> Text { prices.money(@currency, amount) }
