// The bidding on one lot, from its opening price to the hammer.
import ./prices { Amount, Terms }

// The number that stands for one person throughout a sale.
pub type Paddle = Int where it >= 0

pub type Channel = written | room | telephone
pub data Bid { paddle: Paddle, amount: Amount, channel: Channel }

// A written bid as it stands when its lot comes up. `budget_left` is none if there's no budget.
pub data Order { paddle: Paddle, maximum: Amount, budget_left: Int? = none }

// The most that the house may bid for this client.
pub fn Order.limit(self) -> Int {
  if @budget_left is some(left) { min(left, @maximum) } else { @maximum }
}

// The `book` has the earliest written bid first.
pub data Auction { terms: Terms, book: List<Order> }

pub type Move =
  | raise       // The house bids the asking price.
  | to_reserve  // The house goes past the asking price, to the reserve.
  | priority    // An earlier written bid takes over from a later one, at the same price.

// `before` is the bid that stood until this step.
pub data Step { before: Bid?, bid: Bid, move: Move }

// `winner` is none if the lot wasn't sold.
pub data Outcome { steps: List<Step>, winner: Bid? }

fn leads(paddle: Paddle, standing: Bid?) -> Bool { standing is some(bid) and bid.paddle == paddle }

// Two written bids take turns, so the later one can land on the last price that both can pay. The
// earlier one then takes over at that price.
fn Auction.priority_step(self, standing: Bid) -> Step? {
  if standing.channel is not :written { return none }
  earliest = try @book.first_where(order => order.limit() >= standing.amount)
  if earliest.paddle == standing.paddle { return none }

  asking = @terms.asking(standing.amount)
  leader_can_go_on = @book.any(order => order.paddle == standing.paddle and order.limit() >= asking)
  if leader_can_go_on and earliest.limit() >= asking { return none }
  Step { before: standing, bid: Bid { ..standing, paddle: earliest.paddle }, move: :priority }
}

// A client who can meet the reserve goes straight to it. If they led below it and nobody else bid,
// they could only get there by outbidding themselves.
fn Auction.raising_step(self, standing: Bid?) -> Step? {
  asking = @terms.asking(standing?.amount)
  next =
    try @book.first_where(order => not leads(order.paddle, standing) and order.limit() >= asking)
  bid = Bid { paddle: next.paddle, amount: asking, channel: :written }
  if @terms.reserve is some(reserve) and asking < reserve <= next.limit() {
    return Step { before: standing, bid: Bid { ..bid, amount: reserve }, move: :to_reserve }
  }

  Step { before: standing, bid, move: :raise }
}

// The house's next bid for an absent client, if it has one.
fn Auction.house_step(self, standing: Bid?) -> Step? {
  claim if result is some(step) { step.before == standing and @is_fair(step) }
  claim if result is none { @is_settled(standing) }

  if standing is some(bid) and @priority_step(bid) is some(step) { return step }
  @raising_step(standing)
}

pub fn Auction.run(self) -> Outcome {
  claim every step in result.steps { @is_fair(step) }
  claim if result.winner is some(bid) { @is_settled(bid) and bid.amount >= (@terms.reserve else 0) }

  var steps = List<Step>(), standing: Bid? = none
  loop {
    invariant every step in steps { @is_fair(step) }

    step = @house_step(standing) else break
    standing = step.bid
    steps.push(step)
  }

  is_sold = standing is some(bid) and @terms.meets_reserve(bid.amount)
  Outcome { steps, winner: if is_sold { standing } else { none } }
}

// The rules, as the claims above use them.

pub spec fn Order.allows(self, amount: Int) -> Bool {
  amount <= @maximum and amount <= (@budget_left else amount)
}

// The bid is one that its bidder allowed, and it isn't on top of their own.
pub spec fn Auction.is_fair(self, step: Step) -> Bool {
  (any order in @book {
    order.paddle == step.bid.paddle and order.allows(step.bid.amount)
  }) and step.before?.paddle != step.bid.paddle
}

// If a written bid stands, no earlier one could pay its price.
pub spec fn Auction.is_settled(self, standing: Bid?) -> Bool {
  bid = standing else return true
  bid.channel is not :written or every at, order in @book {
    if order.allows(bid.amount) {
      any held in 0..=at { @book[held].paddle == bid.paddle }
    }
  }
}
