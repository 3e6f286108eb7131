// The bidding on one lot, from its opening price to the hammer.
part bidding_rules, proofs/same_bidding

import ./prices { Amount, Terms }
import ./unspent

// The number that stands for one person throughout a sale.
pub type Paddle = Int where it >= 0

pub type Channel = written | room | telephone
pub data Bid { paddle: Paddle, amount: Amount, channel: Channel }

// A written bid as it stands when its lot comes up. `budget_left` is none if there's no budget.
pub data Order { paddle: Paddle, maximum: Amount, budget_left: Int? = none }

// The most that the house may bid on this order.
pub fn Order.limit(self) -> Int {
  if @budget_left is some(left) { min(left, @maximum) } else { @maximum }
}

// A bid that was called in the saleroom, and is in the records.
pub data Call { paddle: Paddle, amount: Amount, channel: Channel, budget_left: Int? = none }

// The `book` has the earliest written bid first, and `calls` are in the order they were made. If
// `is_logged`, they come from the auctioneer's log, which has the house's bids too.
//
// A raise is one more order in the book, at its own time. So at each price, a client ranks by the
// earliest of their orders that covers it.
pub data Auction {
  terms: Terms,
  book: List<Order>,
  calls: List<Call> = [],
  is_logged: Bool = false,
}
  where calls.all(call => {
    call.channel is not :written or (is_logged and book.any(order => order.paddle == call.paddle))
  })

// What's left of the budget of someone who bid on this lot, if they have one.
pub fn Auction.budget_left(self, paddle: Paddle) -> Int? {
  @book.first_where(order => order.paddle == paddle)?.budget_left
    else @calls.first_where(call => call.paddle == paddle)?.budget_left
}

// The order that has this client's written maximum.
pub fn Auction.latest_order(self, paddle: Paddle) -> Order? {
  @book.last_where(order => order.paddle == paddle)
}

// Each client's latest order, where their first one puts them.
pub fn Auction.latest_orders(self) -> List<Order> {
  Map.of(@book, order => (order.paddle, order)).values()
}

// This client's first maximum, if they went on to raise it.
pub fn Auction.raised_from(self, paddle: Paddle) -> Amount? {
  first = try @book.first_where(order => order.paddle == paddle)
  if @latest_order(paddle)?.maximum == first.maximum { none } else { first.maximum }
}

fn Auction.can_pay(self, paddle: Paddle, amount: Int) -> Bool {
  @book.any(order => order.paddle == paddle and order.limit() >= amount)
}

pub type Refusal =
  | over_maximum  // only for a log's written row
  | over_budget
  | already_leading
  | wrong_price  // only for a log's written row
  | too_low      // only for a live bid

pub type Move =
  | at_asking         // The house bids the asking price.
  | to_reserve        // The house goes past the asking price, to the reserve.
  | priority          // An earlier written bid takes over from a later one, at the same price.
  | live              // A live bid is taken.
  | refused(Refusal)  // A call isn't taken.

// `before` is the bid that stood until this step. A step answers a call, or else the house added
// it.
pub data Step { before: Bid?, bid: Bid, move: Move, is_call: Bool = false }

pub fn Step.is_taken(self) -> Bool { @move is not :refused(_) }

// The bid that stands once this step is over.
pub fn Step.after(self) -> Bid? {
  if @is_taken() { @bid } else { @before }
}

// `winner` is none if the lot wasn't sold.
pub data Outcome { steps: List<Step>, winner: Bid? }

// The bid that stands after this many steps.
pub fn Outcome.standing(self, steps_done: Size) -> Bid? {
  (try @steps[..steps_done].last()).after()
}

// Who held the bid just before the last one that was taken.
pub fn Outcome.underbidder(self) -> Paddle? {
  @steps.last_where(step => step.is_taken())?.before?.paddle
}

fn leads(paddle: Paddle, standing: Bid?) -> Bool { standing is some(bid) and bid.paddle == paddle }

// Two written bids take turns, so the later one can land on the last price that both can pay. The
// earlier one then takes over at that price.
fn Auction.priority_step(self, standing: Bid) -> Step? {
  if standing.channel is not :written { return none }
  earliest = try @book.first_where(order => order.limit() >= standing.amount)
  if earliest.paddle == standing.paddle { return none }

  asking = @terms.asking(standing.amount)
  if @can_pay(standing.paddle, asking) and @can_pay(earliest.paddle, asking) { return none }
  Step { before: standing, bid: Bid { ..standing, paddle: earliest.paddle }, move: :priority }
}

// The house bids the asking price, but a client who can meet the reserve goes straight to it. If
// they led below it and nobody else bid, they could only get there by outbidding themselves.
fn Auction.higher_step(self, standing: Bid?) -> Step? {
  asking = @terms.asking(standing?.amount)
  next =
    try @book.first_where(order => not leads(order.paddle, standing) and order.limit() >= asking)
  bid = Bid { paddle: next.paddle, amount: asking, channel: :written }
  if @terms.reserve is some(reserve) and asking < reserve and @can_pay(next.paddle, reserve) {
    return Step { before: standing, bid: Bid { ..bid, amount: reserve }, move: :to_reserve }
  }

  Step { before: standing, bid, move: :at_asking }
}

// The house's next bid for an absent client, if it has one.
fn Auction.house_step(self, standing: Bid?) -> Step? {
  claim if result is some(step) { step.before == standing and @is_fair(step) }
  claim if result is some(step) { @is_house_bid(step) and not step.is_call }
  claim if result is some(step) and @reserve_is_in_reach(standing) {
    @reserve_is_in_reach(step.after())
  }

  claim if result is none { @is_settled(standing) }

  if standing is some(bid) and @priority_step(bid) is some(step) { return step }
  @higher_step(standing)
}

// What becomes of a bid from the room or by telephone.
fn Auction.live_move(self, call: Call, standing: Bid?) -> Move {
  if call.budget_left is some(left) and call.amount > left { return :refused(:over_budget) }
  if standing is some(own) and own.paddle == call.paddle {
    reaches_reserve = not @terms.meets_reserve(own.amount) and @terms.meets_reserve(call.amount)
    if not reaches_reserve { return :refused(:already_leading) }
  }

  if call.amount < @terms.asking(standing?.amount) { :refused(:too_low) } else { :live }
}

// What becomes of a log's written row. The auctioneer may use any client, and climb to the reserve.
fn Auction.written_move(self, call: Call, standing: Bid?) -> Move {
  client = @latest_order(call.paddle) else panic("a written row has a written bid behind it")
  if call.amount > client.maximum { return :refused(:over_maximum) }
  if call.amount > client.limit() { return :refused(:over_budget) }
  if leads(call.paddle, standing) { return :refused(:already_leading) }

  asking = @terms.asking(standing?.amount)
  if call.amount == asking { return :at_asking }
  if call.amount > asking and call.amount == @terms.reserve { return :to_reserve }
  place = @book.find_where(order => order.paddle == call.paddle and order.limit() >= call.amount)
  takes_over = standing is some(bid)
    and bid.channel is :written
    and bid.amount == call.amount
    and place is some(at)
    and not @book[..at].any(order => order.paddle == bid.paddle and order.limit() >= bid.amount)
  if takes_over { :priority } else { :refused(:wrong_price) }
}

fn Auction.answer(self, call: Call, standing: Bid?) -> Step {
  claim result.before == standing and result.is_call and @is_answer(result, call)
  claim if @calls.has(call) and result.is_taken() { @is_fair(result) }

  Step {
    before: standing,
    bid: Bid { paddle: call.paddle, amount: call.amount, channel: call.channel },
    move: if call.channel is :written {
      @written_move(call, standing)
    } else {
      @live_move(call, standing)
    },
    is_call: true,
  }
}

// The house adds nothing to a log until its rows run out.
fn Auction.house_may_add(self, calls_heard: Int) -> Bool {
  not @is_logged or calls_heard >= @calls.size
}

// Returns none if the bidding takes more than `max_steps`.
pub fn Auction.run(self, max_steps: Size) -> Outcome? {
  claim terminates
  claim if result is some(outcome) {
    outcome.steps.size <= max_steps and @is_fair_outcome(outcome) and @is_whole_run(outcome.steps)
  }

  // It gives up only if there's still a step to come after that many.
  claim if result is none {
    any steps: List<Step> {
      steps.size == max_steps and @is_start_of_run(steps) and @next_step(steps) is not none
    }
  }

  // A seller isn't left with a lot that an absent client would have paid enough for. A log can
  // bring that about, and the lot is then queried.
  claim every at in 0..@book.size {
    if result is some(outcome) and not @is_logged and @written_bid_covers_lot(at) {
      outcome.winner is not none
    }
  }

  // Nor with one that a live bidder offered enough for, and could afford.
  claim every call in @calls {
    if result is some(outcome) and @live_bid_covers_lot(call) { outcome.winner is not none }
  }

  // No lot sells for less than a bid that was taken.
  claim if result is some(outcome) and outcome.winner is some(winner) {
    every step in outcome.steps {
      if step.is_taken() { step.bid.amount <= winner.amount }
    }
  }

  // The house never bids past the asking price, except to go to the reserve.
  claim if result is some(outcome) {
    every step in outcome.steps {
      if step.is_taken() and step.bid.channel is :written { @is_within_asking(step) }
    }
  }

  // An absent client is never overcharged, though a log may cost them more than they had to pay.
  claim if result is some(outcome)
      and not @is_logged
      and outcome.winner is some(winner)
      and winner.channel is :written {
    @is_forced_price(winner, outcome.steps)
  }

  var steps = List<Step>(), standing: Bid? = none, calls_heard = 0
  loop {
    // Each step answers a call or takes the price higher, apart from one takeover at each price.
    decreases (
      @calls.size - calls_heard,
      Int.max_value() - (standing?.amount else 0),
      if standing is some(bid) and not @has_priority(bid) { 1 } else { 0 },
    )

    invariant every step in steps {
      if step.is_taken() {
        @is_fair(step) and step.bid.amount <= (standing?.amount else 0)
      }
    }

    invariant every step in steps {
      if step.is_taken() and step.bid.channel is :written { @is_within_asking(step) }
    }

    invariant every at, step in steps { @is_in_turn(step, at) }
    invariant if @is_logged { calls_heard == min(steps.size, @calls.size) }
    invariant if not @is_logged and standing is some(bid) and bid.channel is :written {
      @is_forced_price(bid, steps)
    }

    invariant steps.size <= max_steps and @is_start_of_run(steps)
    invariant is_unbroken(steps) and standing == standing_after(steps)
    invariant if standing is some(bid) { @is_allowed(bid) }
    invariant if standing is some(bid) {
      any step in steps { step.is_taken() and step.bid == bid }
    }

    invariant steps.count(step => step.is_call) == calls_heard <= @calls.size
    invariant @answers_calls(steps, calls_heard)
    invariant every call in @calls[..calls_heard] {
      if @live_bid_covers_lot(call) {
        standing is some(bid) and bid.amount >= (@terms.reserve else 0)
      }
    }

    // This is why a client who could buy the lot always gets to the reserve.
    invariant @is_logged or @reserve_is_in_reach(standing)

    step = if @house_may_add(calls_heard) and @house_step(standing) is some(by_house) {
      by_house
    } else {
      call = @calls.get(calls_heard) else break
      calls_heard += 1
      @answer(call, standing)
    }

    if steps.size == max_steps { return none }
    standing = step.after()
    steps.push(step)
  }

  is_sold = standing is some(bid) and @terms.meets_reserve(bid.amount)
  Outcome { steps, winner: if is_sold { standing } else { none } }
}
