// The bidding on one lot, from its opening price to the hammer.
part proofs/same_bidding

import ./prices { Amount, Terms }

// The number that stands for one person throughout a sale.
pub type Paddle = Int where it >= 0

pub type Channel = written | room | telephone
pub data Bid { paddle: Paddle, amount: Amount, channel: Channel }

// A written bid as it stands when its lot comes up. `budget_left` is none if there's no budget.
pub data Order { paddle: Paddle, maximum: Amount, budget_left: Int? = none }

// The most that the house may bid on this order.
pub fn Order.limit(self) -> Int {
  if @budget_left is some(left) { min(left, @maximum) } else { @maximum }
}

// A bid that was called in the saleroom, and is in the records.
pub data Call { paddle: Paddle, amount: Amount, channel: Channel, budget_left: Int? = none }

// The `book` has the earliest written bid first, and `calls` are in the order they were made. If
// `is_logged`, they come from the auctioneer's log, which has the house's bids too.
//
// A raise is one more order in the book, at its own time. So at each price, a client ranks by the
// earliest of their orders that covers it.
pub data Auction {
  terms: Terms,
  book: List<Order>,
  calls: List<Call> = [],
  is_logged: Bool = false,
}
  where calls.all(call => {
    call.channel is not :written or (is_logged and book.any(order => order.paddle == call.paddle))
  })

// What's left of the budget of someone who bid on this lot, if they have one.
pub fn Auction.budget_left(self, paddle: Paddle) -> Int? {
  @book.first_where(order => order.paddle == paddle)?.budget_left
    else @calls.first_where(call => call.paddle == paddle)?.budget_left
}

// The order that has this client's written maximum.
pub fn Auction.latest_order(self, paddle: Paddle) -> Order? {
  @book.last_where(order => order.paddle == paddle)
}

// Each client's latest order, where their first one puts them.
pub fn Auction.latest_orders(self) -> List<Order> {
  Map.of(@book, order => (order.paddle, order)).values()
}

// This client's first maximum, if they went on to raise it.
pub fn Auction.raised_from(self, paddle: Paddle) -> Amount? {
  first = try @book.first_where(order => order.paddle == paddle)
  if @latest_order(paddle)?.maximum == first.maximum { none } else { first.maximum }
}

fn Auction.can_pay(self, paddle: Paddle, amount: Int) -> Bool {
  @book.any(order => order.paddle == paddle and order.limit() >= amount)
}

pub type Refusal =
  | over_maximum  // only for a log's written row
  | over_budget
  | already_leading
  | wrong_price  // only for a log's written row
  | too_low      // only for a live bid

pub type Move =
  | raise             // The house bids the asking price.
  | to_reserve        // The house goes past the asking price, to the reserve.
  | priority          // An earlier written bid takes over from a later one, at the same price.
  | live              // A live bid is taken.
  | refused(Refusal)  // A call isn't taken.

// `before` is the bid that stood until this step. A step answers a call, or else the house added
// it.
pub data Step { before: Bid?, bid: Bid, move: Move, is_call: Bool = false }

pub fn Step.is_taken(self) -> Bool { @move is not :refused(_) }

// The bid that stands once this step is over.
pub fn Step.after(self) -> Bid? {
  if @is_taken() { @bid } else { @before }
}

// `winner` is none if the lot wasn't sold.
pub data Outcome { steps: List<Step>, winner: Bid? }

// The bid that stands after this many steps.
pub fn Outcome.standing(self, steps_done: Size) -> Bid? {
  (try @steps[..steps_done].last()).after()
}

// Who held the bid just before the last one that was taken.
pub fn Outcome.underbidder(self) -> Paddle? {
  @steps.last_where(step => step.is_taken())?.before?.paddle
}

fn leads(paddle: Paddle, standing: Bid?) -> Bool { standing is some(bid) and bid.paddle == paddle }

// Two written bids take turns, so the later one can land on the last price that both can pay. The
// earlier one then takes over at that price.
fn Auction.priority_step(self, standing: Bid) -> Step? {
  if standing.channel is not :written { return none }
  earliest = try @book.first_where(order => order.limit() >= standing.amount)
  if earliest.paddle == standing.paddle { return none }

  asking = @terms.asking(standing.amount)
  if @can_pay(standing.paddle, asking) and @can_pay(earliest.paddle, asking) { return none }
  Step { before: standing, bid: Bid { ..standing, paddle: earliest.paddle }, move: :priority }
}

// A client who can meet the reserve goes straight to it. If they led below it and nobody else bid,
// they could only get there by outbidding themselves.
fn Auction.raising_step(self, standing: Bid?) -> Step? {
  asking = @terms.asking(standing?.amount)
  next =
    try @book.first_where(order => not leads(order.paddle, standing) and order.limit() >= asking)
  bid = Bid { paddle: next.paddle, amount: asking, channel: :written }
  if @terms.reserve is some(reserve) and asking < reserve and @can_pay(next.paddle, reserve) {
    return Step { before: standing, bid: Bid { ..bid, amount: reserve }, move: :to_reserve }
  }

  Step { before: standing, bid, move: :raise }
}

// The house's next bid for an absent client, if it has one.
fn Auction.house_step(self, standing: Bid?) -> Step? {
  claim if result is some(step) { step.before == standing and @is_fair(step) }
  claim if result is some(step) { @is_house_bid(step) and not step.is_call }
  claim if result is some(step) and @reserve_is_in_reach(standing) {
    @reserve_is_in_reach(step.after())
  }

  claim if result is none { @is_settled(standing) }

  if standing is some(bid) and @priority_step(bid) is some(step) { return step }
  @raising_step(standing)
}

fn Auction.refusal(self, call: Call, standing: Bid?) -> Refusal? {
  if call.budget_left is some(left) and call.amount > left { return :over_budget }
  if standing is some(own) and own.paddle == call.paddle {
    reaches_reserve = not @terms.meets_reserve(own.amount) and @terms.meets_reserve(call.amount)
    if not reaches_reserve { return :already_leading }
  }

  if call.amount < @terms.asking(standing?.amount) { :too_low } else { none }
}

// What becomes of a log's written row. The auctioneer may use any client, and climb to the reserve.
fn Auction.written_move(self, call: Call, standing: Bid?) -> Move {
  client = @latest_order(call.paddle) else panic("a written row has a written bid behind it")
  if call.amount > client.maximum { return :refused(:over_maximum) }
  if call.amount > client.limit() { return :refused(:over_budget) }
  if leads(call.paddle, standing) { return :refused(:already_leading) }

  asking = @terms.asking(standing?.amount)
  if call.amount == asking { return :raise }
  if call.amount > asking and call.amount == @terms.reserve { return :to_reserve }
  place = @book.find_where(order => order.paddle == call.paddle and order.limit() >= call.amount)
  takes_over = standing is some(bid)
    and bid.channel is :written
    and bid.amount == call.amount
    and place is some(at)
    and not @book[..at].any(order => order.paddle == bid.paddle and order.limit() >= bid.amount)
  if takes_over { :priority } else { :refused(:wrong_price) }
}

fn Auction.answer(self, call: Call, standing: Bid?) -> Step {
  claim result.before == standing and result.is_call and @is_answer(result, call)
  claim if @calls.has(call) and result.is_taken() { @is_fair(result) }

  Step {
    before: standing,
    bid: Bid { paddle: call.paddle, amount: call.amount, channel: call.channel },
    move: if call.channel is :written {
      @written_move(call, standing)
    } else if @refusal(call, standing) is some(reason) {
      :refused(reason)
    } else {
      :live
    },
    is_call: true,
  }
}

// The house adds nothing to a log until its rows run out.
fn Auction.house_may_add(self, calls_heard: Int) -> Bool {
  not @is_logged or calls_heard >= @calls.size
}

// Returns none if the bidding takes more than `max_steps`.
pub fn Auction.run(self, max_steps: Size) -> Outcome? {
  claim terminates
  claim if result is some(outcome) {
    outcome.steps.size <= max_steps and @is_fair_outcome(outcome) and @is_whole_run(outcome.steps)
  }

  // It gives up only if there's still a step to come after that many.
  claim if result is none {
    any steps: List<Step> {
      steps.size == max_steps and @is_start_of_run(steps) and @next_step(steps) is not none
    }
  }

  // A seller isn't left with a lot that an absent client would have paid enough for. A log can
  // bring that about, and the lot is then queried.
  claim every at in 0..@book.size {
    if result is some(outcome) and not @is_logged and @could_buy(at) { outcome.winner is not none }
  }

  // Nor with one that a live bidder offered enough for, and could afford.
  claim every call in @calls {
    if result is some(outcome) and @would_buy(call) { outcome.winner is not none }
  }

  // No lot sells for less than a bid that was taken.
  claim if result is some(outcome) and outcome.winner is some(winner) {
    every step in outcome.steps {
      if step.is_taken() { step.bid.amount <= winner.amount }
    }
  }

  // The house never bids past the asking price, except to go to the reserve.
  claim if result is some(outcome) {
    every step in outcome.steps {
      if step.is_taken() and step.bid.channel is :written { @is_within_asking(step) }
    }
  }

  // An absent client is never overcharged, though a log may cost them more than they had to pay.
  claim if result is some(outcome)
      and not @is_logged
      and outcome.winner is some(winner)
      and winner.channel is :written {
    @is_forced_price(winner, outcome.steps)
  }

  // No call goes unheard.
  claim if result is some(outcome) { outcome.steps.count(step => step.is_call) == @calls.size }

  var steps = List<Step>(), standing: Bid? = none, calls_heard = 0
  loop {
    // Each step answers a call or raises the price, apart from one takeover at each price.
    decreases (
      @calls.size - calls_heard,
      Int.max_value() - (standing?.amount else 0),
      if standing is some(bid) and not @has_priority(bid) { 1 } else { 0 },
    )

    invariant every step in steps {
      if step.is_taken() {
        @is_fair(step) and step.bid.amount <= (standing?.amount else 0)
      }
    }

    invariant every step in steps {
      if step.is_taken() and step.bid.channel is :written { @is_within_asking(step) }
    }

    invariant every at, step in steps { @is_in_turn(step, at) }
    invariant if @is_logged { calls_heard == min(steps.size, @calls.size) }
    invariant if not @is_logged and standing is some(bid) and bid.channel is :written {
      @is_forced_price(bid, steps)
    }

    invariant steps.size <= max_steps and @is_start_of_run(steps)
    invariant is_unbroken(steps) and standing == standing_after(steps)
    invariant if standing is some(bid) { @is_allowed(bid) }
    invariant if standing is some(bid) {
      any step in steps { step.is_taken() and step.bid == bid }
    }

    invariant steps.count(step => step.is_call) == calls_heard <= @calls.size
    invariant @answers_calls(steps, calls_heard)
    invariant every call in @calls[..calls_heard] {
      if @would_buy(call) {
        standing is some(bid) and bid.amount >= (@terms.reserve else 0)
      }
    }

    // This is why a client who could buy the lot always gets to the reserve.
    invariant @is_logged or @reserve_is_in_reach(standing)

    step = if @house_may_add(calls_heard) and @house_step(standing) is some(by_house) {
      by_house
    } else {
      call = @calls.get(calls_heard) else break
      calls_heard += 1
      @answer(call, standing)
    }

    if steps.size == max_steps { return none }
    standing = step.after()
    steps.push(step)
  }

  is_sold = standing is some(bid) and @terms.meets_reserve(bid.amount)
  Outcome { steps, winner: if is_sold { standing } else { none } }
}

// The rules, as the claims above use them.

pub spec fn Order.allows(self, amount: Int) -> Bool {
  amount <= @maximum and amount <= (@budget_left else amount)
}

// This client has left a written bid of at least this much, and can afford it.
pub spec fn Auction.is_good_for(self, paddle: Paddle, amount: Int) -> Bool {
  any order in @book { order.paddle == paddle and order.allows(amount) }
}

// Its bidder asked for this bid, and can afford it.
pub spec fn Auction.is_allowed(self, bid: Bid) -> Bool {
  if bid.channel is :written {
    @is_good_for(bid.paddle, bid.amount)
  } else {
    any call in @calls {
      call.paddle == bid.paddle
        and call.amount == bid.amount
        and call.channel == bid.channel
        and bid.amount <= (call.budget_left else bid.amount)
    }
  }
}

// The only bid on top of one's own is a live bidder's choice to come up to the reserve.
pub spec fn Auction.is_fair(self, step: Step) -> Bool {
  @is_allowed(step.bid)
    and if step.before is some(own) and own.paddle == step.bid.paddle {
      step.bid.channel is not :written and own.amount < (@terms.reserve else 0) <= step.bid.amount
    }
}

// Its bidder is the earliest in the book who can pay this much.
pub spec fn Auction.has_priority(self, bid: Bid) -> Bool {
  @book.first_where(order => order.allows(bid.amount))?.paddle == bid.paddle
}

// The house bids the asking price, for the earliest client who can pay it and doesn't lead. It
// bids more only to go to a reserve that they can meet, and less only to match a later written bid.
pub spec fn Auction.is_house_bid(self, step: Step) -> Bool {
  asking = @terms.asking(step.before?.amount)
  reserve = @terms.reserve else 0
  step.bid.channel is :written and match step.move {
    :raise | :to_reserve => @book.first_where(
      order => step.before?.paddle != order.paddle and order.allows(asking)
    ) is some(client)
      and step.bid.paddle == client.paddle
      and (step.move is :to_reserve) == (asking < reserve and @is_good_for(client.paddle, reserve))
      and step.bid.amount == if step.move is :to_reserve { reserve } else { asking }
    :priority => step.before is some(later)
      and later.channel is :written
      and step.bid.amount == later.amount
      and step.bid.paddle != later.paddle
      and @has_priority(step.bid)
    :live | :refused(_) => false
  }
}

pub spec fn Auction.is_within_asking(self, step: Step) -> Bool {
  step.bid.amount <= @terms.asking(step.before?.amount) or step.bid.amount == @terms.reserve
}

// The seller asked for this much, or another written bid was good for it. Otherwise it's at most
// the next step price over a bid that had to be beaten: a live one, or a written one that's ahead
// in the book.
pub spec fn Auction.is_forced_price(self, bid: Bid, steps: [Step]) -> Bool {
  bid.amount == @terms.opening
    or bid.amount == @terms.reserve
    or (any rival in @book { rival.paddle != bid.paddle and rival.allows(bid.amount) })
    or any step in steps { step.is_taken() and @had_to_beat(bid, step.bid) }
}

pub spec fn Auction.had_to_beat(self, bid: Bid, rival: Bid) -> Bool {
  rival.paddle != bid.paddle
    and bid.amount <= @terms.increments.step_price_above(rival.amount)
    and if rival.channel is :written { @has_priority(rival) }
}

pub spec fn Call.is_affordable(self) -> Bool { @amount <= (@budget_left else @amount) }

pub spec fn Auction.would_buy(self, call: Call) -> Bool {
  call.channel is not :written
    and call.is_affordable()
    and call.amount >= max(@terms.opening, @terms.reserve else 0)
}

// The call is recorded as it was made. It's taken unless there's a true reason to refuse it.
pub spec fn Auction.is_answer(self, step: Step, call: Call) -> Bool {
  step.bid.paddle == call.paddle
    and step.bid.amount == call.amount
    and step.bid.channel == call.channel
    and if call.channel is :written {
      @is_written_answer(step)
    } else {
      @is_live_answer(step, call)
    }
}

pub spec fn Auction.is_live_answer(self, step: Step, call: Call) -> Bool {
  is_enough = call.amount >= @terms.asking(step.before?.amount)
  is_needless = step.before is some(own)
    and own.paddle == call.paddle
    and not (own.amount < (@terms.reserve else 0) <= call.amount)
  match step.move {
    :live => call.is_affordable() and is_enough and not is_needless
    :refused(:over_budget) => not call.is_affordable()
    :refused(:already_leading) => is_needless
    :refused(:too_low) => not is_enough
    :raise | :to_reserve | :priority | :refused(:over_maximum) | :refused(:wrong_price) => false
  }
}

// A written row is refused for the first reason that applies, and otherwise it's taken.
pub spec fn Auction.is_written_answer(self, step: Step) -> Bool {
  bid = step.bid
  client = @book.last_where(order => order.paddle == bid.paddle) else return false
  may_bid = client.allows(bid.amount) and step.before?.paddle != bid.paddle
  asking = @terms.asking(step.before?.amount)
  is_reserve = bid.amount == @terms.reserve and bid.amount > asking
  takes_over = step.before is some(later)
    and later.channel is :written
    and later.amount == bid.amount
    and @is_ahead(bid.paddle, later.paddle, bid.amount)
  match step.move {
    :refused(:over_maximum) => bid.amount > client.maximum
    :refused(:over_budget) => bid.amount <= client.maximum and not client.allows(bid.amount)
    :refused(:already_leading) => client.allows(bid.amount) and step.before?.paddle == bid.paddle
    :refused(:wrong_price) => may_bid and not (bid.amount == asking or is_reserve or takes_over)
    :raise => may_bid and bid.amount == asking
    :to_reserve => may_bid and is_reserve
    :priority => may_bid and takes_over
    :live | :refused(:too_low) => false
  }
}

// Of these two clients, `first` is the one who was first to leave a bid that covers this price.
pub spec fn Auction.is_ahead(self, first: Paddle, second: Paddle, price: Int) -> Bool {
  earliest = @book.first_where(order => {
    (order.paddle == first or order.paddle == second) and order.allows(price)
  })

  earliest?.paddle == first
}

// A log's rows all come first. Without one, a call waits until the house has nothing to add.
pub spec fn Auction.is_in_turn(self, step: Step, at: Int) -> Bool {
  (if @is_logged { step.is_call == (at < @calls.size) })
    and if step.is_call { @is_logged or @is_settled(step.before) } else { @is_house_bid(step) }
}

// The steps answer the first `count` calls, each once and in order.
pub spec fn Auction.answers_calls(self, steps: [Step], count: Int) -> Bool {
  answers = steps.filter(step => step.is_call)
  answers.size == count <= @calls.size
    and every at, step in answers { @is_answer(step, @calls[at]) }
}

// The house has done all that it can. No other written bid can pay the asking price, and if a
// written bid stands, no earlier one could pay its price.
pub spec fn Auction.is_settled(self, standing: Bid?) -> Bool {
  every at, order in @book {
    (if order.allows(@terms.asking(standing?.amount)) { standing?.paddle == order.paddle })
      and if standing is some(bid) and bid.channel is :written and order.allows(bid.amount) {
        any held in 0..=at {
          @book[held].paddle == bid.paddle and @book[held].allows(bid.amount)
        }
      }
  }
}

// This written bid covers the opening price and the reserve.
pub spec fn Auction.could_buy(self, at: Int) -> Bool {
  order = @book.get(at) else return false
  order.allows(@terms.opening) and order.allows(@terms.reserve else 0)
}

// Nobody who could buy the lot is stuck in the lead below the reserve, or could take over there.
spec fn Auction.reserve_is_in_reach(self, standing: Bid?) -> Bool {
  bid = standing else return true
  every at, order in @book {
    if @could_buy(at) and bid.amount < (@terms.reserve else 0) {
      bid.paddle != order.paddle and not @has_priority(Bid { ..bid, paddle: order.paddle })
    }
  }
}

pub spec fn standing_after(steps: [Step]) -> Bid? { (try steps.last()).after() }

// Each step starts from where the one before it ended.
pub spec fn is_unbroken(steps: [Step]) -> Bool {
  every at, step in steps {
    step.before == if at == 0 { none } else { steps[at - 1].after() }
  }
}

// Every bid is fair, each call is answered in its turn, the house left nothing undone, and the last
// bid wins if it meets the reserve.
pub spec fn Auction.is_fair_outcome(self, outcome: Outcome) -> Bool {
  last = standing_after(outcome.steps)
  is_sold = last is some(bid) and bid.amount >= (@terms.reserve else 0)
  is_unbroken(outcome.steps)
    and (every step in outcome.steps {
      if step.is_taken() { @is_fair(step) }
    })
    and (every at, step in outcome.steps { @is_in_turn(step, at) })
    and @answers_calls(outcome.steps, @calls.size)
    and @is_settled(last)
    and outcome.winner == (if is_sold { last } else { none })
    and if outcome.winner is some(winner) { @is_allowed(winner) }
}

// What `run` does after these steps.
pub spec fn Auction.next_step(self, done: [Step]) -> Step? {
  opaque
  standing = standing_after(done)
  calls_heard = done.count(step => step.is_call)
  if @house_may_add(calls_heard) and @house_step(standing) is some(step) { return step }
  @answer(try @calls.get(calls_heard), standing)
}

// Each step is the one that `run` would choose.
pub spec fn Auction.is_start_of_run(self, steps: [Step]) -> Bool {
  every at, step in steps { @next_step(steps[..at]) == step }
}

// There's only one such list.
pub spec fn Auction.is_whole_run(self, steps: [Step]) -> Bool {
  @next_step(steps) is none and @is_start_of_run(steps)
}

// `other` has the same prices and bids, apart from how much of each limit `outcome` left unspent.
// The winner's may be anything that covers the price. Anyone else's may be anything that gives the
// same yes or no to each price that came up. Each has to give the same answer to its own rows in a
// log.
pub spec fn Auction.differs_only_in_unspent(self, other: Auction, outcome: Outcome) -> Bool {
  @terms == other.terms
    and @is_logged == other.is_logged
    and @book.size == other.book.size
    and @calls.size == other.calls.size
    and (every at, call in @calls {
      twin = other.calls[at]
      call == Call { ..twin, budget_left: call.budget_left }
        and call.is_affordable() == twin.is_affordable()
    })
    and every at, order in @book {
      twin = other.book[at]
      is_untested = @answer_alike(order, twin, standing_after(outcome.steps))
        and every step in outcome.steps { @answer_alike(order, twin, step.before) }
      order.paddle == twin.paddle
        and (both_cover(outcome.winner, order, twin) or is_untested)
        and every call in @calls { judge_alike(order, twin, call) }
    }
}

pub spec fn judge_alike(order: Order, twin: Order, call: Call) -> Bool {
  if call.channel is :written and call.paddle == order.paddle {
    (call.amount <= order.maximum) == (call.amount <= twin.maximum)
      and order.allows(call.amount) == twin.allows(call.amount)
  }
}

pub spec fn both_cover(winner: Bid?, order: Order, twin: Order) -> Bool {
  winner is some(bid)
    and bid.paddle == order.paddle
    and order.allows(bid.amount)
    and twin.allows(bid.amount)
}

pub spec fn Auction.answer_alike(self, order: Order, twin: Order, standing: Bid?) -> Bool {
  (asking, reserve) = (@terms.asking(standing?.amount), @terms.reserve)
  order.allows(asking) == twin.allows(asking)
    and (if reserve is some(price) { order.allows(price) == twin.allows(price) })
    and if standing is some(bid) { order.allows(bid.amount) == twin.allows(bid.amount) }
}
