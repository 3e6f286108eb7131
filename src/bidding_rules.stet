// The rules of the bidding, as the claims in bidding.stet use them. Nothing here runs.
part of bidding

pub spec fn Order.allows(self, amount: Int) -> Bool {
  amount <= @maximum and amount <= (@budget_left else amount)
}

// This client has left a written bid of at least this much, and can afford it.
pub spec fn Auction.is_good_for(self, paddle: Paddle, amount: Int) -> Bool {
  any order in @book { order.paddle == paddle and order.allows(amount) }
}

// Its bidder asked for this bid, and can afford it.
pub spec fn Auction.is_allowed(self, bid: Bid) -> Bool {
  if bid.channel is :written {
    @is_good_for(bid.paddle, bid.amount)
  } else {
    any call in @calls {
      call.paddle == bid.paddle
        and call.amount == bid.amount
        and call.channel == bid.channel
        and bid.amount <= (call.budget_left else bid.amount)
    }
  }
}

// The only bid on top of one's own is a live bidder's choice to come up to the reserve.
pub spec fn Auction.is_fair(self, step: Step) -> Bool {
  @is_allowed(step.bid)
    and if step.before is some(own) and own.paddle == step.bid.paddle {
      step.bid.channel is not :written and own.amount < (@terms.reserve else 0) <= step.bid.amount
    }
}

// Its bidder is the earliest in the book who can pay this much.
pub spec fn Auction.has_priority(self, bid: Bid) -> Bool {
  @book.first_where(order => order.allows(bid.amount))?.paddle == bid.paddle
}

// The house bids the asking price, for the earliest client who can pay it and doesn't lead. It
// bids more only to go to a reserve that they can meet, and less only to match a later written bid.
pub spec fn Auction.is_house_bid(self, step: Step) -> Bool {
  asking = @terms.asking(step.before?.amount)
  reserve = @terms.reserve else 0
  step.bid.channel is :written and match step.move {
    :at_asking | :to_reserve => @book.first_where(
      order => step.before?.paddle != order.paddle and order.allows(asking)
    ) is some(client)
      and step.bid.paddle == client.paddle
      and (step.move is :to_reserve) == (asking < reserve and @is_good_for(client.paddle, reserve))
      and step.bid.amount == if step.move is :to_reserve { reserve } else { asking }
    :priority => step.before is some(later)
      and later.channel is :written
      and step.bid.amount == later.amount
      and step.bid.paddle != later.paddle
      and @has_priority(step.bid)
    :live | :refused(_) => false
  }
}

pub spec fn Auction.is_within_asking(self, step: Step) -> Bool {
  step.bid.amount <= @terms.asking(step.before?.amount) or step.bid.amount == @terms.reserve
}

// The seller asked for this much, or another written bid was good for it. Otherwise it's at most
// the next step price over a bid that had to be beaten: a live one, or a written one that's ahead
// in the book.
pub spec fn Auction.is_forced_price(self, bid: Bid, steps: [Step]) -> Bool {
  bid.amount == @terms.opening
    or bid.amount == @terms.reserve
    or (any rival in @book { rival.paddle != bid.paddle and rival.allows(bid.amount) })
    or any step in steps { step.is_taken() and @had_to_beat(bid, step.bid) }
}

pub spec fn Auction.had_to_beat(self, bid: Bid, rival: Bid) -> Bool {
  rival.paddle != bid.paddle
    and bid.amount <= @terms.increments.step_price_above(rival.amount)
    and if rival.channel is :written { @has_priority(rival) }
}

pub spec fn Call.is_affordable(self) -> Bool { @amount <= (@budget_left else @amount) }

// The call is recorded as it was made. It's taken unless there's a true reason to refuse it.
pub spec fn Auction.is_answer(self, step: Step, call: Call) -> Bool {
  step.bid.paddle == call.paddle
    and step.bid.amount == call.amount
    and step.bid.channel == call.channel
    and if call.channel is :written {
      @is_written_answer(step)
    } else {
      @is_live_answer(step, call)
    }
}

pub spec fn Auction.is_live_answer(self, step: Step, call: Call) -> Bool {
  is_enough = call.amount >= @terms.asking(step.before?.amount)
  is_needless = step.before is some(own)
    and own.paddle == call.paddle
    and not (own.amount < (@terms.reserve else 0) <= call.amount)
  match step.move {
    :live => call.is_affordable() and is_enough and not is_needless
    :refused(:over_budget) => not call.is_affordable()
    :refused(:already_leading) => is_needless
    :refused(:too_low) => not is_enough
    :at_asking | :to_reserve | :priority | :refused(:over_maximum) | :refused(:wrong_price) => false
  }
}

// A written row is refused for the first reason that applies, and otherwise it's taken.
pub spec fn Auction.is_written_answer(self, step: Step) -> Bool {
  bid = step.bid
  client = @book.last_where(order => order.paddle == bid.paddle) else return false
  may_bid = client.allows(bid.amount) and step.before?.paddle != bid.paddle
  asking = @terms.asking(step.before?.amount)
  is_reserve = bid.amount == @terms.reserve and bid.amount > asking
  takes_over = step.before is some(later)
    and later.channel is :written
    and later.amount == bid.amount
    and @is_ahead(bid.paddle, later.paddle, bid.amount)
  match step.move {
    :refused(:over_maximum) => bid.amount > client.maximum
    :refused(:over_budget) => bid.amount <= client.maximum and not client.allows(bid.amount)
    :refused(:already_leading) => client.allows(bid.amount) and step.before?.paddle == bid.paddle
    :refused(:wrong_price) => may_bid and not (bid.amount == asking or is_reserve or takes_over)
    :at_asking => may_bid and bid.amount == asking
    :to_reserve => may_bid and is_reserve
    :priority => may_bid and takes_over
    :live | :refused(:too_low) => false
  }
}

// Of these two clients, `first` is the one who was first to leave a bid that covers this price.
pub spec fn Auction.is_ahead(self, first: Paddle, second: Paddle, price: Int) -> Bool {
  earliest = @book.first_where(order => {
    (order.paddle == first or order.paddle == second) and order.allows(price)
  })

  earliest?.paddle == first
}

// A log's rows all come first. Without one, a call waits until the house has nothing to add.
pub spec fn Auction.is_in_turn(self, step: Step, at: Int) -> Bool {
  (if @is_logged { step.is_call == (at < @calls.size) })
    and if step.is_call { @is_logged or @is_settled(step.before) } else { @is_house_bid(step) }
}

// The steps answer the first `count` calls, each once and in order.
pub spec fn Auction.answers_calls(self, steps: [Step], count: Int) -> Bool {
  answers = steps.filter(step => step.is_call)
  answers.size == count <= @calls.size
    and every at, step in answers { @is_answer(step, @calls[at]) }
}

// The house has done all that it can. No other written bid can pay the asking price, and if a
// written bid stands, no earlier one could pay its price.
pub spec fn Auction.is_settled(self, standing: Bid?) -> Bool {
  every at, order in @book {
    (if order.allows(@terms.asking(standing?.amount)) { standing?.paddle == order.paddle })
      and if standing is some(bid) and bid.channel is :written and order.allows(bid.amount) {
        any held in 0..=at {
          @book[held].paddle == bid.paddle and @book[held].allows(bid.amount)
        }
      }
  }
}

// This written bid covers the opening price and the reserve.
pub spec fn Auction.written_bid_covers_lot(self, at: Int) -> Bool {
  order = @book.get(at) else return false
  order.allows(@terms.opening) and order.allows(@terms.reserve else 0)
}

// This is a live bid that covers the opening price and the reserve, within its bidder's budget.
pub spec fn Auction.live_bid_covers_lot(self, call: Call) -> Bool {
  call.channel is not :written
    and call.is_affordable()
    and call.amount >= max(@terms.opening, @terms.reserve else 0)
}

// Nobody who could buy the lot is stuck in the lead below the reserve, or could take over there.
spec fn Auction.reserve_is_in_reach(self, standing: Bid?) -> Bool {
  bid = standing else return true
  every at, order in @book {
    if @written_bid_covers_lot(at) and bid.amount < (@terms.reserve else 0) {
      bid.paddle != order.paddle and not @has_priority(Bid { ..bid, paddle: order.paddle })
    }
  }
}

pub spec fn standing_after(steps: [Step]) -> Bid? { (try steps.last()).after() }

// Each step starts from where the one before it ended.
pub spec fn is_unbroken(steps: [Step]) -> Bool {
  every at, step in steps {
    step.before == if at == 0 { none } else { steps[at - 1].after() }
  }
}

// Every bid is fair, each call is answered in its turn, the house left nothing undone, and the last
// bid wins if it meets the reserve.
pub spec fn Auction.is_fair_outcome(self, outcome: Outcome) -> Bool {
  last = standing_after(outcome.steps)
  is_sold = last is some(bid) and bid.amount >= (@terms.reserve else 0)
  is_unbroken(outcome.steps)
    and (every step in outcome.steps {
      if step.is_taken() { @is_fair(step) }
    })
    and (every at, step in outcome.steps { @is_in_turn(step, at) })
    and @answers_calls(outcome.steps, @calls.size)
    and @is_settled(last)
    and outcome.winner == (if is_sold { last } else { none })
    and if outcome.winner is some(winner) { @is_allowed(winner) }
}

// What `run` does after these steps.
pub spec fn Auction.next_step(self, done: [Step]) -> Step? {
  opaque
  standing = standing_after(done)
  calls_heard = done.count(step => step.is_call)
  if @house_may_add(calls_heard) and @house_step(standing) is some(step) { return step }
  @answer(try @calls.get(calls_heard), standing)
}

// Each step is the one that `run` would choose.
pub spec fn Auction.is_start_of_run(self, steps: [Step]) -> Bool {
  every at, step in steps { @next_step(steps[..at]) == step }
}

// There's only one such list.
pub spec fn Auction.is_whole_run(self, steps: [Step]) -> Bool {
  @next_step(steps) is none and @is_start_of_run(steps)
}
