// Why limits that weren't spent make no difference to the bidding on a lot.
part of bidding

pub proof fn unspent_limits_change_no_step(a: Auction, b: Auction, of_a: Outcome, of_b: Outcome) {
  require a.is_fair_outcome(of_a), a.is_whole_run(of_a.steps)
  require b.is_fair_outcome(of_b), b.is_whole_run(of_b.steps)
  require unspent.lots_differ_only_in_unspent(a, b, of_a)

  claim of_a == of_b

  count = min(of_a.steps.size, of_b.steps.size)
  same_first_steps(a, b, of_a, of_b.steps, count)
  same_turn(a, b, of_a, count)
}

proof fn same_first_steps(a: Auction, b: Auction, of_a: Outcome, steps: [Step], count: Int) {
  require a.is_fair_outcome(of_a), a.is_whole_run(of_a.steps), b.is_whole_run(steps)
  require unspent.lots_differ_only_in_unspent(a, b, of_a)
  require 0 <= count <= min(of_a.steps.size, steps.size)

  claim of_a.steps[..count] == steps[..count]

  if count > 0 {
    same_first_steps(a, b, of_a, steps, count - 1)
    same_turn(a, b, of_a, count - 1)
  }
}

proof fn same_turn(a: Auction, b: Auction, of_a: Outcome, count: Int) {
  require a.is_fair_outcome(of_a),
    a.is_whole_run(of_a.steps),
    unspent.lots_differ_only_in_unspent(a, b, of_a)
  require 0 <= count <= of_a.steps.size

  claim a.next_step(of_a.steps[..count]) == b.next_step(of_a.steps[..count])

  standing = standing_after(of_a.steps[..count])
  if of_a.winner is some(winner) { leads_to_winner(a, of_a, winner, count) }
  same_house_step(a, b, standing, of_a.winner)
}

// Either the winner pays at least the next asking price, or the price has stopped rising.
spec fn Auction.leads_to(self, standing: Bid?, winner: Bid) -> Bool {
  @terms.asking(standing?.amount) <= winner.amount
    or standing == winner
    or (standing?.amount == winner.amount
      and standing?.channel == :written
      and winner.channel is :written)
}

proof fn leads_to_winner(auction: Auction, outcome: Outcome, winner: Bid, count: Int) {
  require auction.is_fair_outcome(outcome), outcome.winner == winner
  require 0 <= count <= outcome.steps.size
  decreases outcome.steps.size - count

  claim auction.leads_to(standing_after(outcome.steps[..count]), winner)

  if count < outcome.steps.size { leads_to_winner(auction, outcome, winner, count + 1) }
}

// The winner's limit could only matter past the hammer price, and by then every rival is out.
proof fn same_house_step(a: Auction, b: Auction, standing: Bid?, winner: Bid?) {
  require a.terms == b.terms, a.book.size == b.book.size
  require every at, order in a.book {
    order.paddle == b.book[at].paddle
      and (unspent.both_cover(winner, order, b.book[at])
        or unspent.agree_on_prices_in_play(a.terms, order, b.book[at], standing))
  }

  require if winner is some(bid) {
    a.leads_to(standing, bid)
      and a.is_settled(bid)
      and a.is_allowed(bid)
      and a.house_step(bid) is none
      and bid.amount >= (a.terms.reserve else 0)
  }

  claim a.house_step(standing) == b.house_step(standing)

  if standing is some(bid) {
    prove a.book.find_where(order => order.limit() >= bid.amount)
      == b.book.find_where(order => order.limit() >= bid.amount)
    prove a.priority_step(bid) == b.priority_step(bid)
    if a.priority_step(bid) is not none { return }
  }

  asking = a.terms.asking(standing?.amount)
  prove if winner is some(bid) { asking <= bid.amount or leads(bid.paddle, standing) }
  prove a.book.find_where(order => not leads(order.paddle, standing) and order.limit() >= asking)
    == b.book.find_where(order => not leads(order.paddle, standing) and order.limit() >= asking)
}
