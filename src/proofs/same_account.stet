// Why two sales that look the same to a bidder give them the same Account, part by part.
part of secrecy

proof fn same_purchases(
  reader: Paddle,
  a: Sale,
  b: Sale,
  in_a: [PlayedLot],
  in_b: [PlayedLot],
  of_a: [Purchase],
  of_b: [Purchase],
) {
  require has_same_catalogue(a, b), witnesses_same(reader, in_a, in_b)
  require disclosure.are_purchases(of_a, reader, a.lots, in_a, in_a.size)
  require disclosure.are_purchases(of_b, reader, b.lots, in_b, in_b.size)

  claim of_a == of_b

  same_lots_bought(reader, in_a, in_b, in_a.size)
}

proof fn same_lots_bought(reader: Paddle, a: [PlayedLot], b: [PlayedLot], count: Int) {
  require witnesses_same(reader, a, b)

  claim lots_bought(reader, a, count) == lots_bought(reader, b, count)

  if count > 0 { same_lots_bought(reader, a, b, count - 1) }
}

proof fn same_losses(
  reader: Paddle,
  a: Sale,
  b: Sale,
  in_a: [PlayedLot],
  in_b: [PlayedLot],
  of_a: [Loss],
  of_b: [Loss],
) {
  require is_replay(in_a, a), is_replay(in_b, b)
  require has_same_catalogue(a, b),
    has_same_affairs(reader, a, b),
    witnesses_same(reader, in_a, in_b)
  require disclosure.are_losses(of_a, reader, a.lots, in_a, in_a.size)
  require disclosure.are_losses(of_b, reader, b.lots, in_b, in_b.size)

  claim of_a == of_b

  lost = lots_lost(reader, a.lots, in_a, in_a.size)
  same_lots_lost(reader, a, b, in_a, in_b, in_a.size)
  prove every nth, at in lost { of_a[nth] == of_b[nth] } by {
    own_limits(reader, in_a[at].auction, a, a.lots[at], in_a[..at])
    own_limits(reader, in_b[at].auction, b, b.lots[at], in_b[..at])
    same_bill(reader, in_a, in_b, at)
    prove of_a[nth].hammer == of_b[nth].hammer
    never_passed_over_without_log(reader, in_a[at])
    never_passed_over_without_log(reader, in_b[at])
    same_offers(reader, in_a[at], in_b[at], of_a[nth].offers, of_b[nth].offers)
  }
}

// Without a log, a live bid is heard only when no written bid but the leader's can pay as much.
proof fn never_passed_over_without_log(reader: Paddle, lot: PlayedLot) {
  require lot.auction.is_fair_outcome(lot.outcome)

  claim lot.auction.is_logged or not disclosure.is_passed_over(reader, lot)

  steps = lot.outcome.steps
  last_taken_stands(steps, steps.size)
  if steps.last_where(step => step.is_taken()) is some(last) and last.is_call {
    prove steps.filter(step => step.is_call).has(last)
  }
}

proof fn last_taken_stands(steps: [bidding.Step], count: Int) {
  require bidding.is_unbroken(steps), 0 <= count <= steps.size

  claim bidding.standing_after(steps[..count])
    == steps[..count].last_where(step => step.is_taken())?.bid

  if count > 0 { last_taken_stands(steps, count - 1) }
}

proof fn own_limits(
  reader: Paddle,
  auction: Auction,
  records: Sale,
  lot: Lot,
  earlier: [PlayedLot],
) {
  require replay.is_prepared(auction, records, lot, earlier), lot.has_bid_from(reader)

  claim replay.is_left(auction.budget_left(reader), records, reader, earlier)
  claim auction.book.first_where(order => order.paddle == reader)?.maximum
    == lot.written.bids.first_where(bid => bid.paddle == reader)?.maximum
  claim auction.book.last_where(order => order.paddle == reader)?.maximum
    == lot.written.bids.last_where(bid => bid.paddle == reader)?.maximum
}

proof fn same_lots_lost(
  reader: Paddle,
  a: Sale,
  b: Sale,
  in_a: [PlayedLot],
  in_b: [PlayedLot],
  count: Int,
) {
  require has_same_affairs(reader, a, b), witnesses_same(reader, in_a, in_b)

  claim lots_lost(reader, a.lots, in_a, count) == lots_lost(reader, b.lots, in_b, count)

  if count > 0 { same_lots_lost(reader, a, b, in_a, in_b, count - 1) }
}

proof fn same_bill(reader: Paddle, a: [PlayedLot], b: [PlayedLot], count: Int) {
  require witnesses_same(reader, a, b), 0 <= count <= a.size

  claim replay.bill(reader, a[..count]) == replay.bill(reader, b[..count])

  if count > 0 { same_bill(reader, a, b, count - 1) }
}

proof fn same_offers(reader: Paddle, a: PlayedLot, b: PlayedLot, of_a: [Offer], of_b: [Offer]) {
  require looks_same(reader, a.outcome, b.outcome), a.auction.is_logged == b.auction.is_logged
  require if a.auction.is_logged { has_same_standing_bids(reader, a.outcome, b.outcome) }
  require disclosure.are_offers(of_a, reader, a), disclosure.are_offers(of_b, reader, b)

  claim of_a == of_b
}
