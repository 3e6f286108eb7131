// Explains each price step to the clerk. It names people and their limits, so none of it may go
// into a note.
import time
import ./bidding { Bid, Order, Paddle, Refusal, Step }
import ./queries { Reason }
import ./replay { PlayedLot }
import ./sale { Lot, Recorded, Sale }

pub fn explain_step(records: Sale, lot: Lot, played: PlayedLot, step: Step) -> Text {
  reason: Text = match step.move {
    :at_asking | :live => explain_price(records, played, step)
    :to_reserve => "Straight to the reserve, which is the least that can buy the lot."
    :priority => explain_priority(records, lot, played, step)
    :refused(refusal) => "Refused: {explain_refusal(records, played, step, refusal)}."
  }

  if step.bid.channel is not :written or not step.is_taken() { return reason }
  order = order_of(played, step.bid.paddle)
  if order.limit() >= played.auction.terms.asking(step.bid.amount) { return reason }
  client = records.name_of(order.paddle)
  "{reason} {client}'s {limit_name(order)} of {records.money(order.limit())} allows no further step."
}

pub fn explain_hammer(records: Sale, played: PlayedLot) -> Text {
  terms = played.auction.terms
  if played.outcome.winner is some(bid) {
    return "Sold to {records.name_of(bid.paddle)} for {records.money(bid.amount)}. "
      + "The next bid would have been {records.money(terms.asking(bid.amount))}."
  }

  if played.outcome.standing(played.outcome.steps.size) is some(bid)
      and terms.reserve is some(reserve) {
    "Not sold. Bidding ended at {records.money(bid.amount)}, below the reserve of {records.money(reserve)}."
  } else {
    "Not sold. No bid was taken at the opening price of {records.money(terms.opening)}."
  }
}

pub fn explain_result(records: Sale, recorded: Recorded) -> Text {
  match recorded {
    :unsold => "Recorded result: not sold."
    :sold(buyer, price) =>
      "Recorded result: sold to {records.name_of(buyer)} for {records.money(price)}."
  }
}

pub table explain_query(reason: Reason) -> Str {
  :differs     => "the replay differs from the result"
  :refused_row => "a written row was refused"
  :left_unsold => "it's left unsold, although a written bid covered the opening price and the reserve"
}

pub table Status | words: Str {
  leading        | "leading"
  can_match      | "can match"
  can_bid        | "can bid"
  out_at_maximum | "out: max"
  out_of_budget  | "out: budget"
}

// Where a written bid is after this many steps.
pub fn order_status(played: PlayedLot, order: Order, steps_done: Size) -> Status {
  standing = played.outcome.standing(steps_done)
  if standing?.paddle == order.paddle { return :leading }
  if takes_over(order.paddle, played.outcome.steps[steps_done..]) { return :can_match }

  asking = played.auction.terms.asking(standing?.amount)
  if order.maximum < asking {
    :out_at_maximum
  } else if order.limit() < asking {
    :out_of_budget
  } else {
    :can_bid
  }
}

// Whether this client takes over before the price rises. In a log, refused rows and other takeovers
// may come first.
fn takes_over(paddle: Paddle, to_come: [Step]) -> Bool {
  next = to_come.first_where(step => {
    step.is_taken() and (step.bid.paddle == paddle or step.move is not :priority)
  })

  next is some(step) and step.move is :priority
}

fn order_of(played: PlayedLot, paddle: Paddle) -> Order {
  played.auction.latest_order(paddle) else panic("the house only bids from its book")
}

fn limit_name(order: Order) -> Str {
  if order.limit() < order.maximum { "remaining budget" } else { "maximum" }
}

fn explain_price(records: Sale, played: PlayedLot, step: Step) -> Text {
  terms = played.auction.terms
  asking = terms.asking(step.before?.amount)
  is_own = step.before?.paddle == step.bid.paddle
  if step.bid.amount > asking and not is_own {
    return "A jump past the asking price of {records.money(asking)}."
  }

  before = step.before else return "The opening price."
  rise = asking - before.amount
  is_short = step.bid.amount == asking and rise < terms.increments.step_at(before.amount)
  if is_own {
    how: Text = if is_short { " by a short step of {records.money(rise)}" } else { "" }
    return "They choose to raise their own bid{how}, to meet the reserve."
  }

  rival = records.name_of(before.paddle)
  if is_short {
    purpose = if asking == terms.reserve {
      "to meet the reserve"
    } else {
      "back to the usual steps"
    }

    "A short step of {records.money(rise)} over {rival}, {purpose}."
  } else {
    "One step of {records.money(rise)} over {rival}."
  }
}

fn explain_priority(records: Sale, lot: Lot, played: PlayedLot, step: Step) -> Text {
  displaced = step.before else panic("priority is taken from a standing bid")
  (first, second) = (received(lot, step.bid), received(lot, displaced))
  evidence: Text = if first == second {
    "both are dated {date_and_time(first)}, and this one is listed first"
  } else {
    "{date_and_time(first)} against {date_and_time(second)}"
  }

  rival = records.name_of(displaced.paddle)
  reason = "Takes over from {rival} at the same price, as the earlier written bid: {evidence}."

  // The rival may be listed higher, by a first maximum that's too low to count here.
  if played.auction.raised_from(displaced.paddle) is some(maximum) and maximum < displaced.amount {
    return "{reason} At this price, {rival}'s bid dates from a raise."
  }

  reason
}

// When its client first left a maximum that covers this bid.
fn received(lot: Lot, bid: Bid) -> Moment {
  lot.written.bids.first_where(
    row => row.paddle == bid.paddle and row.maximum >= bid.amount
  )?.received else panic("priority is between written bids")
}

// Seconds are shown only if there are any.
fn date_and_time(moment: Moment) -> Text {
  clock = "{time.time_of_day(moment)}"
  "{time.date(moment)} {clock.trim_suffix(":00")}"
}

fn explain_refusal(records: Sale, played: PlayedLot, step: Step, refusal: Refusal) -> Text {
  match refusal {
    :already_leading => "they already hold the bid"
    :over_maximum => {
      maximum = order_of(played, step.bid.paddle).maximum
      "it's over their maximum of {records.money(maximum)}"
    }
    :too_low | :wrong_price =>
      "the asking price is {records.money(played.auction.terms.asking(step.before?.amount))}"
    :over_budget => {
      left = played.auction.budget_left(step.bid.paddle) else panic("there's a budget to be over")
      "their remaining budget is {records.money(left)}"
    }
  }
}
