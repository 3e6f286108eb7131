import ./prices
import ./random_sales { random_sale, sales_per_test }
import ./samples { logged, sale_of, sale_with_log }

// What's said of each step of a lot, and then of the hammer.
fn said(lot: Lot, budgets: [(Paddle, prices.Amount)] = []) -> List<Text> {
  records = sale_of([lot], budgets)
  played = replay.play(records)[0]
  played.outcome.steps.map(step => explain_step(records, lot, played, step))
    + [explain_hammer(records, played)]
}

test "a tie is explained by when the bids arrived" {
  expect said(samples.lot([(1, 600), (2, 600)])) == [
    "The opening price.",
    "One step of £100 over Ann Ash. Bo Birch's maximum of £600 allows no further step.",
    "Takes over from Bo Birch at the same price, as the earlier written bid: "
      + "1970-01-01 00:00 against 1970-01-01 01:00. Ann Ash's maximum of £600 allows no further step.",
    "Sold to Ann Ash for £600. The next bid would have been £700.",
  ]
}

test "a tie between bids of the same minute is explained by their rows" {
  var lot = samples.lot([(1, 600), (2, 600)])
  var bids = copy lot.written.bids
  bids[1].received = bids[0].received
  lot.written = samples.book_of(bids)
  expect said(lot)[2].contains("both are dated 1970-01-01 00:00, and this one is listed first")
}

test "a tie with a raised bid is explained by the rows that first covered the price" {
  expect said(samples.lot([(1, 600), (2, 600), (1, 900), (2, 650)]))[2]
    == "Takes over from Bo Birch at the same price, as the earlier written bid: "
      + "1970-01-01 00:00 against 1970-01-01 01:00."
  expect said(samples.lot([(1, 500), (2, 600), (2, 900), (1, 700), (1, 750)]))[3]
    == "Takes over from Ann Ash at the same price, as the earlier written bid: "
      + "1970-01-01 02:00 against 1970-01-01 03:00. At this price, Ann Ash's bid dates from a raise."
}

test "only the latest maximum is said to stop the house" {
  expect said(samples.lot([(1, 500), (1, 700)], [(3, 600)]))[..3] == [
    "The opening price.",
    "One step of £100 over Ann Ash.",
    "One step of £100 over Cy Cedar. Ann Ash's maximum of £700 allows no further step.",
  ]
}

test "steps that aren't one increment say why" {
  expect said(samples.lot([(1, 2000)], reserve: 800))[0].starts_with("Straight to the reserve")
  expect said(samples.lot([], [(1, 500), (2, 520), (1, 900)], reserve: 520))[1..3] == [
    "A short step of £20 over Ann Ash, to meet the reserve.",
    "A jump past the asking price of £600.",
  ]
}

test "a live bidder who comes up to the reserve isn't said to have a rival" {
  expect said(samples.lot([], [(1, 500), (1, 600)], reserve: 600))[1]
    == "They choose to raise their own bid, to meet the reserve."
}

test "a raise of one's own bid is a short step only if the reserve was the asking price" {
  expect said(samples.lot([], [(1, 500), (1, 520)], reserve: 520))[1]
    == "They choose to raise their own bid by a short step of £20, to meet the reserve."
  expect said(samples.lot([], [(1, 500), (1, 530)], reserve: 520))[1]
    == "They choose to raise their own bid, to meet the reserve."
}

test "a short step after a live bid goes back to the usual steps, unless it meets the reserve" {
  back = "A short step of £50 over Bo Birch, back to the usual steps."
  expect said(samples.lot([(1, 900)], [(2, 850)]))[2]
    == "{back} Ann Ash's maximum of £900 allows no further step."
  expect said(samples.lot([], [(2, 850), (1, 900)], reserve: each(850, 950)))[1] == back
  expect said(samples.lot([], [(2, 850), (1, 900)], reserve: 900))[1]
    == "A short step of £50 over Bo Birch, to meet the reserve."
}

test "an opening price between two steps is followed by a short step" {
  expect said(Lot { ..samples.lot([(1, 650), (2, 1000)]), opening: 625 }) == [
    "The opening price. Ann Ash's maximum of £650 allows no further step.",
    "A short step of £75 over Ann Ash, back to the usual steps.",
    "Sold to Bo Birch for £700. The next bid would have been £800.",
  ]
}

test "a step stops short where the next row of increments begins" {
  var records = sale_of([Lot { ..samples.lot([(1, 900), (2, 1000)]), opening: 900 }])
  records.increments = prices.Increments {
    first_step: 300,
    bands: [prices.Band { from: 1000, step: 100 }],
  }

  played = replay.play(records)[0]
  expect explain_step(records, records.lots[0], played, played.outcome.steps[1])
    .starts_with("A short step of £100 over Ann Ash, back to the usual steps.")
  expect explain_hammer(records, played)
    == "Sold to Bo Birch for £1,000. The next bid would have been £1,100."
}

test "a budget is named when it's what stops the house" {
  expect said(samples.lot([(1, 900)]), [(1, 550)])[0]
    == "The opening price. Ann Ash's remaining budget of £550 allows no further step."
}

test "each refusal has its reason" {
  expect said(samples.lot([], [(1, 500), (1, 600), (2, 550), (2, 900)]), [(2, 800)])[1..4] == [
    "Refused: they already hold the bid.",
    "Refused: the asking price is £600.",
    "Refused: their remaining budget is £800.",
  ]
}

test "each refusal of a written row has its reason" {
  lot = logged([(1, 900)], [(1, 500), (1, 1000), (1, 900), (1, 600), (3, 600), (1, 800)])
  records = sale_with_log([lot], [(1, 800)])
  played = replay.play(records)[0]
  refused = played.outcome.steps.filter(step => not step.is_taken())
  expect refused.map(step => explain_step(records, lot, played, step)) == [
    "Refused: it's over their maximum of £900.",
    "Refused: their remaining budget is £800.",
    "Refused: they already hold the bid.",
    "Refused: the asking price is £700.",
  ]
}

test "an unsold lot says what it fell short of" {
  expect said(samples.lot([])) == ["Not sold. No bid was taken at the opening price of £500."]
  expect said(samples.lot([(1, 700)], reserve: 800))[1]
    == "Not sold. Bidding ended at £500, below the reserve of £800."
}

test "a written bid's status says what has stopped it" {
  played =
    replay.play(sale_of([samples.lot([(1, 900), (2, 550), (3, 900), (4, 900)])], [(3, 550)]))[0]
  statuses = played.auction.book.map(order => order_status(played, order, 1).words)
  expect statuses == ["leading", "out: max", "out: budget", "can bid"]
}

test "an earlier bid that's about to take over at its maximum isn't shown as out" {
  played = replay.play(sale_of([samples.lot([(1, 600), (2, 600)])]))[0]
  expect played.outcome.winner?.paddle == 1
  expect order_status(played, played.auction.book[0], 2).words == "can match"
}

test "with a log, an earlier bid can match only if it goes on to take over" {
  (next, status) = each(((1, 500), "can match"), ((3, 500), "can match"), ((3, 600), "out: max"))
  played = replay.play(sale_with_log([logged([(1, 500), (2, 500)], [(2, 500), next])]))[0]
  expect order_status(played, played.auction.book[0], 1).words == status
}

fn house_bids_for(paddle: Paddle, steps: [Step]) -> Bool {
  steps.any(step => step.bid.paddle == paddle and step.bid.channel is :written and step.is_taken())
}

// Whether the records and the rest of the lot bear out a status that's shown after `done` steps.
fn is_borne_out(status: Str, played: PlayedLot, order: Order, done: Size) -> Bool {
  standing = played.outcome.standing(done)
  if standing?.paddle == order.paddle { return status == "leading" }

  to_come = played.outcome.steps[done..]
  asking = played.auction.terms.asking(standing?.amount)
  left = order.budget_left else order.maximum
  is_finished = not house_bids_for(order.paddle, to_come)
  match status {
    "out: max" => is_finished and order.maximum < asking
    "out: budget" => is_finished and left < asking <= order.maximum
    "can bid" => asking <= min(order.maximum, left)
    "can match" if played.auction.is_logged => to_come.any(step => {
      step.is_taken() and step.bid.paddle == order.paddle and step.bid.amount == standing?.amount
    })
    "can match" => to_come.first() is some(next)
      and next.bid.paddle == order.paddle
      and next.bid.amount == standing?.amount
    else => false
  }
}

test "what the screen says of a written bid is borne out by the rest of the lot" {
  has_log = each(false, true)
  for seed in 0..sales_per_test {
    records = random_sale(seed, has_log)
    for at, played in replay.play(records) {
      steps = played.outcome.steps
      for done in 0..=steps.size {
        for order in played.auction.latest_orders() {
          status = order_status(played, order, done).words
          expect (seed, status, is_borne_out(status, played, order, done)) == (seed, status, true)
        }
      }

      for done, step in steps {
        if explain_step(records, records.lots[at], played, step).contains("no further step") {
          expect (seed, house_bids_for(step.bid.paddle, steps[done + 1..])) == (seed, false)
        }
      }
    }
  }
}

// All that could truly be said of a limit that stops the house after this bid.
fn true_limits(records: Sale, played: PlayedLot, bid: Bid) -> List<Text> {
  order = played.auction.latest_order(bid.paddle) else return []
  limits: List<(Str, Int)> = [
    ("maximum", order.maximum),
    ("remaining budget", order.budget_left else 0),
  ]
  name = records.name_of(bid.paddle)
  limits
    .filter(((_, limit)) => bid.amount <= limit < played.auction.terms.asking(bid.amount))
    .map(((kind, limit)) => "{name}'s {kind} of {records.money(limit)} allows no further step.")
}

test "a limit that allows no further step is given with the name of the client who has it" {
  has_log = each(false, true)
  var checked = 0
  for seed in 0..sales_per_test {
    records = random_sale(seed, has_log)
    for at, played in replay.play(records) {
      for step in played.outcome.steps {
        text = explain_step(records, records.lots[at], played, step)
        if not text.contains("no further step") { continue }
        is_named = true_limits(records, played, step.bid).any(words => text.ends_with(words))
        expect (seed, text, is_named) == (seed, text, true)
        checked += 1
      }
    }
  }

  expect checked >= sales_per_test / 2
}
