import ./outputs { story }

// The lot opens at 500 and rises by 100. Paddle 1 left the first maximum, and so on.
fn auction(maximums: [Amount], reserve: Amount? = none) -> Auction {
  Auction {
    terms: Terms { opening: 500, reserve, increments: prices.Increments { first_step: 100 } },
    book: List.filled_by(maximums.size, at => Order { paddle: at + 1, maximum: maximums[at] }),
  }
}

fn Auction.outcome(self) -> Outcome { @run(1000) else panic("these lots are short") }

fn Auction.sold(self) -> (Int, Int)? {
  winner = try @outcome().winner
  (winner.paddle, winner.amount)
}

fn Auction.with_room(self, calls: [(Paddle, Amount)]) -> Auction {
  Auction {
    ..self,
    calls: calls.map(((paddle, amount)) => Call { paddle, amount, channel: :room }),
  }
}

test "a written bid with no rival buys at the opening price" {
  expect story(auction([2000]).outcome()) == "+1:500"
  expect auction([499]).sold() is none
  expect auction([]).sold() is none
}

test "the earlier of equal maximums wins, whoever's turn it is" {
  expect story(auction([700, 700]).outcome()) == "+1:500 +2:600 +1:700"
  expect story(auction([800, 800]).outcome()) == "+1:500 +2:600 +1:700 +2:800 +1:800"
  expect auction([600, 900, 900, 900]).sold() == (2, 900)
}

test "a higher maximum pays as little as will win" {
  rival = each(700, 800)
  expect auction([5000, rival]).sold() == (1, rival)
  expect auction([rival, 5000]).sold() == (2, rival + 100)
}

test "a maximum between two steps counts as the lower step" {
  expect auction([1000, 1050]).sold() == (1, 1000)
}

test "the house goes straight to a reserve that its client can meet" {
  expect story(auction([2000], reserve: 850).outcome()) == "+1:850"
  expect story(auction([800, 850], reserve: 850).outcome()) == "+1:500 +2:850"
  expect auction([850, 850], reserve: 850).sold() == (1, 850)
  expect auction([800, 800], reserve: 850).sold() is none
}

test "the house stops at what's left of a budget" {
  var lot = auction([2000, 900])
  lot.book[0].budget_left = 750
  expect story(lot.outcome()) == "+1:500 +2:600 +1:700 +2:800"
}

test "two written bids from one person don't compete" {
  var lot = auction([900, 2000])
  lot.book[1].paddle = 1
  expect story(lot.outcome()) == "+1:500"
}

test "the house answers the room until its client's maximum is reached" {
  expect story(auction([900]).with_room([(8, 600), (8, 800)]).outcome())
    == "+1:500 8:600 +1:700 8:800 +1:900"
  expect story(auction([900]).with_room([(8, 650), (9, 2000)]).outcome())
    == "+1:500 8:650 +1:700 9:2000"
}

test "the room can win at exactly an absent bidder's maximum" {
  expect auction([800]).with_room([(8, 600), (8, 800)]).sold() == (8, 800)
}

test "the house answers a live bid between two steps with the next step price" {
  amount: Amount = each(801, 850, 899)
  lot = auction([900]).with_room([(2, amount)])
  expect story(lot.outcome()) == "+1:500 2:{amount} +1:900" and lot.sold() == (1, 900)
  expect auction([900]).with_room([(2, 900)]).sold() == (2, 900)
}

test "a live bidder is asked for the next step price too" {
  lot = auction([]).with_room([(2, 800), (3, 950), (1, 975), (2, 1000)])
  expect story(lot.outcome()) == "2:800 3:950 too_low 2:1000" and lot.sold() == (2, 1000)
}

test "the bidding returns to its steps after a reserve between two" {
  lot = auction([950, 1000], reserve: 950)
  expect story(lot.outcome()) == "+1:950 +2:1000" and lot.sold() == (2, 1000)
  tied = auction([1000, 1000], reserve: 950)
  expect story(tied.outcome()) == "+1:950 +2:1000 +1:1000" and tied.sold() == (1, 1000)
}

test "a call below the asking price changes nothing" {
  lot = auction([]).with_room([(8, 499), (8, 500), (9, 500), (9, 599)])
  expect story(lot.outcome()) == "too_low 8:500 too_low too_low" and lot.sold() == (8, 500)
}

test "a client who turns up isn't played off against her own written bid" {
  expect story(auction([900]).with_room([(1, 600)]).outcome()) == "+1:500 already_leading"
  expect story(auction([500]).with_room([(8, 600), (1, 700)]).outcome()) == "+1:500 8:600 1:700"
}

test "a live bidder may raise their own bid only to meet the reserve" {
  lot = auction([], reserve: 800).with_room([(8, 500), (8, 700), (8, 800), (8, 900)])
  expect story(lot.outcome()) == "8:500 already_leading 8:800 already_leading"
}

test "a call is refused if it's over what's left of the budget" {
  var lot = auction([]).with_room([(8, 701), (8, 700)])
  for edit call in lot.calls { call.budget_left = 700 }
  expect story(lot.outcome()) == "over_budget 8:700"
}

// Says who wins among written bids, and for how much, without any bidding.
fn sealed_result(maximums: [Amount], opening: Int, reserve: Int) -> (Int, Int)? {
  least = max(opening, reserve)
  tops = maximums.map(maximum => if maximum < least { 0 } else { max(least, maximum / 100 * 100) })
  best = try tops.max()
  winner = try tops.find(best)
  if best < least { return none }
  var price = least
  for at, top in tops {
    if at != winner {
      price = max(price, if at < winner { top / 100 * 100 + 100 } else { top })
    }
  }

  (winner + 1, price)
}

test "any four written bids end as they would if they were just compared" {
  amounts: List<Amount> = [400, 500, 600, 700, 750, 800, 900, 1200]
  opening: Amount = each(500, 725)
  reserve: Amount = each(100, 600, 750, 800)
  for choice in 0..4096 {
    maximums = [1, 8, 64, 512].map(place => amounts[choice / place % 8])
    var lot = auction(maximums, reserve)
    lot.terms.opening = opening
    expect lot.sold() == sealed_result(maximums, opening, reserve)
  }
}

// Paddles 8 and 9 are in the room, and the other rows are written.
fn Auction.with_log(self, rows: [(Paddle, Amount)]) -> Auction {
  calls = rows.map(((paddle, amount)) => {
    Call { paddle, amount, channel: if paddle >= 8 { :room } else { :written } }
  })

  Auction { ..self, calls, is_logged: true }
}

test "the house adds nothing to a log until its rows run out" {
  lot = auction([800]).with_log([(8, 500), (9, 600), (8, 600)])
  expect story(lot.outcome()) == "8:500 9:600 too_low +1:700"
  expect lot.outcome().steps.map(step => step.is_call) == [true, true, true, false]
  expect auction([800, 800]).with_log([]).outcome() == auction([800, 800]).outcome()
}

test "a written row is refused for the first reason that applies, and changes nothing" {
  var lot = auction([900])
  lot.book[0].budget_left = 800
  expect story(
    lot.with_log([(1, 500), (1, 901), (1, 801), (1, 800), (8, 600), (1, 800), (1, 650)]).outcome()
  ) == "1:500 over_maximum over_budget already_leading 8:600 wrong_price wrong_price +1:700"
}

test "a written row may bid the asking price or a reserve above it" {
  lot = auction([2000], reserve: 850)
  expect story(lot.with_log([(8, 500), (1, 850)]).outcome()) == "8:500 1:850"
  expect story(lot.with_log([(1, 500), (8, 800), (1, 850)]).outcome()) == "1:500 8:800 1:850"
  expect story(lot.with_log([(8, each(850, 900)), (1, 850)]).outcome()).contains("wrong_price")
  expect story(lot.with_log([(1, 900)]).outcome()) == "wrong_price +1:850"
  expect story(lot.with_log([(1, 500), (1, 850)]).outcome()) == "1:500 already_leading"
}

test "a written row may take over only from a later written bid" {
  lot = auction([500, 500, 500])
  expect story(lot.with_log([(3, 500), (2, 500)]).outcome()) == "3:500 2:500 +1:500"
  expect story(lot.with_log([(2, 500), (3, 500)]).outcome()) == "2:500 wrong_price +1:500"
  expect story(lot.with_log([(8, 500), (1, 500)]).outcome()) == "8:500 wrong_price"

  // Her own bid in the room isn't a written one.
  var in_person = lot.with_log([(3, 500), (1, 500)])
  in_person.calls[0].channel = :room
  expect story(in_person.outcome()) == "3:500 wrong_price"
}

test "a log may use any client, and cost the winner more than the least that would win" {
  expect auction([700, 2000]).sold() == (2, 800)
  expect auction([2000, 700]).sold() == (1, 700)
  expect auction([2000, 700]).with_log([(2, 500), (1, 600), (2, 700), (1, 800)]).sold() == (1, 800)
}

// The raise comes after all that's in the book so far.
fn Auction.with_raise(self, paddle: Paddle, maximum: Amount) -> Auction {
  Auction { ..self, book: @book + [Order { paddle, maximum }] }
}

test "the house bids up to a raised maximum, and goes straight to a reserve that it meets" {
  expect story(
    auction([600]).with_raise(1, 900).with_room([(8, 600), (8, 800), (8, 1000)]).outcome()
  ) == "+1:500 8:600 +1:700 8:800 +1:900 8:1000"
  expect story(auction([600], reserve: 800).with_raise(1, 900).outcome()) == "+1:800"
}

test "a raise keeps its client's place at the prices that they already covered" {
  expect story(auction([700, 700]).with_raise(1, 900).outcome()) == "+1:500 +2:600 +1:700"
  expect story(auction([600, 600]).with_raise(1, 900).outcome()) == "+1:500 +2:600 +1:600"
}

test "a raise doesn't get ahead of a bid that covered the price before it did" {
  expect story(auction([600, 900]).with_raise(1, 900).outcome())
    == "+1:500 +2:600 +1:700 +2:800 +1:900 +2:900"
  expect auction([600, 700]).with_raise(1, 900).sold() == (1, 800)
  expect auction([600, 800], reserve: 800).with_raise(1, 800).sold() == (2, 800)
}

test "a written row is judged by the latest maximum" {
  lot = auction([600]).with_raise(1, 900).with_log([(8, 700), (1, 800), (8, 900), (1, 1000)])
  expect story(lot.outcome()) == "8:700 1:800 8:900 over_maximum"
}

test "a written row may take over only if its client was first to cover that price" {
  lot = auction([600, 700]).with_raise(1, 700)
  expect story(lot.with_log([(8, 500), (2, 600), (1, 600)]).outcome()) == "8:500 2:600 1:600 +2:700"
  expect story(lot.with_log([(8, 600), (2, 700), (1, 700)]).outcome()) == "8:600 2:700 wrong_price"
  expect story(lot.with_log([(8, 600), (1, 700), (2, 700)]).outcome()) == "8:600 1:700 2:700"
}

// Without any bidding, finds the lowest price at which whoever covered it first can't be outbid.
fn lowest_safe_price(rows: [Order], least: Int) -> (Int, Int)? {
  var price = least
  loop {
    first = try rows.first_where(row => row.maximum >= price)
    next = price / 100 * 100 + 100
    if rows.all(row => row.paddle == first.paddle or row.maximum < next) {
      return (first.paddle, price)
    }

    price = next
  }
}

test "any three written bids and two raises end as they would if they were just compared" {
  amounts: List<Amount> = [400, 500, 600, 700, 750, 900]
  reserve: Amount = each(100, 700, 750)
  (first, second) = (each(1..=3), each(1..=3))
  for choice in 0..7776 {
    maximums = [1, 6, 36, 216, 1296].map(place => amounts[choice / place % 6])
    raised_second = maximums[if first == second { 3 } else { second - 1 }]
    if maximums[3] <= maximums[first - 1] or maximums[4] <= raised_second { continue }
    lot = auction(maximums[..3], reserve)
      .with_raise(first, maximums[3])
      .with_raise(second, maximums[4])
    expect lot.sold() == lowest_safe_price(lot.book, max(500, reserve))
  }
}
