// The lot opens at 500 and rises by 100. Paddle 1 left the first maximum, and so on.
fn auction(maximums: [Amount], reserve: Amount? = none) -> Auction {
  Auction {
    terms: Terms { opening: 500, reserve, increments: prices.Increments { first_step: 100 } },
    book: List.filled_by(maximums.size, at => Order { paddle: at + 1, maximum: maximums[at] }),
  }
}

fn Auction.sold(self) -> (Int, Int)? {
  winner = try @run().winner
  (winner.paddle, winner.amount)
}

fn Auction.story(self) -> Text {
  @run().steps.map(step => "{step.bid.paddle}:{step.bid.amount}").join(" ")
}

test "a written bid with no rival buys at the opening price" {
  expect auction([2000]).story() == "1:500"
  expect auction([499]).sold() is none
  expect auction([]).sold() is none
}

test "the earlier of equal maximums wins, whoever's turn it is" {
  expect auction([700, 700]).story() == "1:500 2:600 1:700"
  expect auction([800, 800]).story() == "1:500 2:600 1:700 2:800 1:800"
  expect auction([600, 900, 900, 900]).sold() == (2, 900)
}

test "a higher maximum pays as little as will win" {
  rival = each(700, 800)
  expect auction([5000, rival]).sold() == (1, rival)
  expect auction([rival, 5000]).sold() == (2, rival + 100)
}

test "a maximum between two steps counts as the lower step" {
  expect auction([1000, 1050]).sold() == (1, 1000)
}

test "the house goes straight to a reserve that its client can meet" {
  expect auction([2000], reserve: 850).story() == "1:850"
  expect auction([800, 850], reserve: 850).story() == "1:500 2:850"
  expect auction([850, 850], reserve: 850).sold() == (1, 850)
  expect auction([800, 800], reserve: 850).sold() is none
}

test "the house stops at what's left of a budget" {
  var lot = auction([2000, 900])
  lot.book[0].budget_left = 750
  expect lot.story() == "1:500 2:600 1:700 2:800"
}

test "two written bids from one person don't compete" {
  var lot = auction([900, 2000])
  lot.book[1].paddle = 1
  expect lot.story() == "1:500"
}
