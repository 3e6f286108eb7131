import ./samples { lot, sale_of }

test "the disappointed are those who lost a lot, even if it went unsold or they won another" {
  records = sale_of([
    lot([(3, 900), (1, 600)]),
    lot([], [(3, 500), (3, 600)], reserve: 900),
    lot([(2, 500)]),
  ])
  expect disappointed(replay.play(records)) == [1, 3]
}

test "an account has the bidder's own bids, and the price that everyone heard" {
  records = sale_of(
    [lot([(1, 700)]), lot([(1, 600), (2, 7777)], [(1, 750), (3, 800)]), lot([(2, 500)])],
    [(1, 2000)],
  )
  account = account_for(1, records, replay.play(records))
  expect account.name == "Ann Ash"
  expect account.purchases == [Purchase { number: "1", title: "Harbour", price: 500 }]
  expect account.losses == [
    Loss {
      number: "2",
      title: "Harbour",
      opening: 500,
      hammer: Hammer { price: 900, channel: :written, next: 1000 },
      maximum: 600,
      budget_left: 1500,
      offers: [Offer { amount: 750, channel: :room, answer: :blocked_without_log(:too_low) }],
    },
  ]
}
