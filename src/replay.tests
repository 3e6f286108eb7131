import ./samples { lot, sale_of }

fn results(records: Sale) -> Text {
  play(records)
    .map(played => {
      if played.outcome.winner is some(bid) { "{bid.paddle}:{bid.amount}" } else { "unsold" }
    })
    .join(" ")
}

test "a purchase leaves less of the budget for later lots" {
  lots = [
    lot([(1, 2000), (2, 900)]),
    lot([(1, 2000), (2, 900)]),
    lot([(1, 2000)]),
    lot([(1, 2000)]),
  ]
  expect results(sale_of(lots)) == "1:900 1:900 1:500 1:500"
  expect results(sale_of(lots, [(1, 1400)])) == "1:900 2:600 1:500 unsold"
}

test "a lot that's lost or unsold costs nothing" {
  lots = [lot([(1, 600), (2, 900)]), lot([(1, 600)], reserve: 700), lot([(1, 600)], reserve: 600)]
  expect results(sale_of(lots, [(1, 600)])) == "2:700 unsold 1:600"
}

test "live and written purchases come out of one budget" {
  lots = [lot([], [(1, 800)]), lot([(1, 900)]), lot([], [(1, 500)])]
  expect results(sale_of(lots, [(1, 1700)])) == "1:800 1:500 unsold"
}

test "the largest amounts don't overflow" {
  top = 1_000_000_000_000_000_000
  var records = sale_of(List.filled(12, lot([(1, top), (2, top)], reserve: top)), [(1, top)])
  records.increments.first_step = top
  expect results(records) == "1:{top}" + " 2:{top}".repeat(11)
}
