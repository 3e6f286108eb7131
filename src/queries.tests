import ./samples { lot, sale_of, sold, unsold }

fn reasons_for(checked: Lot) -> List<Reason> {
  records = sale_of([checked])
  audit(records, replay.play(records)).queried.get(0) else []
}

test "a lot isn't queried if it agrees with its result, or has none" {
  expect reasons_for(lot([(1, 900)])) == []
  expect reasons_for(sold(lot([(1, 900)]), 1, 500)) == []
  expect reasons_for(unsold(lot([(1, 400)]))) == []
}

test "a lot is queried if its buyer, its price or whether it sold differs" {
  expect reasons_for(sold(lot([(1, 900)]), 2, 500)) == [:differs]
  expect reasons_for(sold(lot([(1, 900)]), 1, 600)) == [:differs]
  expect reasons_for(unsold(lot([(1, 900)]))) == [:differs]
  expect reasons_for(sold(lot([(1, 400)]), 1, 400)) == [:differs]
}

test "notes are held for a queried lot's bidders and its recorded buyer, with their lots in order" {
  records = sale_of([
    sold(lot([(1, 900)], [(3, 100), (3, 200)]), 4, 600),
    sold(lot([(1, 500), (2, 900)]), 2, 600),
    sold(lot([(1, 500)], [(1, 600)]), 1, 600),
  ])
  held = audit(records, replay.play(records)).held
  expect held.size == 3 and held[1] == [0, 2] and held[3] == [0] and held[4] == [0]
}
