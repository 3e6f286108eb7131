import ./outputs { reasons }
import ./samples { logged, lot, sale_of, sale_with_log, sold, unsold }

test "a lot isn't queried if it agrees with its result, or has none" {
  expect reasons(sale_of([lot([(1, 900)])])) == [[]]
  expect reasons(sale_of([sold(lot([(1, 900)]), 1, 500)])) == [[]]
  expect reasons(sale_of([unsold(lot([(1, 400)]))])) == [[]]
}

test "a lot is queried if its buyer, its price or whether it sold differs" {
  expect reasons(sale_of([sold(lot([(1, 900)]), 2, 500)])) == [[:differs]]
  expect reasons(sale_of([sold(lot([(1, 900)]), 1, 600)])) == [[:differs]]
  expect reasons(sale_of([unsold(lot([(1, 900)]))])) == [[:differs]]
  expect reasons(sale_of([sold(lot([(1, 400)]), 1, 400)])) == [[:differs]]
}

test "a refused row is a reason to query a lot only if it's written" {
  expect reasons(sale_with_log([sold(logged([(1, 500)], [(3, 500), (4, 500)]), 3, 500)])) == [[]]
  expect reasons(sale_with_log([sold(logged([(1, 500)], [(3, 500), (1, 500)]), 3, 500)]))
    == [[:refused_row]]
}

test "a lot is queried if it's left unsold although a written bid covered it, within its budget" {
  stuck = unsold(logged([(1, 800)], [(1, 500)], reserve: 800))
  expect reasons(sale_with_log([stuck], [(1, 800)])) == [[:left_unsold]]
  expect reasons(sale_with_log([stuck], [(1, 799)])) == [[]]
  expect reasons(sale_with_log([unsold(logged([(1, 799)], [(1, 500)], reserve: 800))])) == [[]]
  expect reasons(sale_with_log([unsold(logged([(1, 499)], [], reserve: 400))])) == [[]]
}

test "notes are held for a queried lot's bidders and its recorded buyer, with their lots in order" {
  records = sale_of([
    sold(lot([(1, 900)], [(3, 100), (3, 200)]), 4, 600),
    sold(lot([(1, 500), (2, 900)]), 2, 600),
    sold(lot([(1, 500)], [(1, 600)]), 1, 600),
  ])
  held = audit(records, replay.play(records)).held
  expect held.size == 3 and held[1] == [0, 2] and held[3] == [0] and held[4] == [0]
}
