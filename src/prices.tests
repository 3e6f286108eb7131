fn terms_with(reserve: Amount?) -> Terms {
  bands: List<Band> = [Band { from: 1000, step: 100 }, Band { from: 2000, step: 200 }]
  Terms { opening: 500, reserve, increments: Increments { first_step: 50, bands } }
}

test "the first bid is asked at the opening price" {
  expect terms_with(each(none, 100, 800)).asking(none) == 500
}

test "the increment is that of the band that the standing bid is in" {
  terms = terms_with(none)
  expect terms.asking(999) == 1000
  expect terms.asking(1000) == 1100
  expect terms.asking(1900) == 2000
  expect terms.asking(90_000) == 90_200
}

test "a reserve between two steps is a step too" {
  terms = terms_with(820)
  expect terms.asking(750) == 800
  expect terms.asking(800) == 820
  expect terms.asking(820) == 850
  expect terms.meets_reserve(820) and not terms.meets_reserve(819)
}

// Lists the step prices below `end`, row by row. Each row is its `from` and its `step`.
fn listed_step_prices(rows: [(Int, Int)], end: Int) -> List<Int> {
  var listed = List<Int>()
  for at, (from, step) in rows {
    var price = from
    while price < (rows.get(at + 1)?.0 else end) {
      listed.push(price)
      price += step
    }
  }

  listed
}

test "the asking price is the first step price or reserve above the standing bid" {
  (first_step, middle, last) = (each(1, 4, 7, 30), each(1, 3, 5, 30), each(1, 6))
  reserve: Amount = each(1, 10, 17, 33)
  bands: List<Band> = [Band { from: 10, step: middle }, Band { from: 25, step: last }]
  terms = Terms { opening: 3, reserve, increments: Increments { first_step, bands } }
  stops = listed_step_prices([(0, first_step), (10, middle), (25, last)], 60) + [reserve]
  for standing in 1..50 {
    expect terms.asking(standing) == stops.filter(price => price > standing).min()
  }
}

test "money is written with its sign or its code" {
  expect money("£", 1500) == "£1,500" and money("CHF", 20) == "CHF 20"
}
