fn terms_with(reserve: Amount?) -> Terms {
  bands: List<Band> = [Band { from: 1000, step: 100 }, Band { from: 2000, step: 200 }]
  Terms { opening: 500, reserve, increments: Increments { first_step: 50, bands } }
}

test "the first bid is asked at the opening price" {
  expect terms_with(each(none, 100, 800)).asking(none) == 500
}

test "the increment is that of the band that the standing bid is in" {
  terms = terms_with(none)
  expect terms.asking(999) == 1049
  expect terms.asking(1000) == 1100
  expect terms.asking(1900) == 2000
  expect terms.asking(90_000) == 90_200
}

test "a reserve between two steps is a step too" {
  terms = terms_with(820)
  expect terms.asking(750) == 800
  expect terms.asking(800) == 820
  expect terms.asking(820) == 870
  expect terms.meets_reserve(820) and not terms.meets_reserve(819)
}

test "money is written with its sign or its code" {
  expect money("£", 1500) == "£1,500" and money("CHF", 20) == "CHF 20"
}
