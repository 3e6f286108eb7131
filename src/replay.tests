import ./random_sales { random_sale, sales_per_test }
import ./samples { lot, sale_of }
import ./sheets

fn results(records: Sale) -> Text {
  play(records)
    .map(played => {
      if played.outcome.winner is some(bid) { "{bid.paddle}:{bid.amount}" } else { "unsold" }
    })
    .join(" ")
}

test "a purchase leaves less of the budget for later lots" {
  lots = [
    lot([(1, 2000), (2, 900)]),
    lot([(1, 2000), (2, 900)]),
    lot([(1, 2000)]),
    lot([(1, 2000)]),
  ]
  expect results(sale_of(lots)) == "1:900 1:900 1:500 1:500"
  expect results(sale_of(lots, [(1, 1400)])) == "1:900 2:600 1:500 unsold"
}

test "a lot that's lost or unsold costs nothing" {
  lots = [lot([(1, 600), (2, 900)]), lot([(1, 600)], reserve: 700), lot([(1, 600)], reserve: 600)]
  expect results(sale_of(lots, [(1, 600)])) == "2:700 unsold 1:600"
}

test "live and written purchases come out of one budget" {
  lots = [lot([], [(1, 800)]), lot([(1, 900)]), lot([], [(1, 500)])]
  expect results(sale_of(lots, [(1, 1700)])) == "1:800 1:500 unsold"
}

test "the largest amounts don't overflow" {
  top = 1_000_000_000_000_000_000
  var records = sale_of(List.filled(12, lot([(1, top), (2, top)], reserve: top)), [(1, top)])
  records.increments.first_step = top
  expect results(records) == "1:{top}" + " 2:{top}".repeat(11)
}

fn stopped_at(records: Sale, max_steps: Size) -> Text? {
  _ = play(records, max_steps) catch e { return e.lot }
  none
}

test "a sale is refused only past the limit on its steps, and with the lot that passes it" {
  for seed in 0..sales_per_test {
    records = random_sale(seed)
    played = play(records)
    var steps_so_far = 0
    for at, each_lot in played {
      if each_lot.outcome.steps.is_empty() { continue }
      first = steps_so_far
      steps_so_far += each_lot.outcome.steps.size
      for max_steps in [first, steps_so_far - 1] {
        expect stopped_at(records, max_steps) == records.lots[at].number
      }
    }

    expect play(records, steps_so_far) == played
  }
}

const sample_files = embed "../sample/"

fn sample_has(sheet: sheets.Sheet) -> Bool {
  sample_files.any(((name, _)) => name == sheet.file_name())
}

fn sample_sheet(sheet: sheets.Sheet) -> Text {
  (_, contents) = sample_files.first_where(((name, _)) => name == sheet.file_name())
    else panic("the sample has every sheet that a sale needs")
  contents.utf8_lossy()
}

test "the sample's steps, buyers and prices" {
  records = sheets.read_sale(sample_has, sample_sheet)
  stories = play(records).map(played => {
    played.outcome.steps.map(step => "{step.bid.paddle}:{step.bid.amount} {step.move}").join(", ")
  })

  expect stories == [
    "12:900 to_reserve, 11:950 at_asking, 12:1000 at_asking, 11:1100 at_asking, 12:1200 at_asking, "
      + "11:1300 at_asking, 12:1400 at_asking, 11:1500 at_asking, 12:1500 priority",
    "14:2000 to_reserve, 12:2200 at_asking, 14:2400 at_asking, 21:2600 live, 14:2800 at_asking, "
      + "22:3000 live, 14:3200 at_asking",
    "14:1500 at_asking, 11:1600 at_asking, 14:1700 at_asking, 11:1800 at_asking, 14:1800 priority, "
      + "11:1900 at_asking",
    "11:500 at_asking, 21:550 live, 11:600 at_asking, 22:650 live, 11:700 at_asking, 21:750 live",
    "12:300 at_asking, 21:320 live, 12:340 at_asking, 21:400 live",
    "23:2400 live, 22:2600 live, 21:2700 refused(too_low), 23:2800 live, 22:3000 live, "
      + "23:3200 refused(over_budget)",
  ]

  expect results(records) == "12:1500 14:3200 11:1900 21:750 unsold 22:3000"
}
