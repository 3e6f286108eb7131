test "bids are kept by their time, and then in the order they were added" (hours: List<u8>) {
  bids = List.filled_by(hours.size, at => {
    WrittenBid { paddle: at, maximum: 900, received: Moment.epoch() + 1h * (hours[at] % 4) }
  })

  var written = Book()
  for bid in bids { written.add(bid) }
  expect written.bids == bids.sorted_by(bid => bid.received)
}

fn anns(maximum: Amount, hour: Int) -> WrittenBid {
  WrittenBid { paddle: 1, maximum, received: Moment.epoch() + 1h * hour }
}

test "a client's raises may be added in any order" {
  bids = [anns(600, 1), anns(700, 2), anns(900, 3)]
  (start, stride) = (each(0..3), each(1, 2))
  var written = Book()
  for nth in 0..3 { written.add(bids[(start + nth * stride) % 3]) }
  expect written.bids == bids
}

test "a bid is refused unless it fits in with each of its client's others" {
  var written = Book()
  written.add(anns(600, 1))
  written.add(anns(900, 3))
  expect written.add(anns(each(700, 900, 1000), 3)) fails :same_time
  misfit = each(anns(600, 0), anns(550, 2), anns(600, 2), anns(900, 2), anns(950, 2), anns(800, 4))
  expect written.add(misfit) fails :not_higher
  expect written.bids == [anns(600, 1), anns(900, 3)]
}
