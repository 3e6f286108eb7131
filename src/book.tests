test "bids are kept by their time, and then in the order they were added" (hours: List<u8>) {
  bids = List.filled_by(hours.size, at => {
    WrittenBid { paddle: at, maximum: 900, received: Moment.epoch() + 1h * (hours[at] % 4) }
  })

  var written = Book()
  for bid in bids {
    is_added = written.add(bid)
    expect is_added
  }

  expect written.bids == bids.sorted_by(bid => bid.received)
}
