import system { FakeDisk }
import ./outputs { first_outcome, saved, screen_of, single_spaced, story }
import ./samples { anns_first, anns_raise, with_written }

with Fs, Disk, FileInfo, FileControl = FakeDisk.new()

test "bids are kept by their time, and then in the order they were added" (hours: List<u8>) {
  bids = List.filled_by(hours.size, at => {
    WrittenBid { paddle: at, maximum: 900, received: Moment.epoch() + 1h * (hours[at] % 4) }
  })

  var written = Book()
  for bid in bids { written.add(bid) }
  expect written.bids == bids.sorted_by(bid => bid.received)
}

fn anns(maximum: Amount, hour: Int) -> WrittenBid {
  WrittenBid { paddle: 1, maximum, received: Moment.epoch() + 1h * hour }
}

test "a client's raises may be added in any order" {
  bids = [anns(600, 1), anns(700, 2), anns(900, 3)]
  (start, stride) = (each(0..3), each(1, 2))
  var written = Book()
  for nth in 0..3 { written.add(bids[(start + nth * stride) % 3]) }
  expect written.bids == bids
}

test "a bid is refused unless it fits in with each of its client's others" {
  var written = Book()
  written.add(anns(600, 1))
  written.add(anns(900, 3))
  expect written.add(anns(each(700, 900, 1000), 3)) fails :same_time
  misfit = each(anns(600, 0), anns(550, 2), anns(600, 2), anns(900, 2), anns(950, 2), anns(800, 4))
  expect written.add(misfit) fails :not_higher
  expect written.bids == [anns(600, 1), anns(900, 3)]
}

test "a raised bid wins, whichever of its rows comes first in the file" {
  records = with_written(each([anns_first, anns_raise], [anns_raise, anns_first]), [600, 800])
  expect story(first_outcome(records)) == "+1:500 3:600 +1:700 3:800 +1:900"
  expect screen_of(records, "\r").contains("Sold to Ann for £900.")
  opening = single_spaced(screen_of(records, ""))
  expect opening.contains("1 written bid.") and opening.contains("Ann raised £900")
  expect opening.count("Ann") == 1
  expect saved(records).keys() == ["paddle-3.txt"]
}

test "a raise doesn't cost a client her place" {
  records = with_written([anns_raise, "1,2,700,2026-12-02 09:00", "1,1,700,2026-12-01 09:00"])
  expect story(first_outcome(records)) == "+1:500 +2:600 +1:700"
  expect screen_of(records, "\r").contains("Sold to Ann for £700.")
  expect screen_of(records, "").cut_text("Ann").1 is some(below) and below.contains("Bob")
}

test "a client doesn't lose to an equal raise that came after his bid" {
  records = with_written([anns_first, anns_raise, "1,2,900,2026-12-02 09:00"])
  expect screen_of(records, "\r").contains("Sold to Bob for £900.")
  expect screen_of(records, "").cut_text("Ann").1 is some(below) and below.contains("Bob")
}

test "a raise and a rival's bid of the same time rank in the order of their rows" {
  bobs = "1,2,900,2026-12-03 09:00"
  expect screen_of(with_written([anns_first, bobs, anns_raise]), "\r")
    .contains("Sold to Bob for £900.")
  expect screen_of(with_written([anns_raise, bobs, anns_first]), "\r")
    .contains("Sold to Ann for £900.")
}

test "a raised bid goes straight to a reserve that its first maximum didn't meet" {
  var records = with_written([anns_first, anns_raise])
  records.lots[0].reserve = 800
  expect story(first_outcome(records)) == "+1:800"
    and screen_of(records, "\r").contains("Sold to Ann for £800.")
}
