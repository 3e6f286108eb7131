import system { FakeDisk }
import ./outputs { down, left, render, right, screen_of, single_spaced, up }
import ./sale { Lot, Sale }
import ./samples {
  anns_first, anns_raise, logged, lot, sale_of, sale_with_log, sold, unsold, with_written,
}

with Fs, Disk, FileInfo, FileControl = FakeDisk.new()

fn three_lots() -> Sale {
  sale_of(
    [lot([(1, 600), (2, 600)]), lot([(2, 3000), (3, 3000)], [(4, 3100)]), lot([])],
    [(1, 5000)],
  )
}

fn screen_after(keys: Str) -> Text { screen_of(three_lots(), keys) }

test "a lot begins with its written bids and no steps" {
  screen = screen_after("")
  expect screen.contains("Opens at £500. No reserve. 2 written bids.")
    and screen.contains("step 0 of 3")
  expect screen.lines().any(line => single_spaced(line).contains("Ann Ash £600 £5,000 can bid"))
}

test "Right and Space show one more step, and Left one fewer" {
  two_steps = screen_after("{right} ")
  expect two_steps.contains("£600  Bo Birch (written)") and not two_steps.contains("Takes over")
  expect screen_after("   {left}") == two_steps
}

test "stepping goes on from one lot to the next, and stops at each end of the sale" {
  expect screen_after("    ").contains("Sold to Ann Ash for £600.")
  expect screen_after("\r ") == screen_after(down)
  expect screen_after("{down}{left}") == screen_after("\r")
  expect screen_after(left) == screen_after("")
  expect screen_after("{down}{down}   ").contains("Not sold.")
}

test "the latest step is in view, even after scrolling up" {
  expect screen_after("{down}\r").contains("Sold to Di Dogwood")
  expect screen_after("{down}\r{left}\t\t{up.repeat(30)} ").contains("Sold to Di Dogwood")
}

test "a short step back to the usual steps is shown" {
  screen = screen_of(sale_of([lot([(1, 900)], [(2, 850)])]), "\r", (120, 24))
  expect screen.contains("A short step of £50 over Bo Birch, back to the usual steps.")
  expect screen.contains("Sold to Ann Ash for £900.")
}

test "a takeover gives the seconds of a time only if it has any" {
  records = with_written(["1,2,600,2026-12-01 09:00:30", "1,1,600,2026-12-01 09:00:00"])
  shown = single_spaced(screen_of(records, "\r").replace("│", " "))
  expect shown.contains("as the earlier written bid: 2026-12-01 09:00 against 2026-12-01 09:00:30.")
  expect shown.contains("Sold to Ann for £600.")
}

test "a takeover from a raised bid says whose maximum allows no further step" {
  shown =
    screen_of(with_written([anns_first, anns_raise, "1,2,700,2026-12-02 09:00"]), "\r", (100, 40))
  expect single_spaced(shown.replace("│", " "))
    .contains("Ann's bid dates from a raise. Bob's maximum of £700 allows no further step.")
}

test "n opens the note to someone who lost this lot, and l goes back to the same step" {
  expect screen_after("n").contains("Dear Bo Birch,")
    and screen_after("n").contains("It sold for £600.")
  expect screen_after("n{down}").contains("Dear Cy Cedar,")
  expect screen_after("n{down}ln").contains("Dear Bo Birch,")
  expect screen_after("n{down}l{down}n").contains("Dear Cy Cedar,")
  expect screen_after("  nl") == screen_after("  ")
}

test "Esc goes back from the notes to the same step" {
  records = sale_of([lot([(1, 900)], [(3, 1000)])])
  expect screen_of(records, " n") != screen_of(records, " ")
  expect screen_of(records, " n\x1b") == screen_of(records, " ")
}

test "a sale with no losers has no notes" {
  expect screen_of(sale_of([lot([(1, 500)])]), "n").contains("Nobody lost a lot")
}

test "with no notes, a save isn't offered, and s does nothing" {
  records = sale_of([lot([(1, 900)])])
  names = io.list_names(".")
  expect screen_after("").contains("s save") and not screen_of(records, "").contains("save")
  expect screen_of(records, "s") == screen_of(records, "") and io.list_names(".") == names
}

test "s says where the notes went, until it's dismissed" {
  expect screen_after("s").contains("Saved 2 notes in notes-1")
  expect screen_after("s\r") == screen_after("")
}

test "a save that fails says so" {
  Fs.free_bytes = 0
  expect screen_after("s").contains("The notes weren't all saved")
}

test "/ finds a lot or a note" {
  expect screen_after("/3\r") == screen_after("{down}{down}")
  expect screen_after("/harb\r") == screen_after(down)
  expect screen_after("/3\r/harb\r") == screen_after("")
  expect screen_after("n/{each("3", "CEDAR")}\r").contains("Dear Cy Cedar,")
}

test "a search that finds nothing says so, and its letters aren't shortcuts" {
  expect screen_after("/snq\r").contains("Nothing matches")
  expect screen_after("/snq\r\x1b") == screen_after("")
}

// Lots 1 and 3 differ from their results.
fn queried_sale() -> Sale {
  sale_of([
    sold(lot([(1, 900)]), 4, 600),
    sold(lot([(2, 500)], [(3, 600)]), 3, 600),
    unsold(lot([(1, 500)])),
    unsold(lot([])),
  ])
}

test "the top line counts the queried lots, and the list marks each one" {
  var records = queried_sale()
  records.title = "A very long title. ".repeat(10)
  for edit each_lot in records.lots { each_lot.title = records.title }
  lines = screen_of(records, "").lines().map(line => "{line}")
  expect lines[0].contains("2 lots queried")
  expect lines[2..6].map(line => line.contains("queried")) == [true, false, true, false]
  expect screen_of(sale_of([unsold(lot([]))]), "").lines()[0].contains("All lots agree")
}

test "the hammer shows the recorded result, and why the lot is queried" {
  queried = screen_of(queried_sale(), "\r")
  expect queried.contains("Recorded result: sold to Di Dogwood for £600.")
    and queried.contains("Queried: the replay differs from the result.")
  agreed = screen_of(queried_sale(), "/4\r\r")
  expect agreed.contains("Recorded result: not sold.") and not agreed.contains("Queried")
  expect not screen_of(queried_sale(), " ").contains("Recorded")
}

test "the hammer has room for all three reasons, below a long book" {
  stuck = logged([(1, 900), (2, 400), (3, 400), (4, 400)], [(1, 500), (1, 800)], reserve: 800)
  screen = screen_of(sale_with_log([sold(stuck, 1, 800)]), "c")
  expect ["Not sold.", "Recorded result", "differs", "row was refused", "left unsold"].all(
    words => screen.contains(words)
  )
}

test "the hammer has room for all three reasons, below written bids that take two lines each" {
  unit = 1_000_000_000
  written = logged([(1, 9 * unit), (2, 400), (3, 400), (4, 400)], [(1, 5 * unit), (1, 8 * unit)])
  stuck = Lot { ..written, opening: 5 * unit, reserve: 8 * unit }
  var records = sale_with_log([sold(stuck, 1, 8 * unit)], [(1, 9 * unit)])
  records.currency = "IDR"
  screen = screen_of(records, "c")
  expect screen.count("Budget left") == 4
  expect ["Not sold.", "Recorded result", "differs", "row was refused", "left unsold"].all(
    words => screen.contains(words)
  )
}

test "only the steps that the house adds to a log are marked" {
  screen = screen_of(sale_with_log([sold(logged([(1, 900)], [(1, 500), (3, 600)]), 1, 700)]), "\r")
  expect screen.contains("£700  Ann Ash (written), not in the log") and screen.count("the log") == 1
  expect screen_of(sale_with_log([sold(lot([(1, 900)]), 1, 500)]), " ").contains("not in the log")
  expect not screen_of(queried_sale(), "\r").contains("the log")
}

test "c goes to the next queried lot's hammer, and wraps round" {
  records = queried_sale()
  expect screen_of(records, each("c", "{down}c", "ccc")) == screen_of(records, "/3\r\r")
  expect screen_of(records, each("cc", "/4\rc")) == screen_of(records, "\r")
  expect screen_of(records, "").lines().last() is some(help)
    and help.contains("c query")
    and help.contains("q quit")
  expect screen_of(records, "nc") == screen_of(records, "n")
}

test "a held note is listed as held, and shows its queried lots in place of a draft" {
  screen = screen_of(queried_sale(), "n")
  expect screen.lines()[2..5].map(line => line.cut_text("││").0.contains("held"))
    == [true, false, true]
  expect screen.contains("The note to Ann Ash is held") and not screen.contains("Dear")
  expect ["1", "2", "3"].map(number => screen.contains("Lot {number}: Harbour"))
    == [true, false, true]
  expect screen_of(queried_sale(), "{down}n").contains("Dear Bo Birch,")
  expect screen_of(queried_sale(), "{down}nlcn").contains("The note to Ann Ash is held")
}

test "with results, s says how many notes it saved and held" {
  screen = screen_of(queried_sale(), "s")
  expect screen.contains("Saved 1 note in notes-1")
    and screen.contains("Held 2 notes, listed there in held.txt.")
  agreed = sale_of([sold(lot([(2, 500)], [(3, 600)]), 3, 600)])
  expect screen_of(agreed, "s").contains("Held 0 notes.")
  expect not screen_after("s").contains("Held")
}

test "a sale without results has nothing to say about them" {
  screen = screen_after("\r")
  expect not ["agree", "quer", "Recorded"].any(word => screen.contains(word))
  expect screen_after("c") == screen_after("")
}

test "any keys work on a screen of any size" (columns: u8, rows: u8, choices: List<u8>) {
  var state = App.new(if each(false, true) { queried_sale() } else { three_lots() })
  var session = ui.Session.new((Int(columns), Int(rows)))
  _ = render(edit session, edit state)
  for choice in choices.first_items(40) {
    events = session.active_events()
    session.send_event(events[choice % events.size])
    _ = render(edit session, edit state)
    expect state.shown <= state.step_count() + 1
  }
}
