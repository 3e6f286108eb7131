// A Session runs the view with no terminal.
import system { FakeDisk }
import ./samples { lot, sale_of }

with Fs, Disk, FileInfo, FileControl = FakeDisk.new()

const up = "\x1b[A"
const down = "\x1b[B"
const right = "\x1b[C"
const left = "\x1b[D"

fn sample_app() -> App {
  App.new(
    sale_of(
      [lot([(1, 600), (2, 600)]), lot([(2, 3000), (3, 3000)], [(4, 3100)]), lot([])],
      [(1, 5000)],
    )
  )
}

fn render(edit session: ui.Session, edit state: App) -> Text {
  session.render((edit provider) => with ui.View = edit provider { show(edit state, ".") }).text()
}

fn screen_after(keys: Str) -> Text {
  var state = sample_app(), session = ui.Session.new((80, 24))
  session.send_keys(keys)
  render(edit session, edit state)
}

test "a lot begins with its written bids and no steps" {
  screen = screen_after("")
  expect screen.contains("Opens at £500. No reserve. 2 written bids.")
    and screen.contains("step 0 of 3")
  expect screen.lines()
    .any(line => line.words().list().join(" ").contains("Ann Ash £600 £5,000 can bid"))
}

test "Right and Space show one more step, and Left one fewer" {
  two_steps = screen_after("{right} ")
  expect two_steps.contains("£600  Bo Birch (written)") and not two_steps.contains("Takes over")
  expect screen_after("   {left}") == two_steps
}

test "stepping goes on from one lot to the next, and stops at each end of the sale" {
  expect screen_after("    ").contains("Sold to Ann Ash for £600.")
  expect screen_after("\r ") == screen_after(down)
  expect screen_after("{down}{left}") == screen_after("\r")
  expect screen_after(left) == screen_after("")
  expect screen_after("{down}{down}   ").contains("Not sold.")
}

test "the latest step is in view, even after scrolling up" {
  expect screen_after("{down}\r").contains("Sold to Di Dogwood")
  expect screen_after("{down}\r{left}\t\t{up.repeat(30)} ").contains("Sold to Di Dogwood")
}

test "a short step back to the usual steps is shown" {
  var state = App.new(sale_of([lot([(1, 900)], [(2, 850)])])), session = ui.Session.new((120, 24))
  session.send_keys("\r")
  screen = render(edit session, edit state)
  expect screen.contains("A short step of £50 over Bo Birch, back to the usual steps.")
  expect screen.contains("Sold to Ann Ash for £900.")
}

test "n opens the note to someone who lost this lot, and l goes back to the same step" {
  expect screen_after("n").contains("Dear Bo Birch,")
    and screen_after("n").contains("It sold for £600.")
  expect screen_after("n{down}").contains("Dear Cy Cedar,")
  expect screen_after("n{down}ln").contains("Dear Bo Birch,")
  expect screen_after("n{down}l{down}n").contains("Dear Cy Cedar,")
  expect screen_after("  nl") == screen_after("  ")
}

test "a sale with no losers has no notes" {
  var state = App.new(sale_of([lot([(1, 500)])])), session = ui.Session.new((80, 24))
  session.send_keys("n")
  expect render(edit session, edit state).contains("Nobody lost a lot")
}

test "s says where the notes went, until it's dismissed" {
  expect screen_after("s").contains("Saved 2 notes in notes-1")
  expect screen_after("s\r") == screen_after("")
}

test "a save that fails says so" {
  Fs.free_bytes = 0
  expect screen_after("s").contains("The notes weren't all saved")
}

test "/ finds a lot or a note" {
  expect screen_after("/3\r") == screen_after("{down}{down}")
  expect screen_after("/harb\r") == screen_after(down)
  expect screen_after("/3\r/harb\r") == screen_after("")
  expect screen_after("n/{each("3", "CEDAR")}\r").contains("Dear Cy Cedar,")
}

test "a search that finds nothing says so, and its letters aren't shortcuts" {
  expect screen_after("/snq\r").contains("Nothing matches")
  expect screen_after("/snq\r\x1b") == screen_after("")
}

test "any keys work on a screen of any size" (columns: u8, rows: u8, choices: List<u8>) {
  var state = sample_app(), session = ui.Session.new((Int(columns), Int(rows)))
  _ = render(edit session, edit state)
  for choice in choices.first_items(40) {
    events = session.active_events()
    session.send_event(events[choice % events.size])
    _ = render(edit session, edit state)
    expect state.shown <= state.step_count() + 1
  }
}
