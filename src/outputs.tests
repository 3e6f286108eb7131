// What the program makes of a sale, in forms that are easy to compare. A test that draws the screen
// or saves notes needs a FakeDisk.
import io
import extra/term_ui as ui
import ./app { App }
import ./bidding { Outcome, Paddle }
import ./outbox
import ./queries { Reason }
import ./replay
import ./sale { Sale }
import ./sale_folder { SaleFolder }
import ./view

pub fn first_outcome(records: Sale) -> Outcome { replay.play(records)[0].outcome }

// Each step's paddle and amount, or why it was refused. One that the house added has a plus.
pub fn story(outcome: Outcome) -> Text {
  outcome.steps
    .map(step => {
      mark = if step.is_call { "" } else { "+" }
      if step.move is :refused(reason) {
        "{reason.name}"
      } else {
        "{mark}{step.bid.paddle}:{step.bid.amount}"
      }
    })
    .join(" ")
}

// Why each lot is queried.
pub fn reasons(records: Sale) -> List<List<Reason>> {
  audit = App.new(records).audit
  List.filled_by(records.lots.size, at => audit.queried.get(at) else [])
}

// What these keys send.
pub const up = "\x1b[A"
pub const down = "\x1b[B"
pub const right = "\x1b[C"
pub const left = "\x1b[D"
pub const end = "\x1b[F"

// A Session runs the view with no terminal.
pub fn render(edit session: ui.Session, edit state: App) -> Text {
  session
    .render((edit provider) => with ui.View = edit provider {
      view.show(edit state, SaleFolder("."))
    })
    .text()
}

// The screen once the sale has been opened and these keys typed.
pub fn screen_of(records: Sale, keys: Str, size: (Int, Int) = (80, 24)) -> Text {
  var state = App.new(records), session = ui.Session.new(size)
  session.send_keys(keys)
  render(edit session, edit state)
}

pub fn single_spaced(text: Str) -> Text { text.words().list().join(" ") }

// The files of a save by name, with their text.
pub fn saved(records: Sale) -> Map<Text, Text> {
  folder = outbox.save_notes(SaleFolder("."), App.new(records))
  var files = Map<Text, Text>()
  for name in io.list_names("./{folder}") { files[name] = io.read_text("./{folder}/{name}") }
  io.remove_tree("./{folder}")
  files
}

// The paragraph on lot 1 in this bidder's saved note, on one line.
pub fn told(reader: Paddle, records: Sale) -> Text {
  letter = saved(records)["paddle-{reader}.txt"]
  (_, some(rest)) = letter.cut_text("Lot 1: Harbour\n") else panic("lot 1 isn't in the note")
  rest.cut_text("\n\n").0.replace("\n", " ")
}
