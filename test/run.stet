// Types into the built program, PROGRAM, on a terminal of its own, and checks what it draws.
import exec
import file_details
import io
import net
import settings
import tasks
import unix
import extra/tui

const patience = 60s
const sample_files = embed "../sample/"
const logged_sample_files = embed "../sample-with-log/"

// A sale's files, by name.
type Files { texts: Map<Text, Text> }

fn Files.new(embedded: [(Str, [u8])]) -> Files {
  Files { texts: Map.of(embedded, ((name, contents)) => ("{name}", contents.utf8_lossy())) }
}

fn Files.add_row(edit self, name: Str, row: Str) { @texts[name].add("{row}\n") }

fn Files.remove_rows(edit self, name: Str) {
  headings = "{@texts[name].cut('\n').0}\n"
  @texts[name] = headings
}

// Has a sample's increments, and clients and lots of its own, but no bids or results yet.
fn blank_sale(sample: [(Str, [u8])], clients: Int, lots: Int) -> Files {
  var files = Files(sample)
  for name in files.texts.keys() {
    if name is not "sale.csv" | "increments.csv" { files.remove_rows(name) }
  }

  for paddle in 0..clients { files.add_row("bidders.csv", "{paddle},Client {paddle},") }
  for lot in 1..=lots { files.add_row("lots.csv", "{lot},Picture,100,") }
  files
}

fn Files.write(self) {
  io.make_folders("sale")
  for name, text in @texts { io.save("sale/{name}", text) }
}

// Each scenario begins with this, so that none depends on what another left in sale/.
fn begin_with(files: Files) {
  io.remove_tree("sale")
  files.write()
}

// Plays the program's output on `screen`, which is a terminal emulator, until that shows `text`.
fn wait_for(terminal: net.Conn, edit screen: tui.Pane, text: Str) {
  while not screen.frame(0).text().contains(text) {
    output = tasks.limit_waits(patience, () => terminal.next()) catch _ { none }
    _ = screen.push(output else panic("it didn't show {text}, but {screen.frame(0).text()}"))
  }
}

// Starts the program on sale/, with a terminal of its own.
fn start() -> exec.Child {
  program = settings.program("PROGRAM") else panic("PROGRAM isn't set")
  options = exec.Start {
    input: :terminal,
    output: :terminal,
    rows: 24,
    columns: 80,
    input_permit: exec.any_input(),
  }

  :started(child) = exec.start("{program} sale", options) else panic("it didn't start")
  child
}

fn drive(script: [(Str, Str)]) {
  drive_after(() => {}, script)
}

// Opens sale/, calls `meddle`, types each group of keys and waits for the text beside it, and then
// quits.
fn drive_after(meddle: fn() fails io.Error, script: [(Str, Str)]) {
  child = start()
  terminal = Exec.stream(child, :input) else panic("it has no terminal")
  var screen = tui.Pane.new(80, 24, 0)
  wait_for(terminal, edit screen, "Lot 1:")
  meddle()
  for (keys, text) in script {
    terminal.add(keys.bytes)
    wait_for(terminal, edit screen, text)
  }

  terminal.add("q".bytes)

  // Read to the end, since it can't end while the terminal's buffer is full.
  while tasks.limit_waits(patience, () => terminal.next()) is not none {}
  if not exec.wait_for_end(child) is :exited(0) { panic("it didn't end cleanly") }
}

fn answer_the_absent_bidder() {
  begin_with(Files(sample_files))
  drive([
    ("\r", "Sold to Hugo Bellamy for £1,500."),
    ("n", "Dear Edith Varga,"),
    ("s", "Saved 6 notes in notes-1"),
  ])

  saved = io.read_text("sale/notes-1/paddle-11.txt")
  if not saved.contains("priority") or saved.contains("Hugo") {
    panic("her note is wrong: {saved}")
  }
}

fn check_the_log_against_the_results() {
  begin_with(Files(logged_sample_files))
  drive([
    ("", "1 lot queried"),
    ("c", "£600  Noor Rahman (written), not in the log"),
    ("n", "The note to Noor Rahman is held"),
    ("s", "Held 2 notes"),
  ])

  names = io.list_names("sale/notes-1")
  if names != ["held.txt", "paddle-11.txt", "paddle-21.txt", "paddle-22.txt"] {
    panic("it saved {names}")
  }

  held = io.read_text("sale/notes-1/held.txt")
  if held != "paddle 14: lot 3\npaddle 23: lot 3\n" { panic("it held {held}") }
  saved = io.read_text("sale/notes-1/paddle-11.txt").replace("\n", " ")
  if not saved.contains("Someone offered £900 in the room first") {
    panic("her note is wrong: {saved}")
  }
}

// On a real disk, the check has to follow the folder's name just as the save does.
fn swap_the_folder_while_open() {
  begin_with(Files(logged_sample_files))
  drive_after(
    () => {
      io.rename("sale", "earlier")
      Files(sample_files).write()
    },
    [("s", ".csv has changed since this sale")],
  )

  if io.list_names("sale").size != sample_files.size { panic("it saved in the other sale") }
  if io.list_names("earlier").size != logged_sample_files.size { panic("it saved in its own") }
  io.remove_tree("earlier")
}

// Reading a real pipe would wait for ever, since nothing writes to it.
fn replace_a_file_with_a_pipe() {
  begin_with(Files(sample_files))
  drive_after(
    () => {
      io.remove("sale/bidders.csv")
      file_details.make_pipe("sale/bidders.csv", 0x1ff)
    },
    [("s", "bidders.csv has changed")],
  )

  if io.list_names("sale").size != sample_files.size { panic("it made a folder") }
}

// Sends `signal` as soon as the first of 10,000 notes is there, and then saves the sample's notes.
fn cut_a_save_short(signal: unix.SignalKind) {
  var files = blank_sale(sample_files, clients: 10_001, lots: 1)
  for paddle in 0..=10_000 { files.add_row("live.csv", "1,{paddle},1000,room") }
  begin_with(files)
  child = start()
  terminal = Exec.stream(child, :input) else panic("it has no terminal")
  var screen = tui.Pane.new(80, 24, 0)
  wait_for(terminal, edit screen, "Lot 1:")
  terminal.add("s".bytes)
  deadline = Clock.monotonic() + patience
  while not io.exists("sale/notes-1-unfinished/paddle-1.txt") {
    if Clock.monotonic() > deadline { panic("it didn't save its first note") }
    _ = tasks.sleep(1ms)
  }

  _ = exec.stop(child, signal, patience)
  left = io.list_names("sale/notes-1-unfinished")
  Files(sample_files).write()
  drive([("s", "Saved 6 notes in notes-2")])
  folders = io.list_names("sale").filter(name => name.starts_with("notes"))
  if folders != ["notes-1-unfinished", "notes-2"] { panic("the saves left {folders}") }
  if io.list_names("sale/notes-2").size != 6 { panic("the second save isn't whole") }
  if io.list_names("sale/notes-1-unfinished") != left { panic("the first save was changed") }
}

// The sale has 10,000 lots and 300,000 bids, and its last lot takes two million steps.
fn replay_a_huge_sale() {
  var files = blank_sale(sample_files, clients: 100, lots: 10_000)
  for lot in 1..=10_000 {
    maximum = if lot == 10_000 { 1_000_000_000 } else { 5000 }
    for at in 0..10 {
      files.add_row("written.csv", "{lot},{(lot + at) % 100},{maximum},2026-12-01 09:15")
    }

    for at in 0..20 {
      files.add_row("live.csv", "{lot},{(lot + 50 + at) % 100},{5500 + 500 * at},room")
    }
  }

  begin_with(files)
  drive([("/10000\r\r", "Sold to Client 0 for £1,000,000,000."), ("s", "Saved 100 notes")])
}

// On each of 10,000 lots, ten clients raise twice, to the same maximum. The rows are latest first.
fn replay_a_huge_sale_of_raises() {
  var files = blank_sale(sample_files, clients: 100, lots: 10_000)
  for lot in 1..=10_000 {
    for day in reverse 1..4 {
      for at in 0..10 {
        files.add_row("written.csv", "{lot},{(lot + at) % 100},{1000 * day},2026-12-0{day} 09:15")
      }
    }
  }

  begin_with(files)
  drive([("", "raised"), ("\r", "Sold to Client 1 for £3,000."), ("s", "Saved 100 notes")])
}

// The log has 300,000 rows, from 20,000 bidders. Each of its 10,000 lots is queried but the first.
fn check_a_huge_log() {
  var files = blank_sale(logged_sample_files, clients: 20_002, lots: 10_000)
  for lot in 1..=10_000 {
    (absent, present) = (2 * lot, 2 * lot + 1)
    files.add_row("written.csv", "{lot},{absent},1500,2026-12-01 09:15")
    for price in 100..=1500 by 100 {
      (bidder, via) = if price % 200 == 0 { (present, "room") } else { (absent, "written") }
      files.add_row("log.csv", "{lot},{present},1,room")
      files.add_row("log.csv", "{lot},{bidder},{price},{via}")
    }

    files.add_row("results.csv", "{lot},{if lot == 1 { absent } else { present }},1500")
  }

  begin_with(files)
  drive([("", "9,999 lots queried"), ("c", "sold to Client 5 for"), ("s", "Held 19,998 notes")])
  if io.read_text("sale/notes-1/held.txt").lines().size != 19_998 { panic("held.txt isn't whole") }
}

// Two clients have each left `maximum` on lot 3, as a way of saying "at any price".
fn refuse_an_endless_lot(maximum: Int) {
  var files = Files(sample_files)
  files.remove_rows("written.csv")
  for paddle in [11, 12] {
    files.add_row("written.csv", "3,{paddle},{maximum},2026-12-01 09:15")
  }

  begin_with(files)
  program = settings.program("PROGRAM") else panic("PROGRAM isn't set")
  ended = exec.run("{program} sale", timeout: patience)
  complaint = ended.error.utf8_lossy()
  expected = "lotwon: by lot 3 the bidding takes more than 10,000,000 steps, which is too many to "
    + "replay. Check the maximums in written.csv, and the steps in increments.csv\n"
  if not ended.status is :exited(1) or complaint != expected {
    panic("it wasn't refused for its steps: {complaint}")
  }
}

fn main() {
  answer_the_absent_bidder()
  cut_a_save_short(:hup)
  cut_a_save_short(:kill)
  replay_a_huge_sale()
  replay_a_huge_sale_of_raises()
  refuse_an_endless_lot(9_999_999_999)
  refuse_an_endless_lot(1_000_000_000_000_000_000)
  check_the_log_against_the_results()
  swap_the_folder_while_open()
  replace_a_file_with_a_pipe()
  check_a_huge_log()
}
