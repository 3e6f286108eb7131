// These tests run the real main on a fake terminal. Time is simulated, so waiting takes no time.
import sockets { FakeSignals }
import system { FakeDisk, FakeEnv, FakeLog, FakeStdin, FakeStdout }
import tasks
import unix { FakeTerminal }
import extra/tui

const sample_files = embed "../sample/"

fn disk_with_sample() -> FakeDisk {
  var disk = FakeDisk.new()
  for (name, contents) in sample_files { disk.files["sale/{name}"] = copy contents }
  disk
}

with Env = FakeEnv { vars: Map(), arguments: ["sale"] },
  Fs, Disk, FileInfo, FileControl = disk_with_sample(),
  Log = FakeLog.new(),
  Signals = FakeSignals.new(),
  Stdin = FakeStdin { input: [], stays_open: true },
  Stdout, Console = FakeStdout.new(),
  Terminal = FakeTerminal.new()

test "q quits, and the terminal is put back" {
  // If the q were lost, the program would rightly keep running.
  run_as_written()
  Stdin.after(1s, "\r")
  Stdin.after(2s, "q")
  expect main() == 0 and Terminal.mode is :normal
  expect Stdout.out.contains("Sold to Hugo Bellamy for £1,500.")
}

test "Ctrl-C isn't a success" {
  run_as_written()
  Stdin.after(1s, "\x03")
  expect main() == 130
}

test "the terminal is put back after SIGTERM" {
  run_as_written()  // If the signal were lost, the program would rightly keep running.
  Signals.after(1s, :term)
  _ = main()
  expect Terminal.mode is :normal and Signals.exit_signal == :term
}

test "it says so if there's no terminal" {
  Terminal.attached = false
  expect main() == 1 and Log.lines.any(line => line.contains("can't use the terminal"))
}

test "a missing file is named" {
  run_as_written()
  _ = Fs.files.swap_remove("sale/live.csv")
  expect main() == 1 and Log.lines.any(line => line.contains("live.csv"))
}

test "a mistake is reported with its file and line" {
  run_as_written()
  Fs.files["sale/live.csv"] = copy "lot,paddle,amount,via\n1,99,900,room".bytes
  expect main() == 1 and Log.lines == ["lotwon: live.csv, line 2: paddle 99 isn't in bidders.csv"]
}

test "a letter that isn't UTF-8 is reported with its line" {
  run_as_written()
  rows = List.filled_by(50, at => "{at},Client {at},\n").join("")
  Fs.files["sale/bidders.csv"] = concat(["paddle,name,budget\n{rows}99,In", [0xea], "s,\n"])
  expect main() == 1 and Log.lines == ["lotwon: bidders.csv, line 52: it isn't UTF-8 text"]
}

test "a missing heading is reported at the line that the headings are on" {
  run_as_written()
  io.save("sale/sale.csv", "\n\nhouse,title,currenc\nGavel & Co,Spring Pictures,£\n")
  expect main() == 1
  expect Log.lines == ["lotwon: sale.csv, line 3: there's no column headed currency"]
}

// Ann's written bid of £800 loses to Cy's £900 in the room.
const logged_files: List<(Text, Text)> = [
  ("increments.csv", "from,step\n0,100\n"),
  ("bidders.csv", "paddle,name,budget\n1,Ann,\n2,Bob,\n3,Cy,\n4,Dee,\n"),
  ("lots.csv", "lot,title,opening,reserve\n1,Harbour,500,\n"),
  ("written.csv", "lot,paddle,maximum,received\n1,1,800,2026-12-01 09:15\n"),
  (
    "log.csv",
    "lot,paddle,amount,via\n1,3,500,room\n1,1,600,written\n1,3,700,room\n1,1,800,written\n1,3,900,room\n",
  ),
  ("results.csv", "lot,paddle,price\n1,3,900\n"),
]

fn save_logged_sale() {
  io.remove("sale/live.csv")
  for (name, text) in logged_files { io.save("sale/{name}", text) }
}

test "a sale with a log and results is opened" {
  run_as_written()
  save_logged_sale()
  Stdin.after(1s, "q")
  expect main() == 0 and Stdout.out.contains("All lots agree")
}

test "a mistake in the log or the results names its file, and any line" {
  run_as_written()
  save_logged_sale()
  complaint = match each(0..6) {
    0 => {
      io.save("sale/live.csv", "lot,paddle,amount,via\n")
      "log.csv: a sale can't have both this and live.csv"
    }
    1 => {
      io.remove("sale/results.csv")
      "log.csv: a sale with a log needs results.csv too"
    }
    2 => {
      io.save("sale/results.csv", "lot,paddle,price\n")
      "results.csv: lot 1 has no result"
    }
    3 => {
      io.append_lines("sale/results.csv", "1,3,900\n")
      "results.csv, line 3: lot 1 is listed twice"
    }
    4 => {
      io.save("sale/results.csv", "lot,paddle,price\n1,3,\n")
      "results.csv, line 2: paddle and price must both be given, or both be empty"
    }
    else => {
      io.append_lines("sale/log.csv", "1,2,1000,written\n")
      "log.csv, line 7: paddle 2 has no written bid on lot 1"
    }
  }

  expect main() == 1 and Log.lines == ["lotwon: {complaint}"]
}

test "a second written row that isn't a raise is reported with its line, and what's wrong" {
  run_as_written()
  (row, fault) = each(
    ("600,2026-12-03 09:00", "the later one's maximum isn't higher"),
    ("550,2026-12-03 09:00", "the later one's maximum isn't higher"),
    ("900,2026-12-01 09:00", "they were received at the same time"),
  )
  io.save(
    "sale/written.csv",
    "lot,paddle,maximum,received\n1,11,600,2026-12-01 09:00\n1,11,{row}\n",
  )
  expect main() == 1
  expect Log.lines
    == ["lotwon: written.csv, line 3: paddle 11 has two written bids on lot 1, and {fault}"]
}

// What the dialog in the middle of the screen says, on one line.
fn notice() -> Text {
  var screen = tui.Pane.new(80, 24, 0)
  _ = screen.push(Stdout.out)
  rows = screen.frame(0).text().lines().map(line => {
    line.char_list().first_items(64).last_items(48).map(char => "{char}").join("")
  })

  (_, inside) = rows.join(" ").cut_text("Save notes ")
  (inside else "").cut_text("OK").0.replace("─", "").replace("[", "").words().list().join(" ")
}

// Opens sale/, and presses s `count` times. Calls `meddle` before each, with how many came before,
// and returns what the screen said after each.
fn save_after(count: Size, meddle: fn(Int) fails io.Error) -> List<Text> {
  run_as_written()
  for done in 0..count {
    Stdin.after(10s * done + 2s, "s")
    Stdin.after(10s * done + 8s, "\r")
  }

  Stdin.after(10s * count, "q")
  var notices = List<Text>()
  (_, exit_code) = tasks.all(
    () => for done in 0..count {
      _ = tasks.sleep(1s)
      meddle(done)
      _ = tasks.sleep(5s)
      notices.push(notice())
      _ = tasks.sleep(4s)
    },
    () => main(),
  )
  expect exit_code == 0
  notices
}

fn refusal_for(name: Str) -> Text {
  "{name} has changed since this sale was opened. Nothing was saved. Quit and open it again."
}

fn saves() -> List<Text> {
  io.list_names("sale").filter(name => name.starts_with("notes"))
}

const sold_to_cy = "lot,paddle,price\n1,3,1000\n"
const sold_to_ann = "lot,paddle,price\n1,1,900\n"

// Ann's written bid of £900 loses to Cy's £1,000 in the room.
fn save_sale_with_result() {
  save_logged_sale()
  io.remove("sale/log.csv")
  io.save("sale/written.csv", "lot,paddle,maximum,received\n1,1,900,2026-12-01 09:15\n")
  io.save("sale/live.csv", "lot,paddle,amount,via\n1,3,1000,room\n")
  io.save("sale/results.csv", sold_to_cy)
}

test "a save is refused after a correction, until the file has its old contents again" {
  save_sale_with_result()
  notices = save_after(3, done => {
    io.save("sale/results.csv", if done == 0 { sold_to_ann } else { sold_to_cy })
  })

  expect notices[0] == refusal_for("results.csv")
  expect notices[1].starts_with("Saved 1 note in notes-1,")
  expect notices[2].starts_with("Saved 1 note in notes-2,")
  expect saves() == ["notes-1", "notes-2"]
}

test "a save is refused if another sale has taken the folder's name" {
  save_sale_with_result()
  notices = save_after(1, _ => {
    io.rename("sale", "earlier")
    io.make_folders("sale")
    for (name, contents) in sample_files { io.save("sale/{name}", contents) }
  })

  expect notices == [refusal_for("increments.csv")] and saves() == []
  expect not io.list_names("earlier").any(name => name.starts_with("notes"))
}

// Makes sale/ a sale with neither results nor a log, with results, or with both.
fn save_any_sale() {
  match each(0..3) {
    0 => {}
    1 => save_sale_with_result()
    else => save_logged_sale()
  }
}

// The lines of any one file of a sale that has it, below some blank ones.
fn lines_of_any_file(blanks: Size) -> (sheets.Sheet, List<Text>) {
  sheet = each(sheets.Sheet.all)
  if sheet is :live { save_sale_with_result() } else { save_logged_sale() }
  lines = io.read_text("sale/{sheet.file_name()}").lines().map(line => "{line}")
  (sheet, List.filled_by(blanks, _ => "") + lines)
}

fn is_refused_at(sheet: sheets.Sheet, line: Int) -> Bool {
  main() == 1
    and Log.lines.last() is some(said)
    and said.starts_with("lotwon: {sheet.file_name()}, line {line}: ")
}

// What goes before and after a line: a stray control character or quote, a letter in Windows-1252,
// or half of one in UTF-8.
const spoilers: List<(List<u8>, List<u8>)> = [
  (['x', 0x01], []),
  ([], ['"']),
  ([0xea], []),
  ([], [0xc3]),
]

test "whichever line of whichever file is spoiled, that's the line that's reported" {
  run_as_written()
  (blanks, ending) = (each(0, 2), each("\n", "\r\n"))
  (sheet, lines) = lines_of_any_file(blanks)
  spoiled = each(blanks..lines.size)
  (before, after) = each(spoilers)
  var contents = List<u8>()
  for at, line in lines {
    contents += if at == spoiled { concat([before, line, after]) } else { copy line.bytes }
    if at < lines.size - 1 { contents.extend(ending) }
  }

  io.save("sale/{sheet.file_name()}", contents)
  expect is_refused_at(sheet, spoiled + 1)
}

test "a file that needs a row and has none is reported at the line below its headings" {
  run_as_written()
  blanks = each(0..3)
  (sheet, lines) = lines_of_any_file(blanks)
  if sheet is not :sale | :increments | :lots { return }
  io.save("sale/{sheet.file_name()}", lines[..blanks + 1].join("\n"))
  expect is_refused_at(sheet, blanks + 2)
}

type Change = same_size | blank_line | emptied | removed | made_a_folder | denied

// A file that the sale didn't have is added first, and then isn't removed again.
fn make_change(change: Change, name: Str) {
  path: Path = "sale/{name}"
  if not io.exists(path) {
    io.save(path, "lot,paddle\n")
    if change is :removed { return }
  }

  text = io.read_text(path)
  match change {
    :same_size => io.save(path, text.upper_ascii())
    :blank_line => io.save(path, "{text}\n")
    :emptied => io.save(path, "")
    :removed => io.remove(path)
    :made_a_folder => {
      io.remove(path)
      io.make_folders(path)
    }
    :denied => Fs.denied = ["sale/{name}"]
  }
}

test "no save starts after any change to any file that a sale has, or could have" {
  save_any_sale()
  (name, change) = (each(sheets.Sheet.all).file_name(), each(Change.all))
  expect save_after(1, _ => make_change(change, name)) == [refusal_for(name)]
  expect saves() == []
}

test "a save goes ahead if the sale's files were only written again, and others changed" {
  save_any_sale()
  io.save("sale/memo.txt", "Ring Ann")
  notices = save_after(1, _ => {
    for name in io.list_names("sale") { io.save("sale/{name}", io.read("sale/{name}")) }
    io.remove("sale/memo.txt")
    io.save("sale/old results.csv", sold_to_ann)
  })

  expect notices[0].starts_with("Saved ") and saves() == ["notes-1"]
}

test "a wrong command line exits with 2" {
  Env.arguments = []
  expect main() == 2
}
