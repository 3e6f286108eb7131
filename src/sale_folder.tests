// Whether the real main saves notes once a sale's files have been touched.
import file_details
import tasks
import extra/tui
import ./main { run_main, sample_files, sold_to_cy, write_logged_sale, write_sale_with_result }
import ./outputs { single_spaced }

with main

// What the dialog in the middle of the screen says, on one line.
fn notice() -> Text {
  var screen = tui.Pane.new(80, 24, 0)
  _ = screen.push(Stdout.out)
  rows = screen.frame(0).text().lines().map(line => {
    line.char_list().first_items(64).last_items(48).map(char => "{char}").join("")
  })

  (_, inside) = rows.join(" ").cut_text("Save notes ")
  single_spaced((inside else "").cut_text("OK").0.replace("─", "").replace("[", ""))
}

// Opens sale/, and presses s `count` times. Calls `meddle` before each, with how many came before,
// and returns what the screen said after each.
fn save_after(count: Size, meddle: fn(Int) fails io.Error) -> List<Text> {
  run_as_written()
  for done in 0..count {
    Stdin.after(10s * done + 2s, "s")
    Stdin.after(10s * done + 8s, "\r")
  }

  Stdin.after(10s * count, "q")
  var notices = List<Text>()
  (_, exit_code) = tasks.all(
    () => for done in 0..count {
      _ = tasks.sleep(1s)
      meddle(done)
      _ = tasks.sleep(5s)
      notices.push(notice())
      _ = tasks.sleep(4s)
    },
    () => run_main(),
  )
  expect exit_code == 0
  notices
}

fn refusal_for(name: Str) -> Text {
  "{name} has changed since this sale was opened. Nothing was saved. Quit and open it again."
}

fn saves() -> List<Text> {
  io.list_names("sale").filter(name => name.starts_with("notes"))
}

const sold_to_ann = "lot,paddle,price\n1,1,900\n"

test "a save is refused after a correction, until the file has its old contents again" {
  write_sale_with_result()
  notices = save_after(3, done => {
    io.save("sale/results.csv", if done == 0 { sold_to_ann } else { sold_to_cy })
  })

  expect notices[0] == refusal_for("results.csv")
  expect notices[1].starts_with("Saved 1 note in notes-1,")
  expect notices[2].starts_with("Saved 1 note in notes-2,")
  expect saves() == ["notes-1", "notes-2"]
}

test "of several changed files the first is named, even if it's now a named pipe" {
  write_sale_with_result()
  notices = save_after(2, done => if done == 0 {
    for name in ["results.csv", "lots.csv"] { make_change(:blank_line, name) }
  } else {
    io.remove("sale/bidders.csv")
    file_details.make_pipe("sale/bidders.csv", 0x1ff)
  })

  expect notices == [refusal_for("lots.csv"), refusal_for("bidders.csv")] and saves() == []
}

test "a save is refused if another sale has taken the folder's name" {
  write_sale_with_result()
  notices = save_after(1, _ => {
    io.rename("sale", "earlier")
    io.make_folders("sale")
    for (name, contents) in sample_files { io.save("sale/{name}", contents) }
  })

  expect notices == [refusal_for("increments.csv")] and saves() == []
  expect not io.list_names("earlier").any(name => name.starts_with("notes"))
}

// Makes sale/ a sale with neither results nor a log, with results, or with both.
fn write_any_sale() {
  match each(0..3) {
    0 => {}
    1 => write_sale_with_result()
    else => write_logged_sale()
  }
}

type Change = same_size | blank_line | emptied | removed | made_a_folder | denied

// A file that the sale didn't have is added first, and then isn't removed again.
fn make_change(change: Change, name: Str) {
  path: Path = "sale/{name}"
  if not io.exists(path) {
    io.save(path, "lot,paddle\n")
    if change is :removed { return }
  }

  text = io.read_text(path)
  match change {
    :same_size => io.save(path, text.upper_ascii())
    :blank_line => io.save(path, "{text}\n")
    :emptied => io.save(path, "")
    :removed => io.remove(path)
    :made_a_folder => {
      io.remove(path)
      io.make_folders(path)
    }
    :denied => Fs.denied = ["sale/{name}"]
  }
}

test "no save starts after any change to any file that a sale has, or could have" {
  write_any_sale()
  (name, change) = (each(sheets.Sheet.all).file_name(), each(Change.all))
  expect save_after(1, _ => make_change(change, name)) == [refusal_for(name)]
  expect saves() == []
}

test "a save goes ahead if the sale's files were only written again, and others changed" {
  write_any_sale()
  io.save("sale/memo.txt", "Ring Ann")
  notices = save_after(1, _ => {
    for name in io.list_names("sale") { io.save("sale/{name}", io.read("sale/{name}")) }
    io.remove("sale/memo.txt")
    io.save("sale/old results.csv", sold_to_ann)
  })

  expect notices[0].starts_with("Saved ") and saves() == ["notes-1"]
}
