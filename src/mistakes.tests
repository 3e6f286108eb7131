// How the real main reports a mistake in a sale's files.
import io
import ./main { run_main, write_logged_sale, write_sale_with_result }
import ./sheets

with main

test "a missing file is named" {
  run_as_written()
  _ = Fs.files.swap_remove("sale/live.csv")
  expect run_main() == 1 and Log.lines.any(line => line.contains("live.csv"))
}

test "a mistake is reported with its file and line" {
  run_as_written()
  Fs.files["sale/live.csv"] = copy "lot,paddle,amount,via\n1,99,900,room".bytes
  expect run_main() == 1
    and Log.lines == ["lotwon: live.csv, line 2: paddle 99 isn't in bidders.csv"]
}

test "an increment from above the largest amount is refused" {
  run_as_written()
  io.save("sale/increments.csv", "from,step\n0,100\n2000000000000000000,100\n")
  expect run_main() == 1 and Log.lines == ["lotwon: increments.csv, line 3: from is too large"]
}

test "a letter that isn't UTF-8 is reported with its line" {
  run_as_written()
  rows = List.filled_by(50, at => "{at},Client {at},\n").join("")
  Fs.files["sale/bidders.csv"] = concat(["paddle,name,budget\n{rows}99,In", [0xea], "s,\n"])
  expect run_main() == 1 and Log.lines == ["lotwon: bidders.csv, line 52: it isn't UTF-8 text"]
}

test "a missing heading is reported at the line that the headings are on" {
  run_as_written()
  io.save("sale/sale.csv", "\n\nhouse,title,currenc\nGavel & Co,Spring Pictures,£\n")
  expect run_main() == 1
  expect Log.lines == ["lotwon: sale.csv, line 3: there's no column headed currency"]
}

test "a mistake in the log or the results names its file, and any line" {
  run_as_written()
  write_logged_sale()
  complaint = match each(0..6) {
    0 => {
      io.save("sale/live.csv", "lot,paddle,amount,via\n")
      "log.csv: a sale can't have both this and live.csv"
    }
    1 => {
      io.remove("sale/results.csv")
      "log.csv: a sale with a log needs results.csv too"
    }
    2 => {
      io.save("sale/results.csv", "lot,paddle,price\n")
      "results.csv: lot 1 has no result"
    }
    3 => {
      io.append_lines("sale/results.csv", "1,3,900\n")
      "results.csv, line 3: lot 1 is listed twice"
    }
    4 => {
      io.save("sale/results.csv", "lot,paddle,price\n1,3,\n")
      "results.csv, line 2: paddle and price must both be given, or both be empty"
    }
    else => {
      io.append_lines("sale/log.csv", "1,2,1000,written\n")
      "log.csv, line 7: paddle 2 has no written bid on lot 1"
    }
  }

  expect run_main() == 1 and Log.lines == ["lotwon: {complaint}"]
}

test "a second written row that isn't a raise is reported with its line, and what's wrong" {
  run_as_written()
  (row, fault) = each(
    ("600,2026-12-03 09:00", "the later one's maximum isn't higher"),
    ("550,2026-12-03 09:00", "the later one's maximum isn't higher"),
    ("900,2026-12-01 09:00", "they were received at the same time"),
  )
  io.save(
    "sale/written.csv",
    "lot,paddle,maximum,received\n1,11,600,2026-12-01 09:00\n1,11,{row}\n",
  )
  expect run_main() == 1
  expect Log.lines
    == ["lotwon: written.csv, line 3: paddle 11 has two written bids on lot 1, and {fault}"]
}

// The lines of any one file of a sale that has it, below some blank ones.
fn lines_of_any_file(blanks: Size) -> (sheets.Sheet, List<Text>) {
  sheet = each(sheets.Sheet.all)
  if sheet is :live { write_sale_with_result() } else { write_logged_sale() }
  lines = io.read_text("sale/{sheet.file_name()}").lines().map(line => "{line}")
  (sheet, List.filled_by(blanks, _ => "") + lines)
}

fn is_refused_at(sheet: sheets.Sheet, line: Int) -> Bool {
  run_main() == 1
    and Log.lines.last() is some(said)
    and said.starts_with("lotwon: {sheet.file_name()}, line {line}: ")
}

// What goes before and after a line: a stray control character or quote, a letter in Windows-1252,
// or half of one in UTF-8.
const spoilers: List<(List<u8>, List<u8>)> = [
  (['x', 0x01], []),
  ([], ['"']),
  ([0xea], []),
  ([], [0xc3]),
]

test "whichever line of whichever file is spoiled, that's the line that's reported" {
  run_as_written()
  (blanks, ending) = (each(0, 2), each("\n", "\r\n"))
  (sheet, lines) = lines_of_any_file(blanks)
  spoiled = each(blanks..lines.size)
  (before, after) = each(spoilers)
  var contents = List<u8>()
  for at, line in lines {
    contents += if at == spoiled { concat([before, line, after]) } else { copy line.bytes }
    if at < lines.size - 1 { contents.extend(ending) }
  }

  io.save("sale/{sheet.file_name()}", contents)
  expect is_refused_at(sheet, spoiled + 1)
}

test "a file that needs a row and has none is reported at the line below its headings" {
  run_as_written()
  blanks = each(0..3)
  (sheet, lines) = lines_of_any_file(blanks)
  if sheet is not :sale | :increments | :lots { return }
  io.save("sale/{sheet.file_name()}", lines[..blanks + 1].join("\n"))
  expect is_refused_at(sheet, blanks + 2)
}
