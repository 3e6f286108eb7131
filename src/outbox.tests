import system { FakeDisk }
import tasks
import ./samples { lot, sale_of }

with Fs, Disk, FileInfo, FileControl = FakeDisk.new()

fn two_losers() -> App { App.new(sale_of([lot([(1, 900), (2, 600), (3, 700)])])) }

test "each loser's note is saved under their own paddle" {
  io.make_folders("sale")
  expect save_notes("sale", two_losers()) == "notes-1"
  expect io.list_names("sale/notes-1") == ["paddle-2.txt", "paddle-3.txt"]
  expect io.read_text("sale/notes-1/paddle-2.txt").starts_with("Dear Bo Birch,")
  expect io.read_text("sale/notes-1/paddle-3.txt").starts_with("Dear Cy Cedar,")
}

test "saving again leaves an edited note alone" {
  io.make_folders("sale")
  _ = save_notes("sale", two_losers())
  io.save("sale/notes-1/paddle-2.txt", "My dear Bo")
  expect save_notes("sale", two_losers()) == "notes-2"
  expect io.read_text("sale/notes-1/paddle-2.txt") == "My dear Bo"
}

test "two clerks who save at once get a folder each" {
  io.make_folders("sale")
  names = tasks.map([1, 2], _ => save_notes("sale", two_losers()))
  expect names.sorted() == ["notes-1", "notes-2"]
}

test "a save that fails leaves the whole notes that it wrote, and the next uses a new folder" {
  io.make_folders("sale")
  first = note.letter(two_losers().account_for(2))
  Fs.free_bytes = first.size + 10
  expect save_notes("sale", two_losers()) fails io.Error { reason: :full, .. }
  Fs.free_bytes = 1_000_000
  expect save_notes("sale", two_losers()) == "notes-2"
  expect io.list_names("sale/notes-1") == ["paddle-2.txt"]
  expect io.read_text("sale/notes-1/paddle-2.txt") == first
}
