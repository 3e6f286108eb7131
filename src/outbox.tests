import system { FakeDisk }
import tasks
import ./outputs { saved, told }
import ./random_sales { random_sale }
import ./sale { Sale }
import ./samples { lot, sale_of, sold, unsold }

with Fs, Disk, FileInfo, FileControl = FakeDisk.new()

fn two_losers() -> App { App.new(sale_of([lot([(1, 900), (2, 600), (3, 700)])])) }

fn has_every_note(name: Str) -> Bool {
  io.list_names("sale/{name}") == ["paddle-2.txt", "paddle-3.txt"] and [2, 3].all(paddle => {
    io.read_text("sale/{name}/paddle-{paddle}.txt") == note.letter(two_losers().account_for(paddle))
  })
}

test "each loser's note is saved under their own paddle" {
  io.make_folders("sale")
  expect save_notes(SaleFolder("sale"), two_losers()) == "notes-1"
  expect io.list_names("sale/notes-1") == ["paddle-2.txt", "paddle-3.txt"]
  expect io.read_text("sale/notes-1/paddle-2.txt").starts_with("Dear Bo Birch,")
  expect io.read_text("sale/notes-1/paddle-3.txt").starts_with("Dear Cy Cedar,")
}

test "of two people with one name, only the loser has a note, in the sale's currency" {
  var records = sale_of([lot([(1, 700), (2, 700)])])
  records.currency = "CHF"
  for paddle in [1, 2] { records.bidders[paddle].name = "John Smith" }
  files = saved(records)
  expect files.keys() == ["paddle-2.txt"] and files["paddle-2.txt"].starts_with("Dear John Smith,")
  expect told(2, records).starts_with("It sold for CHF 700. Your written maximum was CHF 700.")
}

test "saving again leaves an edited note alone" {
  io.make_folders("sale")
  _ = save_notes(SaleFolder("sale"), two_losers())
  io.save("sale/notes-1/paddle-2.txt", "My dear Bo")
  expect save_notes(SaleFolder("sale"), two_losers()) == "notes-2"
  expect io.read_text("sale/notes-1/paddle-2.txt") == "My dear Bo"
}

test "two clerks who save at once get a folder each" {
  io.make_folders("sale")
  names = tasks.map([1, 2], _ => save_notes(SaleFolder("sale"), two_losers()))
  expect names.sorted() == ["notes-1", "notes-2"]
  expect io.list_names("sale") == names.sorted() and names.all(name => has_every_note(name))
}

test "a save that fails leaves the whole notes that it wrote, and the next uses a new folder" {
  io.make_folders("sale")
  first = note.letter(two_losers().account_for(2))
  Fs.free_bytes = first.size + 10
  expect save_notes(SaleFolder("sale"), two_losers()) fails io.Error { reason: :full, .. }
  Fs.free_bytes = 1_000_000
  expect save_notes(SaleFolder("sale"), two_losers()) == "notes-2"
  expect io.list_names("sale") == ["notes-1-unfinished", "notes-2"] and has_every_note("notes-2")
  expect io.list_names("sale/notes-1-unfinished") == ["paddle-2.txt"]
  expect io.read_text("sale/notes-1-unfinished/paddle-2.txt") == first
}

test "a save that's killed at any point is whole or unfinished, and the next leaves it alone" {
  io.make_folders("sale")
  Disk.snapshot_at = each(0..=most_calls)
  _ = save_notes(SaleFolder("sale"), two_losers())
  with Fs, Disk, FileInfo, FileControl = Disk.at_snapshot() {
    if io.exists("sale/notes-1") {
      expect io.list_names("sale") == ["notes-1"] and has_every_note("notes-1")
    } else if io.exists("sale/notes-1-unfinished") {
      left = copy Fs.files
      expect save_notes(SaleFolder("sale"), two_losers()) == "notes-2" and has_every_note("notes-2")
      expect io.list_names("sale") == ["notes-1-unfinished", "notes-2"]
      expect Fs.files.filter((path, _) => not path.starts_with("sale/notes-2/")) == left
    } else {
      expect io.list_names("sale") == []
    }
  }
}

test "a save takes the lowest number for which neither name is taken" {
  io.make_folders("sale/notes-1")
  io.make_folders("sale/notes-2-unfinished")
  io.save("sale/notes-3", "a file")
  io.save("sale/notes-4-unfinished", "another")
  io.make_folders("sale/notes-6")
  before = io.list_names("sale")
  expect save_notes(SaleFolder("sale"), two_losers()) == "notes-5"
  expect io.list_names("sale") == (before + ["notes-5"]).sorted()
  expect io.list_names("sale/notes-1") == [] and io.list_names("sale/notes-2-unfinished") == []
}

test "a folder that takes the finished name during a save is left alone" {
  io.make_folders("sale")
  number = make_unfinished_folder("sale")
  save_file("sale", number, :letter(2), "Dear Bo")
  io.make_folders("sale/notes-1")
  io.make_folders("sale/notes-2-unfinished")
  expect mark_finished("sale", number) == "notes-3"
  expect io.list_names("sale") == ["notes-1", "notes-2-unfinished", "notes-3"]
  expect io.list_names("sale/notes-1") == [] and io.list_names("sale/notes-3") == ["paddle-2.txt"]
}

// A whole save makes fewer calls to the disk than this, as the tests below check.
const most_calls = 80

test "whichever call fails, the folder is named notes-1 only if the save succeeds" {
  io.make_folders("sale")
  calls_that_work = each(0..=most_calls)
  Fs.failing_calls = [calls_that_work]
  name: Text? = save_notes(SaleFolder("sale"), two_losers()) catch _ { none }
  if calls_that_work == most_calls { expect not Fs.failing_calls.is_empty() }
  Fs.failing_calls = []
  if name is none {
    expect io.list_names("sale").all(left => left == "notes-1-unfinished")
  } else {
    expect name == "notes-1" and io.list_names("sale") == ["notes-1"] and has_every_note("notes-1")
  }
}

test "whenever the power is cut, a notes-1 has every note, and one that was announced is kept" {
  io.make_folders("sale")
  changes_that_work = each(0..=most_calls)
  Disk.power_loss_after = changes_that_work
  name: Text? = save_notes(SaleFolder("sale"), two_losers()) catch _ { none }
  if changes_that_work == most_calls { expect name == "notes-1" }
  Disk.restart(each(0..6))
  if name is not none or io.exists("sale/notes-1") { expect has_every_note("notes-1") }
}

// Bo loses a lot that agrees with its result. The other two lots are queried.
fn two_held() -> App {
  var records = sale_of([
    sold(lot([(3, 900)]), 1, 500),
    sold(lot([(1, 900), (2, 600)]), 1, 600),
    unsold(lot([(3, 500)])),
  ])
  records.lots[0].number = "9A"
  App.new(records)
}

fn has_note_and_list(name: Str) -> Bool {
  io.list_names("sale/{name}") == ["held.txt", "paddle-2.txt"]
    and io.read_text("sale/{name}/paddle-2.txt") == note.letter(two_held().account_for(2))
    and io.read_text("sale/{name}/held.txt") == "paddle 1: lot 9A\npaddle 3: lot 9A, lot 3\n"
}

test "held notes are listed by paddle, with their lots in sale order, and the rest are saved" {
  io.make_folders("sale")
  expect has_note_and_list(save_notes(SaleFolder("sale"), two_held()))
}

test "whichever call fails or whenever the power is cut, a notes-1 has its held.txt" {
  io.make_folders("sale")
  that_work = each(0..=most_calls)
  is_power_cut = each(false, true)
  if is_power_cut { Disk.power_loss_after = that_work } else { Fs.failing_calls = [that_work] }
  name: Text? = save_notes(SaleFolder("sale"), two_held()) catch _ { none }
  if that_work == most_calls { expect name == "notes-1" }
  Fs.failing_calls = []
  if is_power_cut { Disk.restart(each(0..6)) }
  if name is not none or io.exists("sale/notes-1") { expect has_note_and_list("notes-1") }
}

// What the results alone say that a note to this reader must report, in the note's order.
fn owed_to(reader: Paddle, records: Sale) -> List<Text> {
  var lost = List<Text>(), bought = List<Text>()
  for each_lot in records.lots {
    heading = "Lot {each_lot.number}: {each_lot.title}"
    match each_lot.recorded {
      some(:sold(buyer, price)) if buyer == reader =>
        bought.push("{heading}, for {records.money(price)}")
      _ if not each_lot.has_bid_from(reader) => {}
      some(:sold(_, price)) => lost.push("{heading} It sold for {records.money(price)}")
      else => lost.push("{heading} It was not sold")
    }
  }

  lost + bought
}

fn reported_in(letter: Str) -> List<Text> {
  lines = letter.lines()
  var reports = List<Text>()
  for at, line in lines {
    if not line.starts_with("Lot ") { continue }
    reports.push(if line.contains(", for ") { line } else { "{line} {lines[at + 1].cut('.').0}" })
  }

  reports
}

test "no saved note contradicts the results, and each loser has a note or a line but not both" {
  var notes = 0, lines = 0
  for seed in 0..500 {
    records = random_sale(seed, has_log: true)
    files = saved(records)
    held = files.get("held.txt") else ""
    for reader in 1..=4 {
      letter = files.get("paddle-{reader}.txt")
      is_listed = held.contains("paddle {reader}: ")
      has_lost =
        records.lots.any(each => each.has_bid_from(reader) and each.recorded?.buyer() != reader)
      expect (seed, letter is not none) == (seed, has_lost and not is_listed)
      if letter is some(text) {
        expect (seed, reported_in(text)) == (seed, owed_to(reader, records))
        notes += 1
      }

      if is_listed { lines += 1 }
    }
  }

  expect notes >= 500 and lines >= 500
}
