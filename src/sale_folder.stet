// A sale's folder, which remembers the very contents that the sale was read from.
import io
import ./sale { Sale }
import ./sheets { Sheet }

// A file that isn't in `as_read` wasn't there, since reading a sale reads every file that it has.
pub type SaleFolder { pub readonly path: Path, as_read: Map<Sheet, List<u8>> = Map() }

// This file has other contents than the sale was read from, or has appeared, gone or become
// unreadable.
pub data Changed { sheet: Sheet }

pub fn SaleFolder.new(path: Path) -> SaleFolder { SaleFolder { path } }

pub fn SaleFolder.read_sale(edit self) -> Sale {
  var as_read = Map<Sheet, List<u8>>()
  records = sheets.read_sale(
    sheet => @has(sheet),
    sheet => {
      as_read[sheet] = @read(sheet)
      "{sheets.decode(sheet, as_read[sheet])}"
    },
  )

  @as_read = as_read
  records
}

pub fn SaleFolder.check_unchanged(self) {
  claim never uses files except [io.exists, io.stat, io.read]

  // It has just found every file as it was.
  claim every sheet: Sheet {
    if succeeds {
      if @as_read.get(sheet) is some(contents) {
        any SaleFolder.read(_, which) returned found { which == sheet and found == contents }
      } else {
        SaleFolder.has(sheet: sheet) returned false
      }
    }
  }

  for sheet in Sheet.all {
    is_same = @is_as_read(sheet) catch _ { false }
    if not is_same { fail Changed { sheet } }
  }
}

fn SaleFolder.is_as_read(self, sheet: Sheet) -> Bool {
  contents = @as_read.get(sheet) else return not @has(sheet)

  // Reading a named pipe would freeze the screen.
  io.stat(@path_of(sheet))?.kind == :file and @read(sheet) == contents
}

fn SaleFolder.path_of(self, sheet: Sheet) -> Path { "{@path}/{sheet.file_name()}" }
fn SaleFolder.has(self, sheet: Sheet) -> Bool { io.exists(@path_of(sheet)) }
fn SaleFolder.read(self, sheet: Sheet) -> List<u8> { io.read(@path_of(sheet)) }
