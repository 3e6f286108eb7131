// Reads a sale from its CSV files, and refuses one whose records don't fit together.
import csv
import time
import ./bidding { Bid, Channel, Paddle }
import ./book { WrittenBid }
import ./prices { Amount, Band, Increments }
import ./sale { Bidder, Lot, Recorded, Sale }

pub type Sheet = sale | increments | bidders | lots | written | live | log | results

pub fn Sheet.file_name(self) -> Text { "{@name}.csv" }

// `line` is none if no one line is at fault.
pub data Mistake { sheet: Sheet, line: Int?, message: Text }

pub fn Mistake.describe(self) -> Text {
  place: Text = if @line is some(line) { ", line {line}" } else { "" }
  "{@sheet.file_name()}{place}: {@message}"
}

type Words = Text
  where not it.is_blank(), "can't be blank",
    not it.chars.any(char => char.is_unsafe_to_print()), "must be one line of plain text"

data SaleRow is csv.Csv { house: Words, title: Words, currency: Words }
data IncrementRow is csv.Csv { from: Int, step: Amount }
data BidderRow is csv.Csv { paddle: Paddle, name: Words, budget: Amount? }
data LotRow is csv.Csv { lot: Words, title: Words, opening: Amount, reserve: Amount? }
data WrittenRow is csv.Csv { lot: Words, paddle: Paddle, maximum: Amount, received: Text }
data CallRow is csv.Csv { lot: Words, paddle: Paddle, amount: Amount, via: Text }
data ResultRow is csv.Csv { lot: Words, paddle: Paddle?, price: Amount? }

// What's wrong with the row that's being read.
type BadRow { message: Text }

pub fn decode(sheet: Sheet, contents: [u8]) -> Str {
  if contents.utf8() is some(text) { return text }
  at = contents.find_invalid_utf8() else panic("it isn't UTF-8")
  line = 1 + contents[..at].count(byte => byte == '\n')
  fail Mistake { sheet, line, message: "it isn't UTF-8 text" }
}

pub fn read_sale<E>(exists: fn(Sheet) -> Bool fails E, text_of: fn(Sheet) -> Text fails E) -> Sale {
  sale_row = read_sale_row(text_of(:sale))
  increments = read_increments(text_of(:increments))
  bidders = read_bidders(text_of(:bidders))
  var lots = read_lots(text_of(:lots))
  add_written(edit lots, bidders, text_of(:written))
  (has_log, has_results) = (exists(:log), exists(:results))
  if has_log and exists(:live) {
    fail Mistake { sheet: :log, line: none, message: "a sale can't have both this and live.csv" }
  }

  if has_log and not has_results {
    fail Mistake { sheet: :log, line: none, message: "a sale with a log needs results.csv too" }
  }

  calls: Sheet = if has_log { :log } else { :live }
  add_calls(edit lots, bidders, calls, text_of(calls))
  if has_results { add_results(edit lots, bidders, text_of(:results)) }
  Sale {
    house: sale_row.house,
    title: sale_row.title,
    currency: sale_row.currency,
    increments,
    bidders,
    lots: lots.values(),
    has_log,
  }
}

// Reads the headings, and stops before the first row.
fn read_headings(sheet: Sheet, text: Str) -> csv.Reader {
  var reader = csv.named_reader(text, ',') catch e { fail malformed(sheet, e) }
  reader.rename_columns(name => name.trim().lower_ascii()) catch e { fail malformed(sheet, e) }
  reader
}

fn each_row<Row: csv.Csv + Owned>(sheet: Sheet, text: Str, handle: fn(Row) fails BadRow) {
  var reader = read_headings(sheet, text)

  // Without this, a file with one bid and no headings would be read as having no bids.
  for name in csv.column_names<Row>() {
    if not reader.names.has(name) {
      fail Mistake { sheet, line: reader.line, message: "there's no column headed {name}" }
    }
  }

  loop {
    has_row = reader.next() catch e { fail malformed(sheet, e) }
    if not has_row { return }
    if reader.row.all(cell => cell.is_blank()) { continue }
    row = reader.decode<Row>(csv.RecordOptions { trim_cells: true }) catch e {
      fail Mistake { sheet, line: e.line, message: "{e.column} {e.message}" }
    }

    handle(row) catch e {
      fail Mistake { sheet, line: reader.line, message: e.message }
    }
  }
}

fn malformed(sheet: Sheet, error: csv.ParseError) -> Mistake {
  Mistake { sheet, line: error.line, message: "{error.kind.message()}" }
}

// A file that has no rows is at fault on the line below its headings, where the first belongs.
fn missing_row(sheet: Sheet, text: Str, message: Str) -> Mistake {
  Mistake { sheet, line: read_headings(sheet, text).line + 1, message }
}

fn read_sale_row(text: Str) -> SaleRow {
  var found: SaleRow? = none
  each_row<SaleRow>(:sale, text, row => {
    if found is not none { fail BadRow { message: "there can be only one sale" } }
    found = row
  })

  found else fail missing_row(:sale, text, "the sale's row is missing")
}

fn read_increments(text: Str) -> Increments {
  var found: Increments? = none
  each_row<IncrementRow>(:increments, text, row => {
    if edit found is some(increments) {
      if row.from <= (increments.bands.last()?.from else 0) {
        fail BadRow { message: "from must be higher than in the row above" }
      }

      from = Amount.of(row.from) else fail BadRow { message: "from is too large" }
      increments.bands.push(Band { from, step: row.step })
    } else {
      if row.from != 0 {
        fail BadRow { message: "the first increment must be from 0" }
      }

      found = Increments { first_step: row.step }
    }
  })

  found else fail missing_row(:increments, text, "there are no increments")
}

fn read_bidders(text: Str) -> Map<Paddle, Bidder> {
  var bidders = Map<Paddle, Bidder>()
  each_row<BidderRow>(:bidders, text, row => {
    if bidders.has(row.paddle) {
      fail BadRow { message: "paddle {row.paddle} is listed twice" }
    }

    bidders[row.paddle] = Bidder { name: row.name, budget: row.budget }
  })

  bidders
}

fn read_lots(text: Str) -> Map<Text, Lot> {
  var lots = Map<Text, Lot>()
  each_row<LotRow>(:lots, text, row => {
    if lots.has(row.lot) { fail BadRow { message: "lot {row.lot} is listed twice" } }
    lots[row.lot] = Lot {
      number: row.lot,
      title: row.title,
      opening: row.opening,
      reserve: row.reserve,
    }
  })

  if lots.is_empty() { fail missing_row(:lots, text, "there are no lots") }
  lots
}

fn check_paddle(bidders: Map<Paddle, Bidder>, paddle: Paddle) {
  if not bidders.has(paddle) {
    fail BadRow { message: "paddle {paddle} isn't in bidders.csv" }
  }
}

fn unknown_lot(number: Str) -> BadRow { BadRow { message: "lot {number} isn't in lots.csv" } }

// All of a sale's times are on one clock, so its zone doesn't matter.
fn parse_received(text: Str) -> Moment? {
  (day, hour) = text.cut(' ')
  (try time.Date.parse(day)).at(try time.TimeOfDay.parse(try hour))
}

fn add_written(edit lots: Map<Text, Lot>, bidders: Map<Paddle, Bidder>, text: Str) {
  each_row<WrittenRow>(:written, text, row => {
    edit lot = lots.get(row.lot) else fail unknown_lot(row.lot)
    check_paddle(bidders, row.paddle)
    received = parse_received(row.received)
      else fail BadRow { message: "received must be a date and time, such as 2026-12-01 09:15" }

    bid = WrittenBid { paddle: row.paddle, maximum: row.maximum, received }
    lot.written.add(bid) catch clash {
      fault = match clash {
        :same_time => "they were received at the same time"
        :not_higher => "the later one's maximum isn't higher"
      }

      fail BadRow {
        message: "paddle {row.paddle} has two written bids on lot {row.lot}, and {fault}",
      }
    }
  })
}

// Reads live.csv or log.csv, which have the same columns.
fn add_calls(edit lots: Map<Text, Lot>, bidders: Map<Paddle, Bidder>, sheet: Sheet, text: Str) {
  each_row<CallRow>(sheet, text, row => {
    edit lot = lots.get(row.lot) else fail unknown_lot(row.lot)
    check_paddle(bidders, row.paddle)
    channel: Channel = match row.via.lower_ascii() {
      "room" => :room
      "telephone" => :telephone
      "written" if sheet is :log => :written
      _ if sheet is :log => fail BadRow { message: "via must be room, telephone or written" }
      else => fail BadRow { message: "via must be room or telephone" }
    }

    if channel is :written and not lot.written.has_bid_from(row.paddle) {
      fail BadRow { message: "paddle {row.paddle} has no written bid on lot {row.lot}" }
    }

    lot.calls.push(Bid { paddle: row.paddle, amount: row.amount, channel })
  })
}

fn add_results(edit lots: Map<Text, Lot>, bidders: Map<Paddle, Bidder>, text: Str) {
  each_row<ResultRow>(:results, text, row => {
    edit lot = lots.get(row.lot) else fail unknown_lot(row.lot)
    if lot.recorded is not none { fail BadRow { message: "lot {row.lot} is listed twice" } }
    lot.recorded = match (row.paddle, row.price) {
      (none, none) => Recorded.unsold
      (some(buyer), some(price)) => {
        check_paddle(bidders, buyer)
        Recorded.sold(buyer, price)
      }
      else => fail BadRow { message: "paddle and price must both be given, or both be empty" }
    }
  })

  for number, lot in lots {
    if lot.recorded is none {
      fail Mistake { sheet: :results, line: none, message: "lot {number} has no result" }
    }
  }
}
