// Small sales for the tests. Lots open at 500 and rise by 100.
import ./bidding { Bid, Channel, Paddle }
import ./book { Book, WrittenBid }
import ./prices { Amount, Increments }
import ./sale { Bidder, Lot, Recorded, Sale }
import ./sheets

// These have paddles 1 to 4.
pub const names: List<Text> = ["Ann Ash", "Bo Birch", "Cy Cedar", "Di Dogwood"]

pub fn book_of(bids: [WrittenBid]) -> Book {
  var written = Book()
  for bid in bids {
    written.add(bid) catch e { panic("paddle {bid.paddle}'s written bids clash: {e}") }
  }

  written
}

// The written bids arrive an hour apart, so a paddle that's repeated is a raise.
pub fn lot(
  written: [(Paddle, Amount)],
  live: [(Paddle, Amount)] = [],
  reserve: Amount? = none,
  channel: Channel = :room,
) -> Lot {
  Lot {
    number: "",
    title: "Harbour",
    opening: 500,
    reserve,
    written: book_of(List.filled_by(written.size, at => WrittenBid {
      paddle: written[at].0,
      maximum: written[at].1,
      received: Moment.epoch() + 1h * at,
    })),
    calls: live.map(((paddle, amount)) => Bid { paddle, amount, channel }),
  }
}

// In the log, Ann's and Bo's rows are written, and Cy's and Di's are from the room.
pub fn logged(
  written: [(Paddle, Amount)],
  rows: [(Paddle, Amount)],
  reserve: Amount? = none,
) -> Lot {
  var made = lot(written, rows, reserve)
  for edit row in made.calls {
    if row.paddle <= 2 { row.channel = :written }
  }

  made
}

pub fn sold(take lot: Lot, buyer: Paddle, price: Amount) -> Lot {
  Lot { ..lot, recorded: Recorded.sold(buyer, price) }
}

pub fn unsold(take lot: Lot) -> Lot { Lot { ..lot, recorded: Recorded.unsold } }

// Numbers the lots from 1.
pub fn sale_of(lots: [Lot], budgets: [(Paddle, Amount)] = []) -> Sale {
  var bidders = Map<Paddle, Bidder>()
  for at, name in names { bidders[at + 1] = Bidder { name } }
  for (paddle, budget) in budgets { bidders[paddle].budget = budget }
  Sale {
    house: "Gavel & Co",
    title: "Spring Pictures",
    currency: "£",
    increments: Increments { first_step: 100 },
    bidders,
    lots: List.filled_by(lots.size, at => Lot { ..lots[at], number: "{at + 1}" }),
  }
}

pub fn sale_with_log(lots: [Lot], budgets: [(Paddle, Amount)] = []) -> Sale {
  Sale { ..sale_of(lots, budgets), has_log: true }
}

// Ann leaves £600 on 1 December, and raises it to £900 on the 3rd.
pub const anns_first = "1,1,600,2026-12-01 09:00"
pub const anns_raise = "1,1,900,2026-12-03 09:00"

// Reads a sale of one lot from its files. `room` has Cy's bids.
pub fn with_written(rows: [Str], room: [Int] = []) -> Sale {
  sheets.read_sale(
    sheet => sheet is not :log | :results,
    sheet => match sheet {
      :sale => "house,title,currency\nGavel & Co,Spring Pictures,£"
      :increments => "from,step\n0,100"
      :bidders => "paddle,name,budget\n1,Ann,\n2,Bob,\n3,Cy,"
      :lots => "lot,title,opening,reserve\n1,Harbour,500,"
      :written => "lot,paddle,maximum,received\n{rows.join("\n")}"
      else => "lot,paddle,amount,via\n" + room.map(amount => "1,3,{amount},room").join("\n")
    },
  )
}
