// The panel that gives a lot's terms, and lists its written bids.
import unicode
import extra/term_ui as ui
import ./app { App }
import ./bidding { Order }
import ./commentary { Status }

table Column | title: Str {
  client     | "Earliest first"
  raised     | ""
  maximum    | "Maximum"
  budget     | "Budget left"
  status     | "Now"
}

const raised_words = "raised"

// A longer book scrolls, to leave room for the bidding.
const clients_shown = 4

// A name may be cut short, but only after this many letters.
const least_letters = 12

pub fn show(edit state: App) {
  records = state.records
  lot = records.lots[state.lot_at]
  auction = state.played[state.lot_at].auction
  orders = auction.latest_orders()
  has_raise = orders.size < auction.book.size
  columns = Column.all.filter(column => has_raise or column is not :raised)
  reserve: Text = if lot.reserve is some(price) {
    "Reserve {records.money(price)}"
  } else {
    "No reserve"
  }

  count = orders.size.with_noun("written bid", "written bids")
  terms = "Opens at {records.money(lot.opening)}. {reserve}. {count}."
  var selected = state.order_at
  ui.panel("Lot {lot.number}: {lot.title}", padding: (1, 0), () => {
    if orders.is_empty() { return ui.text(terms) }

    // A gap follows each column but the last, which has the scroll bar.
    table_width = columns.sum(column => least_width(state, orders, column) + 1)
    ui.with_size(height: :fit, (width, _) => {
      if table_width <= width {
        ui.text(terms)
        selected = one_line_each(state, orders, columns, selected)
      } else {
        ui.text("{terms} {Column.client.title}:")
        selected = two_lines_each(state, orders, selected)
      }
    })
  })

  state.order_at = selected
}

fn cell(state: App, order: Order, column: Column) -> Text {
  played = state.played[state.lot_at]
  match column {
    :client => state.records.name_of(order.paddle)
    :raised => if played.auction.raised_from(order.paddle) is none { "" } else { raised_words }
    :maximum => state.records.money(order.maximum)
    :budget => if order.budget_left is some(left) { state.records.money(left) } else { "-" }
    :status => commentary.order_status(played, order, state.steps_shown()).words
  }
}

// How narrow a column can be for these orders, whichever step is shown.
fn least_width(state: App, orders: [Order], column: Column) -> Size {
  widths = match column {
    :raised => return unicode.display_width(raised_words)
    :status => Status.all.map(status => unicode.display_width(status.words))
    :client => orders.map(order => least_name_width(cell(state, order, column)))
    :maximum | :budget => orders.map(order => unicode.display_width(cell(state, order, column)))
  }

  max(column.title.size, widths.max() else 0)
}

// A name that's cut needs one more column, for its ellipsis.
fn least_name_width(name: Str) -> Int {
  var letters = 0
  for (at, char) in unicode.char_indices(name) {
    if unicode.is_letter(char) { letters += 1 }
    if letters > least_letters { return unicode.display_width(name[..at]) + 1 }
  }

  unicode.display_width(name)
}

fn one_line_each(state: App, orders: [Order], columns: [Column], selected: Size) -> Size {
  // A column that's left to fit its cells would stay as wide as it was for an earlier lot.
  layouts = columns.map(column => ui.TableColumn {
    title: column.title,
    width: if column is :client { :fill } else { :fixed(least_width(state, orders, column)) },
    align: if column is :maximum | :budget { :right } else { :left },
  })

  height: ui.Length = :fixed(min(orders.size, clients_shown) + 1)
  ui.table_list("book", layouts, orders.size, selected, height: height, (row, at) => {
    ui.label(cell(state, orders[row], columns[at]), align: layouts[at].align)
  })
}

fn two_lines_each(state: App, orders: [Order], selected: Size) -> Size {
  height: ui.Length = :fixed(2 * min(orders.size, clients_shown))
  ui.list("book", orders.size, selected, height: height, row => {
    order = orders[row]
    remarks = [cell(state, order, :raised), cell(state, order, :status)].filter(word => word != "")
    beside_amount(cell(state, order, :client), state, order, :maximum)
    beside_amount("  {remarks.join(", ")}", state, order, :budget)
  })
}

// If there isn't room for both, it's the text that's cut.
fn beside_amount(text: Str, state: App, order: Order, amount: Column) {
  ui.row(gap: 1, () => {
    ui.label(text, width: :fill)
    ui.label("{amount.title} {cell(state, order, amount)}")
  })
}
