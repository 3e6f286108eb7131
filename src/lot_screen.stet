// The screen on which the clerk steps through a lot.
import extra/term_ui as ui
import extra/tui { Style }
import ./app { App }
import ./bidding { Step }
import ./book_panel
import ./commentary
import ./marks
import ./replay { PlayedLot }
import ./sale { Lot, Sale }

pub fn show(edit state: App) {
  ui.row(height: :fill, () => {
    lot_list(edit state)
    ui.column(width: :fill, () => {
      book_panel.show(edit state)
      bidding_so_far(state)
    })
  })

  if ui.is_pressed(:right, help: "step") or ui.is_pressed(:char(' ')) { state.step_forward() }
  if ui.is_pressed(:left, help: "back") { state.step_back() }
  if ui.is_pressed(:enter, help: "hammer") { state.skip_to_hammer() }
  if not state.audit.queried.is_empty() and ui.is_pressed(:char('c'), help: "query") {
    state.go_to_next_queried()
  }
}

fn lot_list(edit state: App) {
  ui.panel("Lots ↑↓", width: :percent(28), () => {
    selected = ui.list("lots", state.records.lots.size, state.lot_at, at => {
      lot = state.records.lots[at]
      marks.label(
        "{lot.number} {lot.title}",
        if state.audit.queried.has(at) { "queried" } else { none },
      )
    })

    state.select_lot(selected)
    ui.autofocus("lots")
  })
}

fn bidding_so_far(state: App) {
  lot = state.records.lots[state.lot_at]
  played = state.played[state.lot_at]
  title = "Bidding: step {state.steps_shown()} of {state.step_count()}"
  ui.panel(title, height: :fill, padding: (1, 0), () => {
    if state.shown == 0 {
      ui.text("Press Right or Space to begin.", style: Style { dim: true })
    }

    ui.scroll_list("steps", state.shown, follows_end: true, at => {
      if played.outcome.steps.get(at) is some(step) {
        show_step(state.records, lot, played, step)
      } else {
        show_hammer(state, lot, played)
      }
    })

    // The clerk may have scrolled up, and each new step has to be seen.
    if ui.has_changed("place", "{state.lot_at} {state.shown}") {
      ui.scroll_to("steps", state.shown)
    }
  })
}

fn show_step(records: Sale, lot: Lot, played: PlayedLot, step: Step) {
  mark = if records.has_log and not step.is_call { ", not in the log" } else { "" }
  ui.text(
    "{records.money(step.bid.amount)}  {records.name_of(step.bid.paddle)} ({step.bid.channel.name}){mark}",
    style: if step.is_taken() { Style { bold: true } } else { Style { color: :red } },
  )
  ui.column(padding: (2, 0), () => ui.text(commentary.explain_step(records, lot, played, step)))
}

fn show_hammer(state: App, lot: Lot, played: PlayedLot) {
  style = Style { bold: true, color: if played.outcome.winner is none { :yellow } else { :green } }
  ui.text(commentary.explain_hammer(state.records, played), style: style)
  recorded = lot.recorded else return
  ui.text(commentary.explain_result(state.records, recorded))
  reasons = state.audit.queried.get(state.lot_at) else return
  for reason in reasons {
    ui.text("Queried: {commentary.explain_query(reason)}.", style: marks.warning)
  }
}
