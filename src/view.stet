// The whole screen, and the keys that work anywhere on it.
import io
import extra/term_ui as ui
import extra/tui { Style }
import ./app { App }
import ./lot_screen
import ./marks
import ./note_screen
import ./outbox
import ./sale_folder { Changed, SaleFolder }

pub fn show(edit state: App, folder: SaleFolder) {
  top_line(state)
  match state.screen {
    :lots => {
      lot_screen.show(edit state)
      if ui.is_pressed(:char('n'), help: "notes") { state.show_notes() }
    }
    :notes => {
      note_screen.show(edit state)
      if ui.is_pressed(:char('l'), help: "lots") or ui.is_pressed(:escape) { state.show_lots() }
    }
  }

  if ui.is_pressed(:char('/'), help: "find") { state.search = app.Search {} }

  // The shorter name leaves room for c in 80 columns.
  save_help = if state.audit.queried.is_empty() { "save notes" } else { "save" }
  if not state.recipients.is_empty() and ui.is_pressed(:char('s'), help: save_help) {
    state.notice = save(state, folder)
  }

  if ui.is_pressed(:char('q'), help: "quit") { ui.quit() }
  ui.key_help()
  search_dialog(edit state)
  notice_dialog(edit state)
}

fn top_line(state: App) {
  heading = " {state.records.house}: {state.records.title}"
  (queried, bold) = (state.audit.queried.size, Style { bold: true })
  if not state.records.has_results() {
    ui.label(heading, style: bold)
  } else if queried == 0 {
    marks.label(heading, "All lots agree ", bold, Style { color: :green })
  } else {
    marks.label(heading, "{queried.with_noun("lot", "lots")} queried ", bold)
  }
}

fn search_dialog(edit state: App) {
  var search = state.search else return
  var is_over = false
  title = match state.screen {
    :lots => "Find a lot by number or title"
    :notes => "Find a note by paddle or name"
  }

  ui.dialog("search", title, () => {
    if ui.text_input("query", edit search.query) {
      is_over = state.go_to_match(search.query.trim())
      search.has_failed = not is_over
    }

    if ui.has_changed("query", search.query) { search.has_failed = false }
    if search.has_failed {
      ui.text("Nothing matches. Esc closes this.", style: ui.theme().error)
    }

    if ui.is_pressed(:escape) { is_over = true }
  })

  state.search = if is_over { none } else { search }
}

fn save(state: App, folder: SaleFolder) -> Text {
  name = outbox.save_notes(folder, state) catch e {
    return match e {
      Changed(changed) => "{changed.sheet.file_name()} has changed since this sale was opened. "
        + "Nothing was saved. Quit and open it again."
      io.Error(problem) => "The notes weren't all saved: {problem}"
    }
  }

  held = state.audit.held.size
  saved = state.recipients.size - held
  report = "Saved {saved.with_noun("note", "notes")} in {name}, inside the sale's folder."
  if not state.records.has_results() { return report }
  listing = if held == 0 { "" } else { ", listed there in held.txt" }
  "{report}\nHeld {held.with_noun("note", "notes")}{listing}."
}

fn notice_dialog(edit state: App) {
  notice = state.notice else return
  ui.dialog("notice", "Save notes", () => {
    ui.text(notice)
    if ui.button("ok", "OK") or ui.is_pressed(:escape) { state.notice = none }
    if ui.is_pressed(:char('q')) { ui.quit() }
  })
}
