// The whole screen, and the keys that work anywhere on it.
import extra/term_ui as ui
import extra/tui { Style }
import ./app { App }
import ./lot_screen
import ./note_screen

pub fn show(edit state: App) {
  ui.label(" {state.records.house}: {state.records.title}", style: Style { bold: true })
  match state.screen {
    :lots => {
      lot_screen.show(edit state)
      if ui.is_pressed(:char('n'), help: "notes") { state.show_notes() }
    }
    :notes => {
      note_screen.show(edit state)
      if ui.is_pressed(:char('l'), help: "lots") or ui.is_pressed(:escape) { state.show_lots() }
    }
  }

  if ui.is_pressed(:char('q'), help: "quit") { ui.quit() }
  ui.key_help()
}
