// The whole screen, and the keys that work anywhere on it.
import extra/term_ui as ui
import extra/tui { Style }
import ./app { App }
import ./lot_screen

pub fn show(edit state: App) {
  ui.label(" {state.records.house}: {state.records.title}", style: Style { bold: true })
  lot_screen.show(edit state)
  if ui.is_pressed(:char('q'), help: "quit") { ui.quit() }
  ui.key_help()
}
