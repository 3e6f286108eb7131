// The screen on which the clerk reads the drafts.
import extra/term_ui as ui
import ./app { App }
import ./note

pub fn show(edit state: App) {
  if state.recipients.is_empty() {
    ui.panel(
      "Notes",
      height: :fill,
      padding: (1, 0),
      () => ui.text("Nobody lost a lot, so there are no notes."),
    )
    return
  }

  ui.row(height: :fill, () => {
    recipient_list(edit state)
    paddle = state.recipients[state.note_at]
    ui.panel("Draft for paddle {paddle} (Tab to scroll)", width: :fill, padding: (1, 0), () => {
      // The name changes with the paddle, so that each note opens at its top.
      ui.scroll("note {paddle}", () => ui.text(note.draft(state.account_for(paddle))))
    })
  })
}

fn recipient_list(edit state: App) {
  ui.panel("Notes ↑↓", width: :percent(28), () => {
    state.note_at = ui.list("recipients", state.recipients.size, state.note_at, at => {
      paddle = state.recipients[at]
      ui.label("{paddle} {state.records.name_of(paddle)}")
    })

    ui.autofocus("recipients")
  })
}
