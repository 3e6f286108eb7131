// The screen on which the clerk reads the drafts.
import extra/term_ui as ui
import ./app { App }
import ./bidding { Paddle }
import ./marks
import ./note

pub fn show(edit state: App) {
  if state.recipients.is_empty() {
    ui.panel(
      "Notes",
      height: :fill,
      padding: (1, 0),
      () => ui.text("Nobody lost a lot, so there are no notes."),
    )
    return
  }

  ui.row(height: :fill, () => {
    recipient_list(edit state)
    paddle = state.recipients[state.note_at]
    kind = if state.is_held(paddle) { "Held note" } else { "Draft" }
    ui.panel("{kind} for paddle {paddle} (Tab to scroll)", width: :fill, padding: (1, 0), () => {
      // The name changes with the paddle, so that each note opens at its top.
      ui.scroll("note {paddle}", () => ui.text(contents(state, paddle)))
    })
  })
}

// The draft, or else the queried lots that it's held for.
fn contents(state: App, paddle: Paddle) -> Text {
  queried = state.audit.held.get(paddle) else return note.draft(state.account_for(paddle))
  lines = queried.map(at => "Lot {state.records.lots[at].number}: {state.records.lots[at].title}")
  lots = if queried.size == 1 { "this lot is" } else { "these lots are" }
  "The note to {state.records.name_of(paddle)} is held, because {lots} queried:\n\n{lines.join("\n")}"
}

fn recipient_list(edit state: App) {
  ui.panel("Notes ↑↓", width: :percent(28), () => {
    state.note_at = ui.list("recipients", state.recipients.size, state.note_at, at => {
      paddle = state.recipients[at]
      marks.label(
        "{paddle} {state.records.name_of(paddle)}",
        if state.is_held(paddle) { "held" } else { none },
      )
    })

    ui.autofocus("recipients")
  })
}
