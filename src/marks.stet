// How the screens point out what the clerk has to look into.
import extra/term_ui as ui
import extra/tui { Style }

pub const warning = Style { bold: true, color: :red }

// A line with any mark at its right end. If there isn't room for both, it's the text that's cut.
pub fn label(text: Str, mark: Str?, style: Style = Style {}, mark_style: Style = warning) {
  words = mark else return ui.label(text, style: style)
  ui.row(gap: 1, () => {
    ui.label(text, style: style, width: :fill)
    ui.label(words, style: mark_style)
  })
}
