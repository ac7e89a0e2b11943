// The layout that the rules page and the debrief share.
import extra/term_ui as ui
import ./styles

// A page fills the screen above its line of keys.
pub fn show(title: Str, contents: fn()) {
  ui.column(width: :at_most(100), height: :fill, padding: (1, 0), () => {
    ui.label(title, style: styles.attention)
    contents()
  })
}

pub fn heading(title: Str) {
  ui.label(" ")
  ui.label(title, style: styles.strong)
}

pub fn entry(lead: Str, lead_columns: Size, text: Str) {
  ui.row(() => {
    ui.label(lead, style: styles.attention, width: :fixed(lead_columns))
    ui.text(text, width: :fill)
  })
}
