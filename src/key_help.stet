import extra/term_ui as ui
import extra/tui { Run }
import ./styles

// Lists each key with what it does.
pub fn show(keys: [(Str, Str)]) {
  ui.styled_text(keys.flat_map(((key, action)) => {
    runs: List<Run> = [Run { text: key, style: styles.strong }, Run { text: " {action}  " }]
    runs
  }))
}
