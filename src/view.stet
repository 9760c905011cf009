// What the screen shows, and what each key does.
import extra/term_ui as ui
import extra/tui { Style }
import ./app { App }

pub fn show(edit _app: App) {
  ui.label("Fence Variance Application", style: Style { bold: true })
  ui.spacer()
  if ui.is_pressed(:char('q'), help: "quit") { ui.quit() }
  ui.key_help()
}
