// What the screen shows, and what each key does.
import extra/term_ui as ui
import ./app { App }
import ./scenery

// This runs again after every key or timer, so the state changes only inside a handler.
pub fn show(edit app: App) {
  ui.label("Field {app.seed}")
  ui.canvas((edit frame) => frame.put_frame(0, 0, scenery.picture(app.field)))
  if ui.is_pressed(:char('q'), help: "quit") { ui.quit() }
  ui.key_help()
}
