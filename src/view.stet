// What the screen shows, and what each key does.
import extra/term_ui as ui
import ./app { App }
import ./list_view

// This runs again after every key or timer, so it changes the state only inside a handler.
pub fn show(edit state: App) {
  ui.panel("Targets", () => ui.canvas((edit frame) => list_view.draw(edit frame, state)))
  ui.label("j k select  q quit")
  handle_keys(edit state)
}

fn handle_keys(edit state: App) {
  if ui.is_pressed(:char('j')) { state.select_by(1) }
  if ui.is_pressed(:char('k')) { state.select_by(-1) }
  if ui.is_pressed(:page_down) { state.select_by(10) }
  if ui.is_pressed(:page_up) { state.select_by(-10) }
  if ui.is_pressed(:char('q')) { ui.quit() }
}
