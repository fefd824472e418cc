// Chooses the screen to show, and moves between screens.
import extra/term_ui as ui
import ./app { App }
import ./gallery_screen
import ./widgets

// This runs again after every key, so the state changes only inside a handler.
pub fn show(edit app: App) {
  ui.column(height: :fill, padding: (1, 0), () => {
    match app.screen {
      :home => home(edit app)
      :gallery => browse(edit app)
    }
  })
}

fn home(edit app: App) {
  widgets.sound_key()
  if ui.is_pressed(:char('g')) { app.screen = :gallery }
  if ui.is_pressed(:char('q')) { ui.quit() }
  widgets.keys([("g", "gallery"), ("q", "quit")])
}

fn browse(edit app: App) {
  gallery_screen.show(edit app.gallery_at)
  if ui.is_pressed(:escape) { app.screen = :home }
  widgets.keys([("arrows", "move"), ("a-z", "jump"), ("Esc", "back")])
}
