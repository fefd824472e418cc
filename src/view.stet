// Shows whichever screen the game is on.
import extra/term_ui as ui
import ./album_screen
import ./app { App, Screen }
import ./compose_screen
import ./gallery_screen
import ./guess_screen
import ./home_screen
import ./widgets
import ./workshop_screen

// This runs again after every key, so the state changes only inside a handler. Strips are saved in
// `folder`.
pub fn show(edit app: App, folder: Path) {
  ui.column(height: :fill, padding: (1, 0), () => {
    next = match edit app.screen {
      :home => home_screen.show(folder)
      :gallery(selected) => browse(edit selected)
      :compose(compose) => compose_screen.show(edit compose)
      :workshop(workshop) => workshop_screen.show(edit workshop, folder)
      :album(choosing) => album_screen.show(edit choosing, edit app.unfinished, app.revealed)
      :guessing(guessing) =>
        guess_screen.show(edit guessing, edit app.unfinished, edit app.revealed, folder)
    }

    if next is some(screen) { app.screen = screen }
  })
}

fn browse(edit selected: Size) -> Screen? {
  gallery_screen.show(edit selected)
  widgets.keys([("arrows", "move"), ("a-z", "jump"), ("Esc", "back")])
  if ui.is_pressed(:escape) { :home } else { none }
}
