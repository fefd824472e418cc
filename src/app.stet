// Which screen is showing, and what's on it. Each screen's `show` returns the screen to go to next,
// or none to stay.
import ./album_screen { Choosing }
import ./compose_screen { Compose }
import ./guess_screen { Guessing }
import ./revealed { Revealed }
import ./unfinished { Unfinished }
import ./workshop_screen { Workshop }

pub type Screen =
  | home
  | gallery(Size)
  | compose(Compose)
  | workshop(Workshop)
  | album(Choosing)
  | guessing(Guessing)

pub data App {
  screen: Screen = :home,
  unfinished: Unfinished = Unfinished.new(),
  revealed: Revealed = Revealed.new(),
}
