// Plays the game with no terminal, for the tests of its screens.
import extra/term_ui as ui
import extra/tui { Frame }
import ./app { App }
import ./fixtures { strip_of }
import ./guess_screen { Guessing, Origin }
import ./round { Round }
import ./unfinished { Attempt }
import ./view

pub const escape = "\x1b"
pub const up = "\x1b[A"
pub const down = "\x1b[B"
pub const page_down = "\x1b[6~"
pub const left = "\x1b[D"
pub const backspace = "\x7f"
pub const right = "\x1b[C"

pub data Player { app: App, session: ui.Session }

pub fn Player.new(size: (Int, Int) = (80, 24)) -> Player {
  Player { app: App {}, session: ui.Session.new(size) }
}

pub fn Player.frame(edit self) -> Frame {
  @session.render((edit provider) => with ui.View = edit provider {
    view.show(edit @app, "strips")
  })
}

// Returns the text on the screen after these keys.
pub fn Player.press(edit self, keys: Str) -> Text {
  @session.send_keys(keys)
  @frame().text()
}

// Goes straight to the guessing screen, by default as a file on the command line does.
pub fn Player.start_guessing(edit self, take round: Round, take origin: Origin = :home) {
  @app.screen = :guessing(Guessing.new(Attempt { round }, origin))
}

// The round that's on the screen, if there is one.
pub fn Player.round(self) -> Round? {
  if @app.screen is :guessing(state) { state.attempt.round } else { none }
}

// Is guessing a strip that was sent as a file, so it needn't be one that a builder could finish.
pub fn friend_sent(text: Str, names: Str = "eye") -> Player {
  var player = Player.new()
  player.start_guessing(Round.new(strip_of(text, names)))
  player
}

// Is guessing a strip that was built by its keys and handed over by f, so there's no leaving it for
// later.
pub fn friend_handed(text: Str, names: Str) -> Player {
  var player = Player.new()
  _ = player.press("n{text}\r{names} \rf")
  player
}

// Is at the finished screen, and has just pressed s.
pub fn builder_who_saved(text: Str, names: Str) -> Player {
  var player = Player.new()
  _ = player.press("n{text}\r{names} \rs")
  player
}

pub type Typing = typed(Text) | pasted(Text) | enter | ask
pub type Typings = List<Typing> where it.size <= 8

// What's typed may have Tab and Enter in it, and what's pasted may even have the codes of arrows.
pub fn Player.send(edit self, typing: Typing) {
  match typing {
    :typed(text) => for char in text.chars {
      if char is '\t' | '\r' | '\n' or not char.is_unsafe_to_print() {
        @session.send_keys("{char}")
      }
    }
    :pasted(text) => @session.send_event(:paste("{text}{right}\r"))
    :enter => @session.send_keys("\r")
    :ask => @session.send_keys(escape)
  }

  _ = @frame()
}

// What's highlighted, such as a question's choice or the list's entry.
pub fn Player.chosen(edit self) -> Text { ui.highlighted_text(@frame()).trim() }

// Opens the guesser's question, and confirms the choice that's this many places to the right.
fn Player.choose(edit self, place: Size) -> Text {
  _ = @press(escape)
  @press("{right.repeat(place)}\r")
}

pub fn Player.take_hint(edit self) -> Text { @choose(1) }
pub fn Player.give_up(edit self) -> Text { @choose(2) }
pub fn Player.leave(edit self) -> Text { @choose(3) }

// Whether one of the screen's rows has just this text.
pub fn has_row(screen: Str, text: Str) -> Bool { screen.lines().any(row => row.trim() == text) }
