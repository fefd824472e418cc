// pictures [FILE] [--strips FOLDER]
//
// Say It in Pictures, a rebus game that fills the terminal.
import cli
import io
import screen_io { ScreenIo }
import system
import terminal
import extra/term_ui as ui
import ./album
import ./app { App }
import ./guess_screen { Guessing }
import ./round { Round }
import ./unfinished { Attempt }
import ./view

// Says a secret message in little pictures.
data Options {
  file: cli.File?,    // a saved strip to guess
  strips: cli.File?,  // where strips are saved, in place of ./strips
}

Options is cli.Cli { file as "FILE", strips as "--strips FOLDER" }

// Saving never replaces or removes a file.
claim never uses files except [io.save_new, io.make_folders, io.exists, io.read, io.list_names]

// Only a player's answer gives up or takes a hint, so no screen can peek through a copy of the
// round.
claim never uses Round.surrender except [guess_screen.stuck_dialog]
claim never uses Round.take_hint except [guess_screen.stuck_dialog]

// How long the program has to finish after a signal such as SIGTERM.
const time_to_stop = 5s

// Takes over the terminal, runs the view until it ends, and then puts the terminal back.
fn run_on_screen(edit app: App, folder: Path) -> ui.Ending {
  (ending, received) = terminal.full_screen(time_to_stop, screen => with ScreenIo = screen.io() {
    ui.run(edit app, (edit draft, edit provider) => with ui.View = edit provider {
      view.show(edit draft, folder)
    })
  })

  // If a signal stopped the program, it exits by that signal once main has returned.
  if received is some(signal) { Signals.exit_with_signal(signal) }
  ending
}

fn main() -> u8 {
  options = cli.read<Options>("pictures") catch e { return cli.report(e) }
  var app = App {}
  if options.file is some(file) {
    sent = album.open(file.path()) catch e {
      return io.report(1, "pictures: can't open that strip: {system.unquoted_line(e.reason)}")
    }

    app.screen = :guessing(Guessing.new(Attempt { round: Round.new(sent) }, :home))
  }

  folder: Path = options.strips?.path() else "strips"
  ending = run_on_screen(edit app, folder) catch e {
    return io.report(1, "pictures: can't use the terminal: {e}")
  }

  match ending {
    :quit => 0
    :interrupted => 130  // as a shell reports Ctrl-C
  }
}
