// Plays the built program, PROGRAM, on a terminal of its own: one run makes and saves a strip,
// another guesses it with some help, and a third edits it. It does that for a short message and for
// one of 400 words. Last, it opens a strip that's below 100,000 seals.
import exec
import io
import net
import settings
import tasks
import extra/tui

// Types the keys, and plays the program's output on `screen`, which is a terminal emulator, until
// that shows `text`.
fn press(terminal: net.Conn, edit screen: tui.Pane, keys: Str, text: Str) {
  terminal.add(keys.bytes)
  while not screen.frame(0).text().contains(text) {
    output = tasks.limit_waits(30s, () => terminal.next()) catch _ { none }
    _ = screen.push(output else panic("it didn't show {text}, but {screen.frame(0).text()}"))
  }
}

// Each step is some keys, and the text that they should bring up.
fn play(command: Command, steps: [(Text, Text)]) {
  options = exec.Start {
    input: :terminal,
    output: :terminal,
    rows: 24,
    columns: 80,
    input_permit: exec.any_input(),
  }

  :started(child) = exec.start(command, options) else panic("it didn't start")
  terminal = Exec.stream(child, :input) else panic("it has no terminal")
  var screen = tui.Pane.new(80, 24, 0)
  for (keys, text) in steps { press(terminal, edit screen, keys, text) }
  terminal.add("q".bytes)

  // Read to the end, since it can't end while the terminal's buffer is full.
  while tasks.limit_waits(10s, () => terminal.next()) is not none {}
  if not exec.wait_for_end(child) is :exited(0) { panic("it didn't end cleanly") }
}

fn pasted(text: Str) -> Text { "\x1b[200~{text}\x1b[201~" }

fn main() {
  program = settings.program("PROGRAM") else panic("PROGRAM isn't set")
  for at, times in [1, 100] {
    message = pasted("will you marry me ".repeat(times))
    file = "strips/strip-{2 * at + 1}.txt"
    play(program, [
      ("", "Make a new strip"),
      ("n{message}\r", "Picture:"),
      (pasted("well ewe mare knee ".repeat(times)), "That says it!"),
      ("\rs", "Saved as {file}"),
      ("m", "Make a new strip"),
    ])

    play("{program} {exec.any_argument(file)}", [
      ("", "What does this say?"),
      ("me marry you will\r", "That's all of its words."),
      ("\x1b", "Stuck?"),
      ("\x1b[C\r", "word 1"),
      ("{message}\r", "You got it in 2 guesses, with 1 hint!"),
      ("\x1b", "Make a new strip"),
    ])

    play(program, [
      ("", "Make a new strip"),
      ("p{"\x1b[B".repeat(2 * at)}", "To edit it, first solve it or give up."),
      ("\r{message}\r", "You got it in 1 guess!"),
      ("\x1b", "e edit"),
      ("e", "That says it!"),
      ("\r", "Saved as {file}"),
      ("\x1b", "Picture:"),
      ("bee \rs", "Saved as strips/strip-{2 * at + 2}.txt"),
      ("m", "Make a new strip"),
    ])
  }

  // A seal looks like base64, so a reader that went on to the end from each would take minutes.
  for between in ["\n", " "] {
    io.save(
      "mail.txt",
      "-- sealed --{between}".repeat(100_000) + io.read_text("strips/strip-1.txt"),
    )
    started = Clock.monotonic()
    play("{program} mail.txt", [
      ("", "What does this say?"),
      ("will you marry me\r", "You got it in 1 guess!"),
      ("\x1b", "Make a new strip"),
    ])
    if Clock.monotonic() - started > 10s { panic("100,000 seals took over 10 seconds") }
  }
}
