import unicode
import ./player { Player }

test "a label that's wider than its picture's column isn't cut short" {
  var session = ui.Session.new((80, 24))
  frame = session.render((edit provider) => with ui.View = edit provider {
    show([Tile { picture: 0 }], none, [Label.words(1000, 1001)])
  })

  expect frame.text().contains("1001-1002")
}

// These two are for the tests of the guessing screen.

// The pictures' labels, from left to right and then down.
pub fn labels_shown(edit player: Player) -> Text {
  runs = player.frame().runs().flat_map(row => row.filter(run => run.style == label_style))
  runs.map(run => "{run.text.trim()}").join(", ")
}

// The question dims the labels behind it, and may hide part of one.
pub fn is_part_of_label(run: Run, given: [Label]) -> Bool {
  Style { ..run.style, dim: false } == label_style
    and given.any(label => unicode.center(label.caption(), clue_columns).contains(run.text))
}
