// A question that's answered with the arrows and Enter. No letter may act in one, since a player
// who overlooks it goes on typing.
import extra/term_ui as ui
import extra/tui { Run, Style }
import ./widgets { accent }

// The question is open while there's a `chosen` answer, so a caller opens it by choosing one of
// those `offered`. Esc closes it. So does Enter, which also returns the answer.
pub fn ask<T: Equal + Copy + Owned>(
  title: Str,
  columns: Size,
  offered: [T],
  edit chosen: T?,
  caption: fn(T) -> Str,
) -> T? {
  claim if old chosen is none { chosen is none }
  claim if result is not none {
    result == old chosen and ui.is_pressed(:enter, _, _) returned true
  }

  current = try chosen
  at = offered.find(current) else panic("the chosen answer isn't offered")
  var confirmed: T? = none
  ui.dialog(title, title, width: :fixed(columns), gap: 1, () => {
    show_choices(offered.map(each => caption(each)), at)
    if ui.is_pressed(:left) and at > 0 { chosen = offered[at - 1] }
    if ui.is_pressed(:right) and at + 1 < offered.size { chosen = offered[at + 1] }
    if ui.is_pressed(:escape) { chosen = none }
    if ui.is_pressed(:enter) {
      chosen = none
      confirmed = current
    }
  })

  confirmed
}

// The chosen one has brackets as well as a color, for those who can't see the color.
fn show_choices(labels: [Str], chosen: Size) {
  var runs = List<Run>()
  for at, label in labels {
    runs.push(
      if at == chosen {
        Run { text: "[{label}]", style: Style { ..accent, reverse: true } }
      } else {
        Run { text: " {label} " }
      }
    )
  }

  ui.styled_text(runs, wraps: false)
  widgets.keys([("←→", "choose"), ("Enter", "confirm"), ("Esc", "close")])
}
