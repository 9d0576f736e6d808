// Which screen is shown, and the keys that work on all of them.
import extra/term_ui as ui
import extra/tui { Style }
import ./app { App }
import ./guide_view
import ./inspect_view
import ./verdict_view

// This runs again after every key, so change the state only inside a handler.
pub fn show(edit app: App) {
  // A line is submitted only when she presses Enter, so a screen can't try one out on a copy.
  claim before App.submit(_) { last ui.text_input returned true }
  claim App.submit.calls.size <= 1

  title_bar(app)
  if app.is_guide_open {
    ui.with_size((columns, _) => guide_view.show(edit app, columns))
    if ui.is_pressed(:escape) { app.is_guide_open = false }
  } else if app.feedback is some(feedback) {
    ui.with_size((columns, _) => verdict_view.show(app.round, feedback, app.had_hint, columns))

    // This isn't Enter, so that pressing that once too often can't skip the verdict.
    if ui.is_pressed(:char('n'), help: "next tree") { app.next_tree() }
  } else {
    inspect_view.show(edit app)
  }

  if ui.is_pressed(:tab, help: if app.is_guide_open { "back" } else { "field guide" }) {
    app.is_guide_open = not app.is_guide_open
  }

  if ui.is_pressed(:char('q'), mods: :ctrl, help: "quit") { ui.quit() }
  ui.key_help()
}

fn title_bar(app: App) {
  ui.row(gap: 2, padding: (1, 0), style: Style { reverse: true }, () => {
    // On a narrow screen, the title gives way to the score.
    ui.label("Ask About the Tree", style: Style { bold: true }, width: :fill)
    ui.label(score(app))
  })
}

pub fn score(app: App) -> Text {
  "{app.tally(:identified)} identified ({app.trees_on_par} on par), "
    + "{app.tally(:guessed)} guessed, {app.tally(:mistaken)} wrong"
}
