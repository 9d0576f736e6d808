// Driving a quiz with no terminal, and reading what it shows.
import extra/term_ui as ui
import extra/tui { Frame }
import ../app { App }
import ../round { Round }
import ../view
import ../wording

// Types the line, and presses Enter.
pub fn enter(edit app: App, take line: Text) {
  app.typed = line
  app.submit()
}

// Returns the hidden tree's species. That's private to the round, but the verdict on any name gives
// it away, and asking the round for a verdict changes nothing.
pub fn peek_at_species(round: Round) -> Size { round.name(0).hidden }

// Handles the keys that were sent to the session, and returns the screen that they leave.
pub fn render(edit session: ui.Session, edit app: App) -> Frame {
  session.render((edit provider) => with ui.View = edit provider { view.show(edit app) })
}

// Returns the screen's words without its borders, so that a test needn't know where lines wrap.
pub fn words_of(screen: Str) -> Text { wording.tidy(screen.replace("│", " ")) }
