// A Session runs the view with no terminal.
import ./samples { app_with, beech, elm }

fn render(edit session: ui.Session, edit app: App) -> Text {
  session.render((edit provider) => with ui.View = edit provider { show(edit app) }).text()
}

// Returns the text on the screen after these keys are typed.
fn screen_after(take app: App, keys: Str, size: (Int, Int) = (80, 24)) -> Text {
  var session = ui.Session.new(size)
  session.send_keys(keys, uses_alt: false)
  render(edit session, edit app)
}

test "the notes say what can be inspected this season" {
  screen = screen_after(app_with(beech, :winter), "")
  expect screen.contains("a tree in winter")
  expect screen.contains("bark       ?") and screen.contains("leaf edge  not in winter")
}

test "an observation is answered with its tip, and stays in the notes" {
  app = app_with(beech, :winter)
  expect screen_after(app, "bark\r").contains("bark: smooth")
  expect screen_after(app, "bark\r").contains("Look at chest height.")
  expect screen_after(app, "bark\rbuds\r").contains("bark       smooth")
}

test "each request that shows nothing says why" {
  (keys, reply) = each(
    ("margin\r", "You can't see the leaf edge in winter, only in summer."),
    ("bark\r", "That rules nothing out."),
    ("oak\r", "Do you mean English oak or Sessile oak?"),
    ("roots\r", `no feature or species called "roots"`),
    ("sess\r", "Press Enter again to name it Sessile oak."),
  )
  expect screen_after(app_with(elm, :winter), keys).contains(reply)
}

test "Escape clears the line" {
  expect screen_after(app_with(beech, :winter), "roots\x1bbuds\r").contains("buds: pointed")
}

test "naming the tree scores it, and Enter brings another" {
  screen = screen_after(app_with(beech, :winter), "buds\rbeech\r\r")
  expect screen.contains("1 identified, 0 guessed, 0 wrong") and screen.contains("buds       ?")
}

test "the screen gives away nothing but what was inspected" {
  keys = each("", "margin\r", "oak\r", "bee\r", "roots\r")
  expect screen_after(app_with(each(0..5), :winter), keys)
    == screen_after(app_with(elm, :winter), keys)
}
