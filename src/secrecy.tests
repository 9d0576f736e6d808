// Until the tree is named, the screen tells nothing about it but what was inspected. These tests
// press the same keys for several trees that agree in just that, and compare the screens.
import extra/term_ui as ui
import extra/tui { Run }
import ./app { App }
import ./guide { Guide, Season }
import ./guide_csv
import ./helpers/keys { down, end, escape, home, left, page_down, right, up }
import ./helpers/quiz { enter, peek_at_species, render }
import ./helpers/samples { dealing }

// The keys inspect the bark, which is the same on every tree, and the buds, on which there's no
// data. The trees differ in their twigs, which aren't asked for, and in their fruit, which is never
// in season.
fn guide_for(season: Season) -> Frozen<Guide> {
  others = Season.all.filter(each => each != season).map(each => "{each.name}").join(" ")
  table_text = """
    species,bark,buds,twigs,fruit
    (seasons),all,all,all,{others}
    (tip),Look at chest height.,Look at the last few.,Feel them.,Look on the ground.
    Ash,smooth,?,hairy / bare,keys
    English oak,smooth,?,?,acorns
    Sessile oak,smooth,?,warty,?
    """
  Frozen.of(guide_csv.read(table_text))
}

// Returns a quiz for each of the four trees that can be dealt. With `is_second_tree`, each has
// already had a wrong answer.
fn every_tree(season: Season, is_second_tree: Bool) -> List<App> {
  trees = guide_for(season)
  var found = Map<(Size, Text?), App>()
  for seed in 0..200 {
    var app = App.new(trees, season, seed)
    if is_second_tree {
      enter(edit app, "Ash")
      app.next_tree()
      if app.outcomes != [:mistaken] { continue }
    }

    var round = copy app.round
    :seen(twigs) = round.inspect(2) else panic("the twigs are always in season")
    found[(peek_at_species(round), twigs.form)] = app
    if found.size == 4 { return found.values() }
  }

  panic("some tree is never dealt")
}

// What can be seen of a frame: its text in its styles, and the cursor.
data Screen { rows: List<List<Run>>, cursor: (Int, Int)? }

// Returns the screen at the start, and after each of these keys.
fn screens(take app: App, presses: [Str], size: (Int, Int)) -> List<Screen> {
  var session = ui.Session.new(size), seen = List<Screen>()
  for at in 0..=presses.size {
    if at > 0 { session.send_keys(presses[at - 1], uses_alt: false) }
    frame = render(edit session, edit app)
    expect app.feedback is none
    seen.push(Screen { rows: frame.runs(), cursor: frame.cursor })
  }

  seen
}

fn expect_no_clue(quizzes: [App], presses: [Str], size: (Int, Int)) {
  expected = screens(quizzes[0], presses, size)
  for app in quizzes[1..] {
    for at, screen in screens(app, presses, size) { expect screen == expected[at] }
  }
}

// These bring each kind of reply and each kind of page. None names the tree or asks for its twigs.
const safe_keys: [Str] = [
  "bark\r",
  "buds\r",
  "fruit\r",
  "oak\r",
  "roots\r",
  "hint\r",
  "sess\r",
  escape,
  "\t",
  down,
  up,
  right,
  left,
  page_down,
  end,
]

test "no reply and no page of the guide gives a clue, in any season" {
  whole_guide: List<Str> = ["\t", home, down, down, down, down, down, down, "\t"]
  tour: List<Str> = [
    "?\r",
    "bark\r",
    "buds\r",
    "hint\r",
    "fruit\r",
    "bark\r",
    "oak\r",
    "roots\r",
    "sess\r",
    escape,
    "\r",
  ]
  quizzes = every_tree(each(Season.all), each(false, true))
  expect_no_clue(quizzes, whole_guide + tour + whole_guide, (80, 24))
}

type Choices = List<u8> where it.size <= 12

test "no run of keys gives a clue, at any size" (
  season: Season,
  is_second_tree: Bool,
  choices: Choices,
  is_narrow: Bool,
  is_short: Bool,
) {
  expect_no_clue(
    every_tree(season, is_second_tree),
    choices.map(choice => safe_keys[choice % safe_keys.size]),
    (if is_narrow { 40 } else { 100 }, if is_short { 10 } else { 24 }),
  )
}

test "a gap in just one of the species that have looked alike gives no clue" {
  trees =
    Frozen.of(guide_csv.read("species,bark,scent\nAsh,smooth,?\nElm,smooth,sweet\nYew,scaly,?"))
  quizzes = [dealing(trees, 0, :winter), dealing(trees, 1, :winter)]
  expect_no_clue(quizzes, ["bark\r", "hint\r"], (80, 24))
}
