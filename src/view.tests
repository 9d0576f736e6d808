// A Session runs the view with no terminal.
import ./guide { Guide, Season, Species }
import ./guide_csv
import ./round { Observation, Outcome }
import ./helpers/keys { backspace, ctrl_u, down, end, escape, left, next_tree, page_down, right }
import ./helpers/quiz { enter, peek_at_species, render, words_of }
import ./helpers/samples { app_with, beech, dealing, elm, english_oak }
import ./wording

// Returns the text on the screen after these keys are typed.
fn screen_after(take app: App, keys: Str, size: (Int, Int) = (80, 24)) -> Text {
  var session = ui.Session.new(size)
  session.send_keys(keys, uses_alt: false)
  render(edit session, edit app).text()
}

test "the notes say what can be inspected this season" {
  screen = screen_after(app_with(beech, :winter), "")
  expect screen.contains("a tree in winter")
  expect screen.contains("bark       ?") and screen.contains("leaf edge  not in winter")
}

test "an observation is answered with its tip, and stays in the notes" {
  app = app_with(beech, :winter)
  expect screen_after(app, "bark\r").contains("bark: smooth")
  expect screen_after(app, "bark\r").contains("Look at chest height.")
  expect screen_after(app, "bark\rbuds\r").contains("bark       smooth")
}

test "each request that shows nothing says why" {
  (keys, reply) = each(
    ("margin\r", "You can't see the leaf edge in winter, only in summer."),
    ("bark\r", "That rules nothing out."),
    ("oak\r", "Do you mean English oak or Sessile oak?"),
    ("roots\r", `no feature or species called "roots"`),
    ("sess\r", "Press Enter again to name it Sessile oak."),
  )
  expect screen_after(app_with(elm, :winter), keys).contains(reply)
}

test "the opening message says how to get a hint, even on a narrow screen" {
  screen = screen_after(app_with(beech, each(Season.all)), "", (each(40..=100), 24))
  expect wording.tidy(screen).contains("Enter ? for a hint.")
}

test "a ? after a name that was filled in is part of that name, unless the line is cleared" {
  app = app_with(beech, :winter)
  expect screen_after(app, "bee\r?\r").contains("It was Beech.")
  expect screen_after(app, "bee\r{escape}?\r").contains("5 species fit your notes.")
}

test "Escape clears the line" {
  expect screen_after(app_with(beech, :winter), "roots{escape}buds\r").contains("buds: pointed")
}

test "naming the tree scores it, and n brings another" {
  screen = screen_after(app_with(beech, :winter), "buds\rbeech\r{next_tree}")
  expect screen.contains("1 identified (1 on par), 0 guessed, 0 wrong")
    and screen.contains("buds       ?")
}

test "each outcome is counted under its own name" {
  // Either tree is identified by its bark, guessed without it, and can't be the other.
  var app = App.new(Frozen.of(guide_csv.read("tree,bark\nAsh,grey\nElm,brown")), none, 0)
  var session = ui.Session.new((80, 24))
  for outcome in [Outcome.guessed, :mistaken, :identified, :mistaken, :guessed, :mistaken] {
    (own, other) = if peek_at_species(app.round) == 0 { ("ash", "elm") } else { ("elm", "ash") }
    session.send_keys(match outcome {
      :identified => "bark\r{own}\r{next_tree}"
      :guessed => "{own}\r{next_tree}"
      :mistaken => "{other}\r{next_tree}"
    })

    _ = render(edit session, edit app)
  }

  expect render(edit session, edit app)
    .text()
    .contains("1 identified (1 on par), 2 guessed, 3 wrong")
}

test "the whole score is in view on a narrow screen" {
  expect screen_after(app_with(beech, :winter), "", (each(48..=80), 24))
    .contains("0 identified (0 on par), 0 guessed, 0 wrong")
}

test "the screen gives away nothing but what was inspected" {
  keys = each("", "margin\r", "oak\r", "bee\r", "roots\r", "buds{escape}\t")
  expect screen_after(app_with(each(0..5), :winter), keys)
    == screen_after(app_with(elm, :winter), keys)
}

test "the notes and the replies don't say which species are still possible" {
  screen = screen_after(
    app_with(each(0..5), each(:summer, :winter)),
    each("bark\rbuds\rmargin\r", "?\r", "buds\r?\r"),
  )
  expect not ["Ash", "oak", "Beech", "Elm", " left"].any(text => screen.contains(text))
}

fn words_after(take app: App, keys: Str) -> Text { words_of(screen_after(app, keys)) }

test "each verdict is explained" {
  (hidden, keys, expected) = each(
    (
      beech,
      "buds\rbeech\r\r",
      "Identified! It was Beech. You took 1 look. Par was 1. "
        + "Your observations ruled out every other",
    ),
    (english_oak, "sessile oak\r", "a guess. It was English oak, but nothing that you can see"),
    (beech, "bark\rash\r", "Not this time. It was Beech, not Ash."),
    (beech, "buds\rash\r", "You had already ruled out Ash (black) when you saw buds: pointed."),
    (
      english_oak,
      "buds\rsessile oak\r",
      "Identified! It was English oak, but nothing that you can "
        + "see in winter tells this tree from Sessile oak, so either name is accepted.",
    ),
  )
  expect words_after(app_with(hidden, :winter), keys).contains(expected)
}

test "lookalikes are listed under the observation that would separate them" {
  expect words_after(app_with(english_oak, :winter), "bark\renglish oak\r").contains(
    "Accepted, but it was a guess. It was English oak. You took 1 look. Par was 1. "
      + "3 lookalikes weren't ruled out. "
      + "Look at the buds. On this tree: clustered Ash black Elm round "
      + "No look in winter would help. Come back in summer for the leaf edge. On this tree: lobed "
      + "Sessile oak wavy"
  )
}

test "species that the guide can never separate are said to be so" {
  twins = Frozen.of(guide_csv.read("tree,bark\nAsh,smooth\nElm,?"))
  expect words_after(App.new(twins, none, each(0..4)), "ash\r")
    .contains("Nothing in the guide would rule out, in any season:")
}

test "what she could have seen is listed first, and what nothing would separate last" {
  trees = "tree,bark,fruit\n(seasons),all,summer\nTwin,a,a\nLater,a,b\nNow,b,a\nAsh,a,a"
  app = dealing(Frozen.of(guide_csv.read(trees)), 3, :winter)
  expect words_after(app, "ash\r").contains(
    "Look at the bark. On this tree: a Now b "
      + "No look in winter would help. Come back in summer for the fruit. On this tree: a Later b "
      + "Nothing in the guide would rule out, in any season: Twin"
  )
}

test "a verdict that's too long for the screen scrolls" {
  app = app_with(beech, :winter)
  expect not screen_after(app, "beech\r", (80, 10)).contains("Elm")
  expect screen_after(app, "beech\r{end}", (80, 10)).contains("Elm")
}

test "the guide opens at the last feature inspected, and marks what was seen" {
  expect words_after(app_with(beech, :winter), "buds\r\t").contains("pointed (your tree): Beech")

  page = screen_after(app_with(beech, :winter), "\t")
  expect page.contains("smooth: Ash, Beech") and page.contains("no data, so could be any: Elm")
}

test "the form that was seen is in view on a long page" {
  expect screen_after(app_with(elm, :winter), "buds\r\t", (80, 7)).contains("round (your tree)")
}

test "the guide has a page for each species" {
  expect screen_after(app_with(beech, :winter), "\t{down.repeat(3)}")
    .contains("bark       smooth or ridged")
}

test "a long page of the guide scrolls" {
  app = app_with(beech, :winter)
  expect not screen_after(app, "\t", (80, 7)).contains("no data")
  expect screen_after(app, "\t{right}", (80, 7)).contains("no data")
}

test "a half-typed line is still there after the guide" {
  back = each("\t", escape)
  expect screen_after(app_with(beech, :winter), "ba\t{back}rk\r").contains("bark: smooth")
}

test "no run of keys breaks the screen, at any size" (choices: List<u8>, columns: u8, rows: u8) {
  keys = [
    "\t",
    "\r",
    escape,
    "n",
    "b",
    "bark\r",
    "buds\r",
    "oak\r",
    "?\r",
    "ash\r",
    "é木",
    down,
    right,
    end,
  ]
  var app = app_with(beech, :winter), session = ui.Session.new((columns % 100, rows % 30))
  for choice in choices.first_items(40) {
    session.send_keys(keys[choice % keys.size], uses_alt: false)
    _ = render(edit session, edit app)
  }
}

test "the verdict reviews her looks, and says which is best to start with" {
  expect words_after(app_with(beech, :winter), "bark\rbuds\rbeech\r").contains(
    "Your looks, starting from 5 species: 3 left bark: smooth better: buds 1 left buds: pointed best "
      + "The coach's route: 1 left buds: pointed "
      + "Best first look in winter: buds, which leaves 1.4 species on average."
  )
}

test "the tree is drawn in leaf or bare, if there's room" {
  expect screen_after(app_with(beech, :summer), "").contains("&&")
  bare = screen_after(app_with(beech, :winter), "")
  expect bare.contains("|||") and not bare.contains("&")
  expect not screen_after(app_with(beech, :summer), "", (60, 24)).contains("|||")
}

test "notes that don't fit scroll" {
  app = app_with(beech, :winter)
  expect not screen_after(app, "", (60, 12)).contains("buds")
  expect screen_after(app, page_down, (60, 12)).contains("buds")
}

test "the typed line is in view from seven rows up" {
  expect screen_after(app_with(beech, :winter), "roots", (80, each(7..=24))).contains("roots")
}

// Returns the verdict's paragraphs, each as its words.
fn paragraphs(screen: Str) -> List<Text> {
  screen.lines()
    .map(line => words_of(line))
    .split_where(line => line.is_empty())
    .map(lines => lines.join(" "))
}

test "every lookalike is on the screen, under its own separator" (
  seed: u16,
  looks: [u8; 2],
  choice: u8,
) {
  trees = Frozen.of(guide_csv.read(guide_csv.built_in))
  var app = App.new(trees, none, seed), session = ui.Session.new((80, 70))
  for look in looks {
    session.send_keys("{trees.features[look % trees.features.size].name()}\r")
  }

  session.send_keys("{trees.species[choice % trees.species.size].name()}\r")
  shown = paragraphs(render(edit session, edit app).text())
  verdict = app.feedback?.verdict else panic("the tree wasn't named")

  expect shown.count(
    paragraph => paragraph.contains("On this tree:") or paragraph.contains("Nothing in")
  ) == Set.of(verdict.lookalikes.map(each => each.separator)).size
  for lookalike in verdict.lookalikes {
    group = verdict.lookalikes
      .filter(each => each.separator == lookalike.separator)
      .map(each => trees.species[each.species])
    (advice, ending) = match lookalike.separator {
      :this_season(seen) => ("Look at the", listing(trees, seen, group))
      :other_season(seen) =>
        ("No look in {app.round.season.name} would help.", listing(trees, seen, group))
      :nothing => ("Nothing in the guide", "season: {group.map(each => each.name()).join(" ")}")
    }

    expect shown.any(paragraph => paragraph.starts_with(advice) and paragraph.ends_with(ending))
  }
}

// As in "buds. On this tree: clustered Ash black Elm round".
fn listing(trees: Guide, seen: Observation, group: [Species]) -> Text {
  var text = "{trees.features[seen.feature].name()}. On this tree: {seen.form else "nothing"}"
  for species in group {
    :one_of(forms) = species.cells[seen.feature] else panic("missing data ruled it out")
    text.add(" {species.name()} {forms.join(" or ")}")
  }

  text
}

test "a long heading doesn't push an observation out of the notes" {
  trees = guide_csv.read(
    "tree,bark,arrangement of the buds and side shoots along this year's twig\nAsh,ridged,paired"
  )
  expect screen_after(App.new(Frozen.of(trees), :winter, 0), "bark\rroots\r").contains("ridged")
}

type NameLength = Int where 0 <= it <= 20
type Columns = Int where 40 <= it <= 120

test "each screen shows its forms, however long the names are" (
  feature_length: NameLength,
  species_length: NameLength,
  columns: Columns,
) {
  table_text = """
    tree,bark,buds{" long".repeat(feature_length)}
    Ash,zig,same
    Elm{" long".repeat(species_length)},zag,same
    """
  app = dealing(Frozen.of(guide_csv.read(table_text)), 0, :winter)
  (keys, form) = each(
    ("bark\rroots\r", "zig"),  // the notes, once the reply has gone
    ("\t{end}", "zag"),        // the elm's page
    ("ash\r", "zag"),          // the elm as a lookalike
  )
  expect screen_after(app, keys, (columns, 24)).contains(form)
}

test "the offer to name a species goes when the line is changed" {
  change = each(escape, "{escape}ash", backspace)
  expect not screen_after(app_with(beech, :winter), "bee\r{change}").contains("Press Enter again")
}

type Presses = List<u8> where it.size <= 8

test "Enter names whichever species the screen offers" (presses: Presses) {
  keys = ["bee\r", "sess\r", escape, backspace, ctrl_u, "h", "elm", "\t\t", left]
  typed = "bee\r" + presses.map(press => keys[press % keys.size]).join("")
  app = app_with(beech, :winter)
  offer = words_after(app, typed).cut_text("Press Enter again to name it ").1 else return

  var answered = copy app, session = ui.Session.new((80, 24))
  session.send_keys("{typed}\r", uses_alt: false)
  _ = render(edit session, edit answered)
  verdict = answered.feedback?.verdict else panic("Enter named nothing")
  expect offer.starts_with("{app.round.guide.species[verdict.named].name()}.")
}

// Returns a quiz on the built-in table, after a look at each of these features.
fn after_looks(seed: u16, looks: [u8]) -> App {
  var app = App.new(Frozen.of(guide_csv.read(guide_csv.built_in)), none, seed)
  for look in looks {
    enter(edit app, app.round.guide.features[look % app.round.guide.features.size].name())
  }

  app
}

// Returns what each row has inside the panel at this position from the left, without empty rows.
fn panel_rows(screen: Str, panel: Size) -> List<Text> {
  screen.lines()
    .filter_map(line => line.split_text("│").get(2 * panel + 1).map(inside => wording.tidy(inside)))
    .filter(row => not row.is_empty())
}

test "the notes have each look beside its own feature, and say what's in season" (
  seed: u16,
  looks: [u8; 3],
) {
  app = after_looks(seed, looks)
  season = app.round.season
  rows = panel_rows(screen_after(app, ""), 0)
  alike = app.round.guide.species.filter(species => app.round.observations.all(seen => {
    :one_of(forms) = species.cells[seen.feature] else return seen.form is none
    forms.any(form => seen.form == form)
  }))

  for at, feature in app.round.guide.features {
    note = match app.round.observations.filter(seen => seen.feature == at) {
      [seen] => seen.form else "no data for this tree"
      _ if not feature.seasons.has(season) => "not in {season.name}"
      else => if alike.all(species => species.cells[at] is :missing) { "no data" } else { "?" }
    }

    expect rows[at] == "{feature.name()} {note}"
  }
}

test "a feature's page lists just the species that can have each form" (
  seed: u16,
  looks: [u8; 3],
  choice: u8,
) {
  var app = after_looks(seed, looks)
  trees = app.round.guide
  at = choice % trees.features.size
  app.guide_page = at

  var listed = Map<Text, List<Text>>()
  for species in trees.species {
    forms: List<Text> = match species.cells[at] {
      :missing => ["no data, so could be any"]
      :one_of(forms) => forms.map(form => {
        is_seen = app.round.observations.has(Observation { feature: at, form })
        if is_seen { "{form} (your tree)" } else { form }
      })
    }

    for form in forms { listed.get_or_insert(form, []).push(species.name()) }
  }

  rows = panel_rows(screen_after(app, "\t", (240, 32)), 1)
  expect rows[1..].sorted() == listed.map((form, names) => "{form}: {names.join(", ")}").sorted()
  when = rows[0].cut('.').0
  seasons = Season.all.filter(season => when == "Seen all year" or when.contains(season.name))
  expect seasons == trees.features[at].seasons
}

test "each species' page has its own row of the table" {
  var app = after_looks(0, [])
  trees = app.round.guide
  at = each(0..trees.species.size)
  app.guide_page = trees.features.size + at
  rows = panel_rows(screen_after(app, "\t", (120, 32)), 1)
  for feature, cell in trees.species[at].cells {
    forms = if cell is :one_of(known) { known.join(" or ") } else { "no data" }
    expect rows[feature] == "{trees.features[feature].name()} {forms}"
  }
}

test "a row says no data once her notes settle it, and a hint then passes over it" {
  trees = guide_csv.read("tree,bark,scent\nAsh,smooth,?\nElm,?,sweet\nLime,?,sour")
  app = dealing(Frozen.of(trees), 0, :winter)
  (keys, expected) = each(
    ("", "scent ?"),
    ("bark\r", "scent no data"),
    ("bark\r?\r", "3 species fit your notes. No look in winter can rule out more"),
    ("bark\rash\r{next_tree}", "scent ?"),
  )
  expect words_after(app, keys).contains(expected)
}
