// Writes generated tables as people might, and checks the rules from that text onward. What's
// expected comes from the plan that a table was written from, and not from the guide that was read.
import csv
import random { Rng }
import unicode
import extra/term_ui as ui
import ./app { App }
import ./coach
import ./guide { Season }
import ./guide_csv
import ./guide_csv/mistakes { BadTable, Mistake }
import ./helpers/quiz { enter, peek_at_species, render }
import ./helpers/writing { one_of, refusal, ways_to_say_missing }
import ./request
import ./round { Outcome }
import ./wording

const feature_names: [Str] = ["bark", "leaf edge", "buds"]
const species_names: [Str] = ["Ash", "Beech", "Elm", "Père David's maple", "Yew"]
const form_names: [Str] = ["pale grey", "café", "none"]

// Each bit is a form or a season. With none set, the data is missing, or it's seen all year.
type FormBits = Int where 0 <= it < 8
type SeasonBits = Int where 0 <= it < 16
type Rows = List<[FormBits; 3]> where 1 <= it.size <= 5

// `spelling` is the seed for how the table is written.
data Plan { seasons: [SeasonBits; 3], rows: Rows, spelling: u16 }

fn has_bit(bits: Int, at: Int) -> Bool { ((bits >> at) & 1) == 1 }

fn forms_in(bits: FormBits) -> List<Text> {
  [0, 1, 2].filter(at => has_bit(bits, at)).map(at => "{form_names[at]}")
}

fn Plan.forms(self, species: Int, feature: Int) -> List<Text> { forms_in(@rows[species][feature]) }

fn Plan.is_in_season(self, feature: Int, season: Season) -> Bool {
  @seasons[feature] == 0 or has_bit(@seasons[feature], Int(season))
}

fn Plan.cannot_have(self, species: Int, feature: Int, form: Text?) -> Bool {
  forms = @forms(species, feature)
  form is some(shown) and not forms.is_empty() and not forms.has(shown)
}

fn write_cell(take forms: List<Text>, edit rng: Rng) -> Text {
  if forms.is_empty() {
    is_blank = rng.below(4) == 0
    return if is_blank {
      one_of(["", " "], edit rng)
    } else {
      one_of(ways_to_say_missing, edit rng)
    }
  }

  rng.shuffle(edit forms)
  text = forms.join(one_of(["/", " / ", " or ", " OR ", " /\n", "\nor\n"], edit rng))
  respaced = text.replace(" ", one_of(["  ", "\u{a0}"], edit rng))
  one_of([text, text.upper_ascii(), text.replace("é", "e\u{301}"), " {respaced}\n"], edit rng)
}

fn write_seasons(bits: SeasonBits, edit rng: Rng) -> Text {
  if bits == 0 { return one_of(["", "all", "ALL"], edit rng) }

  var names = Season.all.filter(season => has_bit(bits, Int(season))).map(each => "{each.name}")
  rng.shuffle(edit names)
  names.join(one_of([" ", ", ", "/"], edit rng))
}

// Returns the headings, and then the species with the seasons somewhere among them.
fn Plan.cells(self) -> List<List<Text>> {
  var rng = random.new(@spelling), rows = List<List<Text>>()
  rows.push(["species", "bark / trunk", "leaf edge", "buds"])
  for species in 0..@rows.size {
    var row: List<Text> = [species_names[species]]
    for feature in 0..3 { row.push(write_cell(@forms(species, feature), edit rng)) }
    if row[1..].all(cell => cell.is_blank()) { row[1 + rng.below(3)] = "?" }
    rows.push(row)
  }

  var seasons: List<Text> = ["(Seasons)"]
  for bits in @seasons { seasons.push(write_seasons(bits, edit rng)) }
  rows.insert(1 + rng.below(rows.size), seasons)
  rows
}

// Returns the rows as CSV, with some empty ones between them, and the line on which each starts.
fn write_csv(rows: [List<Text>], spelling: u16) -> (Text, List<Int>) {
  var rng = random.new(spelling), lines = List<Int>()
  separator = one_of([",", ";", "\t"], edit rng)
  ending = one_of(["\n", "\r\n"], edit rng)
  var text = one_of(["", "\u{feff}"], edit rng)
  for row in rows {
    text.add(one_of(["", "", ending, separator.repeat(3) + ending], edit rng))
    lines.push(text.count("\n") + 1)
    quoted =
      row.map(cell => if cell.contains(",") or cell.contains("\n") { "\"{cell}\"" } else { cell })
    text.add(quoted.join(separator) + ending)
  }

  (text, lines)
}

fn Plan.quiz(self, season: Season, seed: u8) -> App {
  (text, _) = write_csv(@cells(), @spelling)
  App.new(Frozen.of(guide_csv.read(text)), season, seed)
}

// Returns what the tree shows, or none if the feature is out of season or has no data.
fn peek_at_form(take app: App, feature: Int) -> Text? {
  enter(edit app, feature_names[feature])
  if app.reply is :looked(_, :seen(seen)) { seen.form } else { none }
}

type Column = Int where 0 <= it < 3
type Looks = List<Column> where it.size <= 4

test "a round follows the table as it was written" (
  plan: Plan,
  season: Season,
  seed: u8,
  looks: Looks,
) {
  var app = plan.quiz(season, seed)
  hidden = peek_at_species(app.round)
  shown = List.filled_by(3, feature => peek_at_form(app, feature))
  for feature, form in shown {
    forms = plan.forms(hidden, feature)
    expect (form is not none) == (plan.is_in_season(feature, season) and not forms.is_empty())
    expect not plan.cannot_have(hidden, feature, form)
  }

  for feature in looks {
    enter(edit app, feature_names[feature])
    expect (app.reply is :looked(_, :seen(_))) == plan.is_in_season(feature, season)
  }

  everyone = List.filled_by(plan.rows.size, species => species)
  possible = everyone.filter(each => not looks.any(at => plan.cannot_have(each, at, shown[at])))
  left = coach.review(app.round).looks.map(((step, _)) => step.left)
  expect (left.last() else everyone.size) == possible.size
  accepted = everyone.filter(each => not [0, 1, 2].any(at => plan.cannot_have(each, at, shown[at])))
  for named in everyone {
    var answered = copy app
    enter(edit answered, species_names[named])
    verdict = answered.feedback?.verdict else panic("the name wasn't understood")
    expect verdict.lookalikes.map(each => Int(each.species))
      == possible.filter(each => each != hidden)
    expect (verdict.overlooked is none) == possible.has(named)
    expect verdict.outcome
      == if not accepted.has(named) {
        Outcome.mistaken
      } else if possible == accepted {
        :identified
      } else {
        :guessed
      }
  }
}

// Returns what each tree that can be dealt would show, feature by feature.
fn Plan.every_tree(self) -> List<List<Text?>> {
  var trees = List<List<Text?>>()
  for species in 0..@rows.size {
    for bark in @showings(species, 0) {
      for edge in @showings(species, 1) {
        for buds in @showings(species, 2) { trees.push([bark, edge, buds]) }
      }
    }
  }

  trees
}

fn Plan.showings(self, species: Int, feature: Int) -> List<Text?> {
  forms = @forms(species, feature)
  if forms.is_empty() { [none] } else { forms.map(form => some(form)) }
}

fn words_on_screen(take app: App) -> Text {
  var session = ui.Session.new((60, 16))
  wording.tidy(render(edit session, edit app).text())
}

test "a row says no data just when no tree that has looked like this one would show a form" (
  plan: Plan,
  season: Season,
  seed: u8,
  turns: [Looks; 2],
) {
  var app = plan.quiz(season, seed)
  for looks in turns {
    var alike = plan.every_tree()
    for feature in looks {
      enter(edit app, feature_names[feature])
      if app.reply is :looked(_, :seen(seen)) { alike.retain(tree => tree[feature] == seen.form) }
    }

    screen = words_on_screen(app)
    for feature, name in feature_names {
      note: Text = if not plan.is_in_season(feature, season) {
        "not in {season.name}"
      } else if looks.any(look => look == feature) {
        peek_at_form(app, feature) else "no data for this tree"
      } else if alike.all(tree => tree[feature] is none) {
        "no data"
      } else {
        "?"
      }

      expect screen.contains("│ {name} {note} │")
    }

    app.next_tree()
  }
}

// Puts a character from one of Unicode's ranges of invisible ones anywhere in the text.
fn with_invisible(text: Str, edit rng: Rng) -> Text {
  ranges = unicode.property_ranges("Default_Ignorable_Code_Point") else panic("it's a property")
  first = ranges[2 * rng.below(ranges.size / 2)]
  var chars = text.char_list()
  chars.insert(rng.below(chars.size + 1), Char(u32(first)))
  chars.map(char => "{char}").join("")
}

test "tables and lines that look the same mean the same" (plan: Plan, seed: u16) {
  var rng = random.new(seed), rows = plan.cells()
  trees = guide_csv.read(write_csv(rows, plan.spelling).0)
  for edit row in rows {
    for edit cell in row { cell = with_invisible(cell, edit rng) }
  }

  expect guide_csv.read(write_csv(rows, plan.spelling).0) == trees
  for topic in request.topics(trees) {
    expect request.understand(trees, with_invisible(topic.title(trees), edit rng)) == :exact(topic)
  }
}

type Slip =
  | short_row
  | long_row
  | no_name
  | name_taken
  | unknown_row
  | doubt
  | mixed_cell
  | joined_forms
  | stray_quote

// Makes the slip in a species' row, and returns what it should be called.
fn make_slip(edit row: List<Text>, slip: Slip, feature: Column) -> Mistake {
  match slip {
    :short_row => {
      row.truncate(feature + 1)
      :wrong_width(feature + 1, 4)
    }
    :long_row => {
      row.push("more")
      :wrong_width(5, 4)
    }
    :no_name => {
      row = ["", "a", "b", "c"]
      :no_name(1)
    }
    :name_taken => {
      row[0] = "Fir / TRUNK!"
      :name_taken("TRUNK!")
    }
    :unknown_row => {
      row[0] = "(notes)"
      :unknown_row("(notes)")
    }
    :doubt => {
      row[feature + 1] = "grey?"
      :doubtful_form("grey?")
    }
    :mixed_cell => {
      row[feature + 1] = "grey or NA"
      :doubtful_form("grey or NA")
    }
    :joined_forms => {
      (written, shown) = [("a, b", "a, b"), ("a;\nb", "a; b"), ("a\nb", "a b")][feature]
      row[feature + 1] = written
      :joined_forms(shown)
    }
    :stray_quote => {
      row = ["Fir", "6\" long", "b", "c"]
      :not_csv("{csv.ErrorKind.bare_quote.message()}")
    }
  }
}

test "a slip in any row is refused, with its line" (
  plan: Plan,
  slip: Slip,
  choice: u8,
  feature: Column,
) {
  var rows = plan.cells()
  at = rows.find_where(row => row[0] == species_names[choice % plan.rows.size])
    else panic("every species has a row")
  mistake = make_slip(edit rows[at], slip, feature)
  (text, lines) = write_csv(rows, plan.spelling)
  _ = guide_csv.read(text) catch e {
    expect e == BadTable { line: lines[at], mistake }
    return
  }

  panic("it was accepted")
}

test "a row about the features is never read as a species, or as the headings" (
  plan: Plan,
  seed: u16,
) {
  var rng = random.new(seed), rows = plan.cells()
  label = one_of(["", "[", "*", "#", "("], edit rng)
    + one_of(["seasons", "Season", "TIP", "tips", "forms", "Forms", "form"], edit rng)
    + one_of(["", "]", ":", "*"], edit rng)
  (row, at): (List<Text>, Int) = match rng.below(3) {
    0 => ([label, "winter", "all", "spring"], 1 + rng.below(rows.size))
    1 => (
      [one_of([label, "(seasons)", "(tip)", "(forms)"], edit rng), "winter", "all", "spring"],
      0,
    )
    else =>
      (rows[0].map(cell => one_of([cell, cell.upper_ascii()], edit rng)), 1 + rng.below(rows.size))
  }

  rows.insert(at, row)
  (text, lines) = write_csv(rows, plan.spelling)
  _ = guide_csv.read(text) catch e {
    expect e.line == lines[at]
    return
  }

  panic("it was accepted")
}

// Returns a cell that has this name, in any case and punctuation, and perhaps among other names.
fn write_name(name: Str, edit rng: Rng) -> Text {
  spelled = one_of([name, name.upper_ascii(), "{name}:", "*{name.replace(" ", "-")}"], edit rng)
  one_of([spelled, "{spelled} / other", "other/{spelled}"], edit rng)
}

test "a row is refused just when it reads as headings, in any order and spelling" (
  plan: Plan,
  seed: u16,
) {
  var rng = random.new(seed), rows = plan.cells()
  rows[0][0] = "kind / common name"
  starts_as_headings = each(false, true)
  first = if starts_as_headings {
    one_of(["species", "kind", "common name"], edit rng)
  } else {
    one_of(["Fir", "species 2", "kind or sort", "name"], edit rng)
  }

  // Part of a feature's name isn't one, and nor is the name of a species or of the first heading.
  named_features = each(0..=3)
  var cells = List.filled_by(3, at => if at < named_features {
    one_of(["bark", "trunk", "leaf edge", "buds"], edit rng)
  } else {
    one_of(["leaf", "bark or buds", "Ash", "kind"], edit rng)
  })

  rng.shuffle(edit cells)
  at = 1 + rng.below(rows.size)
  rows.insert(at, ([first] + cells).map(name => write_name(name, edit rng)))
  (text, lines) = write_csv(rows, plan.spelling)
  if starts_as_headings or named_features == 3 {
    expect refusal(text).starts_with("line {lines[at]}: there's already a heading row")
  } else {
    expect guide_csv.read(text).species.size == plan.rows.size + 1
  }
}

// Returns the plan's rows, with a (forms) row anywhere below the headings.
fn Plan.cells_with_forms(self, listed: [FormBits; 3], seed: u16) -> List<List<Text>> {
  var rng = random.new(seed), rows = @cells()
  var row: List<Text> = [one_of(["(forms)", " (Forms)"], edit rng)]
  for bits in listed { row.push(write_cell(forms_in(bits), edit rng)) }
  rows.insert(1 + rng.below(rows.size), row)
  rows
}

test "a table is refused just when a species has a form that isn't listed" (
  plan: Plan,
  listed: [FormBits; 3],
  seed: u16,
) {
  rows = plan.cells_with_forms(listed, seed)
  (text, lines) = write_csv(rows, plan.spelling)
  for species, cells in plan.rows {
    feature =
      [0, 1, 2].find_where(at => listed[at] != 0 and (cells[at] & ~listed[at]) != 0) else continue
    at = rows.find_where(row => row[0] == species_names[species]) else panic("it has a row")
    _ = guide_csv.read(text) catch e {
      expect e.line == lines[at]
      expect forms_in(cells[feature] & ~listed[feature]).any(form => {
        e.message().contains("\"{form}\" isn't one of the forms of {feature_names[feature]}: ")
      })

      expect forms_in(listed[feature]).all(form => e.message().count(form) == 1)
      return
    }

    panic("it was accepted")
  }

  expect guide_csv.read(text) succeeds
}

test "a table whose forms are all listed is the same guide as it is without the list" (
  plan: Plan,
  unused: [FormBits; 3],
  seed: u16,
) {
  var listed = unused
  for cells in plan.rows {
    for at, bits in cells { listed[at] |= bits }
  }

  expect guide_csv.read(write_csv(plan.cells_with_forms(listed, seed), plan.spelling).0)
    == guide_csv.read(write_csv(plan.cells(), plan.spelling).0)
}
