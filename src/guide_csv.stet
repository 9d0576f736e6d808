// Reads a guide from a table in CSV, with a column for each feature and a row for each species.
import csv
import unicode
import ./guide { Cell, Feature, Forms, Guide, Names, Season, Species }
import ./guide_csv/mistakes { BadTable, Mistake }
import ./guide_csv/names { split_names, trimmed_lines }
import ./guide_csv/seasons { read_seasons }
import ./wording { folded }

pub const built_in: Str = embed "trees.csv"

// Taken as a form, any of these would let missing data rule a species out. They're written as
// `bare` leaves them, so the first is also "?" or a dash, and the second is "n/a".
const words_for_missing = ["", "na", "nodata", "notknown", "notrecorded", "unknown"]

// What has been read so far. `taken` has the key words of every name of a feature or a species.
// `feature_keys` has just the features', and `corner_keys` those that head the column of species.
type Draft {
  features: List<Feature> = [],
  species: List<Species> = [],
  lines: List<Size> = [],         // where each species' row starts
  allowed: List<Set<Text>> = [],  // the (forms) row, in which an empty set allows any form
  taken: Set<List<Text>> = Set(),
  feature_keys: Set<List<Text>> = Set(),
  corner_keys: Set<List<Text>> = Set(),
  labels: Set<Text> = Set(),
}
  claim every each in @species { each.cells.size == @features.size }
  claim @species.is_empty() or not @features.is_empty()
  claim is_sound(@features, @species)
  claim @lines.size == @species.size

  // The harm: a form that the table doesn't list reaches the quiz, whichever row came first.
  claim every each in @species { is_listed(each, @allowed) }

// Whether each of the species' forms is allowed. Missing data has none, so it always is.
spec fn is_listed(species: Species, allowed: [Set<Text>]) -> Bool {
  every at, listed in allowed {
    if not listed.is_empty() and species.cells.get(at) is some(:one_of(forms)) {
      every form in forms { listed.has(form) }
    }
  }
}

// Every feature can be seen at some time, and no missing data has been taken as a form.
spec fn is_sound(features: [Feature], species: [Species]) -> Bool {
  (every feature in features { not feature.seasons.is_empty() }) and every each in species {
    every cell in each.cells { is_data(cell) }
  }
}

// Reads a table from the bytes of a file.
pub fn decode(contents: [u8]) -> Guide {
  claim if succeeds { contents.utf8() is some(text) and result == read(text) }

  text = contents.utf8() else {
    sound_lines = contents.split('\n').list().find_where(line => line.utf8() is none)
      else panic("no character has a line break inside it")
    fail BadTable { line: sound_lines + 1, mistake: :not_utf8 }
  }

  read(text)
}

pub fn read(text: Str) -> Guide {
  claim if succeeds { is_sound(result.features, result.species) }

  // A table is accepted only if it was read to its end, and each row was added without a mistake.
  claim if succeeds {
    next_row never failed
      and last next_row returned false
      and Draft.add_row never failed
      and Draft.add_row.calls.size == next_row.calls.size - 1
  }

  var reader = csv.reader(text, csv.guess_separator(text)), draft = Draft {}
  while next_row(edit reader) {
    draft.add_row(reader.row, reader.line) catch Mistake(mistake) {
      fail BadTable { line: reader.line, mistake }
    }
  }

  if draft.species.is_empty() { fail BadTable { line: reader.line, mistake: :no_species } }
  Guide { features: draft.features, species: draft.species }
}

fn next_row(edit reader: csv.Reader) -> Bool {
  claim if succeeds {
    csv.Reader.next.calls.size == 1 and last csv.Reader.next returned has_row and result == has_row
  }

  reader.next() catch e {
    fail BadTable { line: e.line, mistake: :not_csv("{e.kind.message()}") }
  }
}

// The cells are as they were written, since tidying would hide a line break inside a form.
fn Draft.add_row(edit self, row: [Text], line: Size) {
  spec is_in_body = not (old @features).is_empty() and not is_blank(row)
  claim if is_in_body and row.size != (old @features).size + 1 { fails :wrong_width(_, _) }

  // A species' row adds that species, with each cell under its own feature. No other row adds one.
  claim if succeeds and is_in_body and not wording.tidy(row[0]).starts_with("(") {
    @features == old @features
      and @species.last() is some(added)
      and @species == old @species + [added]
      and added.names == split_names(wording.tidy(row[0]))
      and every at, cell in added.cells { cell == read_cell(row[at + 1]) }
  } else {
    @species == old @species
  }

  // The (forms) row lists the forms in its cells, and changes no feature. No other row lists any.
  claim if succeeds and is_in_body and is_forms_label(wording.tidy(row[0])) {
    @features == old @features
      and @allowed.size == @features.size
      and every at, listed in @allowed { lists_just(listed, read_cell(row[at + 1])) }
  } else {
    identical(@allowed, old @allowed)
  }

  // A spreadsheet saves an empty row as a line of commas.
  if is_blank(row) { return }
  if @features.is_empty() { return @add_features(row.map(cell => wording.tidy(cell))) }

  width = @features.size + 1
  if row.size != width { fail Mistake.wrong_width(row.size, width) }

  first = wording.tidy(row[0])
  if first.starts_with("(") { return @describe_features(unicode.lower(first), row[1..]) }
  if is_label(first) { fail Mistake.no_brackets(first) }
  if @is_headings(row) { fail Mistake.second_headings }
  if is_blank(row[1..]) { fail Mistake.only_a_name(first) }

  names = @take_names(first, column: 1)
  species = Species { names, cells: row[1..].map(cell => read_cell(cell)) }
  check_forms(species, line, @features, @allowed)
  @species.push(species)
  @lines.push(line)
}

fn is_blank(row: [Text]) -> Bool { row.all(cell => wording.tidy(cell).is_empty()) }

// Whether the cell was meant to begin a (seasons), (tip) or (forms) row.
fn is_label(cell: Str) -> Bool {
  wording.key_words(cell) is [word]
    and word is "season" | "seasons" | "tip" | "tips" | "form" | "forms"
}

spec fn is_forms_label(cell: Str) -> Bool {
  cell.starts_with("(") and unicode.lower(cell) == "(forms)"
}

fn Draft.is_headings(self, row: [Text]) -> Bool {
  has_name(row[0], @corner_keys) or row[1..].all(cell => has_name(cell, @feature_keys))
}

fn has_name(cell: Str, keys: Set<List<Text>>) -> Bool { name_keys(cell).any(key => keys.has(key)) }

// Returns the key words of each name in the cell.
fn name_keys(cell: Str) -> List<List<Text>> {
  split_names(wording.tidy(cell))
    .map(name => wording.key_words(name))
    .filter(key => not key.is_empty())
}

fn Draft.add_features(edit self, headings: [Text]) {
  proved require @species.is_empty()

  if headings.size < 2 or is_label(headings[0]) { fail Mistake.no_features }
  for at, heading in headings[1..] {
    names = @take_names(heading, column: at + 2)
    @features.push(Feature { names, seasons: copy Season.all })
  }

  @feature_keys = @taken
  @corner_keys = Set.of(name_keys("species") + name_keys(headings[0]))
}

fn Draft.describe_features(edit self, label: Str, cells: [Text]) {
  if not @labels.add(label) { fail Mistake.repeated_row(label) }
  match label {
    "(seasons)" => for at, cell in cells {
      @features[at].seasons = read_seasons(wording.tidy(cell))
    }
    "(tip)" => for at, cell in cells { @features[at].tip = wording.tidy(cell) }
    "(forms)" => @list_forms(cells)
    else => fail Mistake.unknown_row(label)
  }
}

// The row may come after some of the species, which are checked now.
fn Draft.list_forms(edit self, cells: [Text]) {
  allowed = cells.map(cell => read_cell(cell)).map(cell => form_set(cell))
  for at, species in @species { check_forms(species, @lines[at], @features, allowed) }
  @allowed = allowed
}

fn form_set(cell: Cell) -> Set<Text> {
  claim lists_just(result, cell)

  if cell is :one_of(forms) { Set.of(forms) } else { Set() }
}

spec fn lists_just(listed: Set<Text>, cell: Cell) -> Bool {
  match cell {
    :missing => listed.is_empty()
    :one_of(forms) => (every form in forms { listed.has(form) })
      and every form in listed { forms.has(form) }
  }
}

fn check_forms(species: Species, line: Size, features: [Feature], allowed: [Set<Text>]) {
  claim succeeds == is_listed(species, allowed)

  for at, listed in allowed {
    if listed.is_empty() { continue }
    :one_of(forms) = species.cells[at] else continue
    form = forms.first_where(each => not listed.has(each)) else continue
    fail BadTable { line, mistake: :unlisted_form(form, features[at].name(), listed.keys()) }
  }
}

// The learner types features and species on the same line, so no two of them may share a name.
fn Draft.take_names(edit self, cell: Str, column: Size) -> Names {
  names = Names.of(split_names(cell)) else fail Mistake.no_name(column)
  for name in names {
    key = wording.key_words(name)
    if key.is_empty() { fail Mistake.no_name(column) }
    if not @taken.add(key) { fail Mistake.name_taken(name) }
  }

  names
}

// Splits a tidied cell, such as "smooth / scaly" or "smooth or scaly", into its parts.
fn alternatives(cell: Str) -> List<Text> {
  trimmed_lines(cell.replace(" and/or ", "\n").replace(" or ", "\n").replace("/", "\n"))
}

fn read_cell(cell: Str) -> Cell {
  spec written = alternatives(folded(cell))
  claim if words_for_missing.has(bare(folded(cell))) { succeeds and result is :missing }
  claim if succeeds { is_data(result) }

  // No form is lost, which would rule out a species that can have it, and none is made up.
  claim if succeeds and result is :one_of(forms) {
    written.all(form => forms.has(form)) and forms.all(form => written.has(form))
  }

  text = folded(cell)
  if means_missing(text) { return :missing }
  parts = alternatives(text)

  // A species that's "smooth?" or "smooth / unknown" may have any form, or just that one.
  if parts.any(part => part.contains("?") or part.contains("？") or means_missing(part))
      or has_missing_word(parts) {
    fail Mistake.doubtful_form(wording.tidy(cell))
  }

  // "long, pointed" may be one form, and "smooth, scaly" is two.
  if parts.any(part => part.chars.any(char => is_list_mark(char))) or breaks_a_form(cell, parts) {
    fail Mistake.joined_forms(wording.tidy(cell))
  }

  if not is_clear_list(parts) { fail Mistake.unclear_list(wording.tidy(cell)) }

  // Most cells have one form, but a cell of the (forms) row may have thousands.
  forms = if parts.size > 1 { Set.of(parts).into_list() } else { parts }
  if Forms.of(forms) is some(known) { :one_of(known) } else { :missing }
}

// Commas and semicolons, including those of East Asian and Arabic keyboards.
fn is_list_mark(char: Char) -> Bool { char is ',' | ';' | '，' | '、' | '；' | '،' | '؛' }

// Whether a line break is inside one of the cell's parts, so that a / there would give other parts.
fn breaks_a_form(cell: Str, parts: [Text]) -> Bool {
  lines =
    unicode.split_where(cell, char => char is '\n'..='\r' | '\u{85}' | '\u{2028}' | '\u{2029}')
  lines.size > 1 and alternatives(folded(lines.join(" / "))) != parts
}

const around_words = ascii_set(" ()[]")

fn has_or(text: Str) -> Bool { text.split_in(around_words).any(word => word == "or") }

// Whether each part is a whole form, with none of the list's own wording left in it.
fn is_clear_list(parts: [Text]) -> Bool {
  if parts.any(part => has_or(part)) { return false }

  parts.size <= 1 or parts.all(part => {
    not part.starts_with("either ")
      and not part.ends_with(" and")
      and part.count("(") == part.count(")")
      and part.count("[") == part.count("]")
  })
}

// The harm: missing data, a doubt or a list that's taken as a form, and so rules species out.
spec fn is_data(cell: Cell) -> Bool {
  match cell {
    :missing => true
    :one_of(forms) => every form in forms {
      not form.is_empty()
        and not form.contains("?")
        and not form.contains("？")
        and not words_for_missing.has(bare(form))
        and not form.chars.any(char => char is ',' | ';')
    }
  }
}

fn means_missing(text: Str) -> Bool {
  letters = bare(text)
  words_for_missing.any(each => each == letters)
}

// Drops spaces and punctuation. Symbols stay, since "+" can be a form, apart from the minus sign,
// which passes for a dash.
fn bare(text: Str) -> Text { unicode.split_where(text, char => is_mark(char)).join("") }

fn is_mark(char: Char) -> Bool {
  kind = unicode.category(char).label
  char.is_space() or char == '\u{2212}' or kind.starts_with("P") or kind == "Cc"
}

// Whether a word for missing data is inside a part, as in "smooth (unknown)" or "not known yet", or
// was cut in two, as "n/a" is.
fn has_missing_word(parts: [Text]) -> Bool {
  // Finding the words is slow, and few cells even have the letters.
  letters = parts.join("").bytes.filter(byte => byte.is_letter())
  if not words_for_missing.any(each => not each.is_empty() and letters.contains(each)) {
    return false
  }

  // "na" is an ordinary word in some languages, so it counts only as a whole remark.
  text = parts.join(", ").replace(" - ", ", ")
  words = wording.key_words(text).map(word => bare(word)).filter(word => word != "na")
  remarks = unicode.split_where(text, char => is_around_remark(char)).map(remark => bare(remark))
  spells_missing(words) or spells_missing(remarks)
}

fn is_around_remark(char: Char) -> Bool {
  char is ',' | ';' | ':' | '(' | ')' | '[' | ']' | '–' | '—'
}

// Whether one of the bare pieces is a word for missing data, or two in a row make one.
fn spells_missing(take pieces: List<Text>) -> Bool {
  pieces.retain(piece => not piece.is_empty())
  for at, piece in pieces {
    if words_for_missing.has(piece) { return true }
    if at > 0 and words_for_missing.has(pieces[at - 1] + piece) { return true }
  }

  false
}
