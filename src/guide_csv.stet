// Reads a guide from a table in CSV, with a column for each feature and a row for each species.
// This file assembles the rows, and the modules in guide_csv/ read what's in their cells.
import csv
import unicode
import ./guide { Feature, Guide, Names, Season, Species }
import ./guide_csv/cells { is_data, read_cell }
import ./guide_csv/listed_forms { check_forms, form_set, is_listed, lists_just }
import ./guide_csv/mistakes { BadTable, Mistake }
import ./guide_csv/names { split_names }
import ./guide_csv/seasons { read_seasons }
import ./wording

pub const built_in: Str = embed "trees.csv"

// Reads a table from the bytes of a file.
pub fn decode(contents: [u8]) -> Guide {
  claim if succeeds { contents.utf8() is some(text) and result == read(text) }

  text = contents.utf8() else {
    sound_lines = contents.split('\n').list().find_where(line => line.utf8() is none)
      else panic("no character has a line break inside it")
    fail BadTable { line: sound_lines + 1, mistake: :not_utf8 }
  }

  read(text)
}

pub fn read(text: Str) -> Guide {
  claim if succeeds { is_sound(result.features, result.species) }

  // A table is accepted only if it was read to its end, and each row was added without a mistake.
  claim if succeeds {
    next_row never failed
      and last next_row returned false
      and Draft.add_row never failed
      and Draft.add_row.calls.size == next_row.calls.size - 1
  }

  var reader = csv.reader(text, csv.guess_separator(text)), draft = Draft {}
  while next_row(edit reader) {
    draft.add_row(reader.row, reader.line) catch Mistake(mistake) {
      fail BadTable { line: reader.line, mistake }
    }
  }

  if draft.species.is_empty() { fail BadTable { line: reader.line, mistake: :no_species } }
  Guide { features: draft.features, species: draft.species }
}

fn next_row(edit reader: csv.Reader) -> Bool {
  claim if succeeds {
    csv.Reader.next.calls.size == 1 and last csv.Reader.next returned has_row and result == has_row
  }

  reader.next() catch e {
    fail BadTable { line: e.line, mistake: :not_csv("{e.kind.message()}") }
  }
}

// What has been read so far. `taken` has the key words of every name of a feature or a species.
// `feature_keys` has just the features', and `corner_keys` those that head the column of species.
type Draft {
  features: List<Feature> = [],
  species: List<Species> = [],
  lines: List<Size> = [],         // where each species' row starts
  allowed: List<Set<Text>> = [],  // the (forms) row, in which an empty set allows any form
  taken: Set<List<Text>> = Set(),
  feature_keys: Set<List<Text>> = Set(),
  corner_keys: Set<List<Text>> = Set(),
  labels: Set<Text> = Set(),
}
  claim every each in @species { each.cells.size == @features.size }
  claim @species.is_empty() or not @features.is_empty()
  claim is_sound(@features, @species)
  claim @lines.size == @species.size

  // The harm: a form that the table doesn't list reaches the quiz, whichever row came first.
  claim every each in @species { is_listed(each, @allowed) }

// Every feature can be seen at some time, and no missing data has been taken as a form.
spec fn is_sound(features: [Feature], species: [Species]) -> Bool {
  (every feature in features { not feature.seasons.is_empty() }) and every each in species {
    every cell in each.cells { is_data(cell) }
  }
}

// The cells are as they were written, since tidying would hide a line break inside a form.
fn Draft.add_row(edit self, row: [Text], line: Size) {
  spec is_in_body = not (old @features).is_empty() and not is_blank(row)
  claim if is_in_body and row.size != (old @features).size + 1 { fails :wrong_width(_, _) }

  // A species' row adds that species, with each cell under its own feature. No other row adds one.
  claim if succeeds and is_in_body and not wording.tidy(row[0]).starts_with("(") {
    @features == old @features
      and @species.last() is some(added)
      and @species == old @species + [added]
      and added.names == split_names(wording.tidy(row[0]))
      and every at, cell in added.cells { cell == read_cell(row[at + 1]) }
  } else {
    @species == old @species
  }

  // The (forms) row lists the forms in its cells, and changes no feature. No other row lists any.
  claim if succeeds and is_in_body and is_forms_label(wording.tidy(row[0])) {
    @features == old @features
      and @allowed.size == @features.size
      and every at, listed in @allowed { lists_just(listed, read_cell(row[at + 1])) }
  } else {
    identical(@allowed, old @allowed)
  }

  // A spreadsheet saves an empty row as a line of commas.
  if is_blank(row) { return }
  if @features.is_empty() { return @add_features(row.map(cell => wording.tidy(cell))) }

  width = @features.size + 1
  if row.size != width { fail Mistake.wrong_width(row.size, width) }

  first = wording.tidy(row[0])
  if first.starts_with("(") { return @describe_features(unicode.lower(first), row[1..]) }
  if is_label(first) { fail Mistake.no_brackets(first) }
  if @is_headings(row) { fail Mistake.second_headings }
  if is_blank(row[1..]) { fail Mistake.only_a_name(first) }

  names = @take_names(first, column: 1)
  species = Species { names, cells: row[1..].map(cell => read_cell(cell)) }
  check_forms(species, line, @features, @allowed)
  @species.push(species)
  @lines.push(line)
}

fn is_blank(row: [Text]) -> Bool { row.all(cell => wording.tidy(cell).is_empty()) }

// Whether the cell was meant to begin a (seasons), (tip) or (forms) row.
fn is_label(cell: Str) -> Bool {
  wording.key_words(cell) is [word]
    and word is "season" | "seasons" | "tip" | "tips" | "form" | "forms"
}

spec fn is_forms_label(cell: Str) -> Bool {
  cell.starts_with("(") and unicode.lower(cell) == "(forms)"
}

fn Draft.is_headings(self, row: [Text]) -> Bool {
  has_name(row[0], @corner_keys) or row[1..].all(cell => has_name(cell, @feature_keys))
}

fn has_name(cell: Str, keys: Set<List<Text>>) -> Bool { name_keys(cell).any(key => keys.has(key)) }

// Returns the key words of each name in the cell.
fn name_keys(cell: Str) -> List<List<Text>> {
  split_names(wording.tidy(cell))
    .map(name => wording.key_words(name))
    .filter(key => not key.is_empty())
}

fn Draft.add_features(edit self, headings: [Text]) {
  proved require @species.is_empty()

  if headings.size < 2 or is_label(headings[0]) { fail Mistake.no_features }
  for at, heading in headings[1..] {
    names = @take_names(heading, column: at + 2)
    @features.push(Feature { names, seasons: copy Season.all })
  }

  @feature_keys = Set.of(headings[1..].flat_map(heading => name_keys(heading)))
  @corner_keys = Set.of(name_keys("species") + name_keys(headings[0]))
}

// The learner types features and species on the same line, so no two of them may share a name.
fn Draft.take_names(edit self, cell: Str, column: Size) -> Names {
  names = Names.of(split_names(cell)) else fail Mistake.no_name(column)
  for name in names {
    key = wording.key_words(name)
    if key.is_empty() { fail Mistake.no_name(column) }
    if not @taken.add(key) { fail Mistake.name_taken(name) }
  }

  names
}

fn Draft.describe_features(edit self, label: Str, cells: [Text]) {
  if not @labels.add(label) { fail Mistake.repeated_row(label) }
  match label {
    "(seasons)" => for at, cell in cells {
      @features[at].seasons = read_seasons(wording.tidy(cell))
    }
    "(tip)" => for at, cell in cells { @features[at].tip = wording.tidy(cell) }
    "(forms)" => @list_forms(cells)
    else => fail Mistake.unknown_row(label)
  }
}

// The row may come after some of the species, which are checked now.
fn Draft.list_forms(edit self, cells: [Text]) {
  allowed = cells.map(cell => read_cell(cell)).map(cell => form_set(cell))
  for at, species in @species { check_forms(species, @lines[at], @features, allowed) }
  @allowed = allowed
}
