// Why a table can be refused, and what its author is told.

pub type Mistake =
  | not_utf8
  | not_csv(Text)
  | no_features
  | no_species
  | wrong_width(found: Size, expected: Size)
  | no_name(column: Size)
  | name_taken(Text)
  | unknown_row(Text)
  | no_brackets(Text)
  | repeated_row(Text)
  | second_headings
  | only_a_name(Text)
  | unknown_season(Text)
  | doubtful_form(Text)
  | unclear_list(Text)
  | joined_forms(Text)
  | unlisted_form(form: Text, feature: Text, allowed: List<Text>)

pub data BadTable { line: Size, mistake: Mistake }

pub fn BadTable.message(self) -> Text {
  reason = match @mistake {
    :not_utf8 => "this isn't UTF-8 text. In a spreadsheet, save the table as CSV UTF-8"
    :not_csv(why) => "this isn't CSV: {why}"
    :no_features => "the first row needs a heading for the species, and then one for each feature"
    :no_species => "the table has no species"
    :wrong_width(found, expected) =>
      "this row has {found.with_noun("cell", "cells")}, but the first row has {expected}"
    :no_name(column) => "column {column} needs a name"
    :name_taken(name) => "\"{name}\" is already the name of a feature or a species"
    :unknown_row(label) => "\"{label}\" isn't (seasons), (tip) or (forms)"
    :no_brackets(label) =>
      "\"{label}\" should be written (seasons), (tip) or (forms), in round brackets"
    :repeated_row(label) => "there's already a {label} row"
    :second_headings => "there's already a heading row. "
      + "Keep one heading row, at the top, or reword this row if it's a species"
    :only_a_name(name) =>
      "\"{name}\" has only empty cells. Remove the row, or put ? in a cell if it's a species"
    :unknown_season(word) => "\"{word}\" isn't spring, summer, autumn, winter or all"
    :doubtful_form(cell) =>
      "\"{cell}\" mixes forms with missing data. For missing data, write ? alone"
    :unclear_list(cell) => "it isn't clear which forms \"{cell}\" lists. Put just a / between them"
    :joined_forms(cell) => "\"{cell}\" has a comma, a semicolon or a line break inside a form. "
      + "Put / between forms, or reword a single one"
    :unlisted_form(form, feature, allowed) =>
      "\"{form}\" isn't one of the forms of {feature}: {allowed.join(" / ")}. "
        + "A new form goes in the (forms) row"
  }

  "line {@line}: {reason}"
}
