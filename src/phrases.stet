// Phrases and styles that several screens share.
import unicode
import extra/tui { Run, Style }
import ./guide { Cell, Feature, Guide, Season }
import ./round { Observation }
import ./wording

pub const plain = Style {}
pub const strong = Style { bold: true }
pub const faint = Style { dim: true }
pub const caution = Style { color: :yellow }

pub fn run(text: Str, style: Style = plain) -> Run { Run { text, style } }

pub fn form_text(seen: Observation) -> Str { seen.form else "no data for this tree" }

// As in "bark: smooth".
pub fn observation_text(trees: Guide, seen: Observation) -> Text {
  "{trees.features[seen.feature].name()}: {form_text(seen)}"
}

// As in "in autumn or winter".
pub fn when_visible(feature: Feature) -> Text {
  if feature.seasons.size == Season.all.size { return "all year" }
  "in {wording.series(feature.seasons.map(season => "{season.name}"), "or")}"
}

pub fn cell_text(cell: Cell) -> Text {
  match cell {
    :missing => "no data"
    :one_of(forms) => forms.join(" or ")
  }
}

// Returns the width of a column that holds these names.
pub fn widest(names: [Str]) -> Size { names.map(name => unicode.display_width(name)).max() else 0 }

// Returns the width of a column of names that has forms beside it, in a panel this wide. A long
// name has to wrap, so that half of the room is left for them.
pub fn name_column(names: [Str], panel_columns: Int) -> Size {
  // The borders, the padding, the scrollbar and the gap take seven columns.
  min(widest(names), max((panel_columns - 7) / 2, 1))
}
