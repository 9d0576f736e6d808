// The field guide: which features there are, when each can be seen, and what each species can show.

pub type Season = spring | summer | autumn | winter

// What something is called. The first name is the one that's shown.
pub type Names = List<Text> where it.size > 0

// The forms that a feature can take on one species, such as "smooth" and "scaly" for its bark.
pub type Forms = List<Text> where it.size > 0

pub type Cell = missing | one_of(Forms)

pub data Feature { names: Names, seasons: List<Season>, tip: Text = "" }

// `cells` has one for each of the guide's features, in their order.
pub data Species { names: Names, cells: List<Cell> }

pub data Guide { features: List<Feature>, species: List<Species> }
  where species.size > 0 and every each in species { each.cells.size == features.size }

pub fn Feature.name(self) -> Str { @names[0] }

pub fn Species.name(self) -> Str { @names[0] }

pub fn Feature.is_visible_in(self, season: Season) -> Bool { @seasons.has(season) }

// A species with no data for a feature might have any form of it.
pub fn Cell.allows(self, form: Str) -> Bool {
  match self {
    :missing => true
    :one_of(forms) => forms.any(each => each == form)
  }
}

test "a cell allows its own forms, and a missing one allows any" {
  bark = Cell.one_of(["smooth", "scaly"])
  expect bark.allows("scaly") and not bark.allows("ridged")
  expect Cell.missing.allows("ridged")
}
