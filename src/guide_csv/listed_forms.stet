// Checks a species against the (forms) row, which is kept as a set of forms for each feature. An
// empty set allows any form.
import ../guide { Cell, Feature, Species }
import ./mistakes { BadTable }

pub spec fn lists_just(listed: Set<Text>, cell: Cell) -> Bool {
  match cell {
    :missing => listed.is_empty()
    :one_of(forms) => (every form in forms { listed.has(form) })
      and every form in listed { forms.has(form) }
  }
}

pub fn form_set(cell: Cell) -> Set<Text> {
  claim lists_just(result, cell)

  if cell is :one_of(forms) { Set.of(forms) } else { Set() }
}

// Whether each of the species' forms is allowed. Missing data has none, so it always is.
pub spec fn is_listed(species: Species, allowed: [Set<Text>]) -> Bool {
  every at, listed in allowed {
    if not listed.is_empty() and species.cells.get(at) is some(:one_of(forms)) {
      every form in forms { listed.has(form) }
    }
  }
}

pub fn check_forms(species: Species, line: Size, features: [Feature], allowed: [Set<Text>]) {
  claim succeeds == is_listed(species, allowed)

  for at, listed in allowed {
    if listed.is_empty() { continue }
    :one_of(forms) = species.cells[at] else continue
    form = forms.first_where(each => not listed.has(each)) else continue
    fail BadTable { line, mistake: :unlisted_form(form, features[at].name(), listed.keys()) }
  }
}
