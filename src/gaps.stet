// Where the learner can be told that a look would find no data, without being told of the tree.
part of round

// Whether some tree of the species would have given just these notes. That's narrower than `fits`,
// since a species with no data for a feature is never ruled out by it, but never shows a form.
spec fn could_give(species: Species, notes: [Observation]) -> Bool {
  every seen in notes {
    species.cells.get(seen.feature) is some(cell) and is_example(seen.form, cell)
  }
}

// Returns, for each feature, whether a look would find no data on every tree that could have given
// these notes. This isn't given the round, since a gap that only some of them have is a clue.
pub fn known_gaps(trees: Guide, notes: [Observation]) -> List<Bool> {
  claim result.size == trees.features.size
  claim every feature, is_gap in result {
    is_gap == every species in trees.species {
      if could_give(species, notes) { species.cells[feature] is :missing }
    }
  }

  var gaps = List.filled(trees.features.size, true)
  for done, species in trees.species {
    invariant gaps.size == trees.features.size
    invariant every feature, is_gap in gaps {
      is_gap == every earlier in trees.species[..done] {
        if could_give(earlier, notes) { earlier.cells[feature] is :missing }
      }
    }

    if not notes.all(seen => seen.could_be_of(species)) { continue }
    gaps = List.filled_by(gaps.size, at => gaps[at] and species.cells[at] is :missing)
  }

  gaps
}

fn Observation.could_be_of(self, species: Species) -> Bool {
  match species.cells[@feature] {
    :missing => @form is none
    :one_of(forms) => @form is some(form) and forms.has(form)
  }
}
