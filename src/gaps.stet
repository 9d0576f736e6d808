// Where the learner can be told that a look would find no data, without being told of the tree.
part of round

// Whether some tree of the species would have given just these notes. That's narrower than `fits`,
// since a species with no data for a feature is never ruled out by it, but never shows a form.
pub spec fn could_give(species: Species, notes: [Observation]) -> Bool {
  every seen in notes {
    species.cells.get(seen.feature) is some(cell) and is_example(seen.form, cell)
  }
}

// Whether the feature has no data on any tree that could have given the notes.
pub spec fn is_gap(trees: Guide, notes: [Observation], feature: Int) -> Bool {
  every species in trees.species {
    if could_give(species, notes) { species.cells.get(feature) is some(:missing) }
  }
}

// Whether `gaps` marks just those features.
pub spec fn are_gaps(gaps: [Bool], trees: Guide, notes: [Observation]) -> Bool {
  gaps.size == trees.features.size
    and every feature, is_marked in gaps { is_marked == is_gap(trees, notes, feature) }
}

// Follows her notes, and finds the gaps for both the screen and the coach. It isn't given the
// round, since a gap of the hidden tree's own would be a clue to it. `alike` has the species that
// could have given the notes. Comparing forms is slow, so it's narrowed once for each note.
pub type GapFinder { trees: Frozen<Guide>, alike: List<Size> }
  claim every at in @alike { at < @trees.species.size }

// Whether the finder is up to date with these notes.
pub spec fn GapFinder.follows(self, trees: Frozen<Guide>, notes: [Observation]) -> Bool {
  identical(@trees, trees)
    and every at, species in trees.species { @alike.has(at) == could_give(species, notes) }
}

pub fn GapFinder.new(take trees: Frozen<Guide>) -> GapFinder {
  claim result.follows(trees, [])

  GapFinder { alike: List.filled_by(trees.species.size, at => at), trees }
}

pub fn GapFinder.note(edit self, seen: Observation) {
  claim every notes: List<Observation> {
    if (old self).follows(@trees, notes) { @follows(@trees, notes + [seen]) }
  }

  @alike.retain(at => seen.could_be_of(@trees.species[at]))
}

// Whether a look at the feature is known to find no data.
pub fn GapFinder.is_known_gap(self, feature: Size) -> Bool {
  @alike.all(at => @trees.species[at].cells[feature] is :missing)
}

// Returns that for every feature at once. This goes species by species, as the table is stored,
// since asking about each feature in turn is slower where many columns are empty.
pub fn GapFinder.known_gaps(self) -> List<Bool> {
  claim every notes: List<Observation> {
    if @follows(@trees, notes) { are_gaps(result, @trees, notes) }
  }

  var gaps = List.filled(@trees.features.size, true)
  for done, at in @alike {
    invariant every feature, is_marked in gaps {
      is_marked == every each in @alike[..done] { @trees.species[each].cells[feature] is :missing }
    }

    for feature, cell in @trees.species[at].cells {
      if cell is not :missing { gaps[feature] = false }
    }
  }

  gaps
}

fn Observation.could_be_of(self, species: Species) -> Bool {
  match species.cells[@feature] {
    :missing => @form is none
    :one_of(forms) => @form is some(form) and forms.has(form)
  }
}
