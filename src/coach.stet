// What to look at first and next, what each of the learner's looks was worth, and the par for a
// tree.
import ./guide { Guide, Season }
import ./odds { Odds, Total }
import ./round { Observation, Round }

// `average_left` is how many species are still possible after the look, averaged over every tree.
pub data FirstLook { feature: Size, average_left: F64 }

fn every_species(trees: Guide) -> List<Size> { List.filled_by(trees.species.size, at => at) }

fn in_season(trees: Guide, season: Season) -> List<Size> {
  features: List<Size> = List.filled_by(trees.features.size, at => at)
  features.filter(at => trees.features[at].is_visible_in(season))
}

// `fitting` is how many species the notes allow. `feature` is the best next look, if there is one.
pub data Hint { fitting: Size, feature: Size? }

// This isn't given the round, so it can't tell of the tree.
pub fn hint(trees: Frozen<Guide>, season: Season, notes: [Observation]) -> Hint {
  var coach = Coach.new(trees, season)
  for seen in notes { coach.note(seen) }
  Hint { fitting: coach.possible.size, feature: coach.best_next_look() }
}

// `better` has the look that she should have taken.
pub type Mark = best | better(feature: Size) | wasted

// A look, and how many species were still possible after it.
pub data Step { seen: Observation, left: Size }

// What the verdict says of her looks. It's worked out once, since a screen is drawn at every key.
pub data Review { looks: List<(Step, Mark)>, route: List<Step>, first_look: FirstLook? }

pub fn Review.par(self) -> Size { @route.size }

// The route tells of the tree, so this is only for one that has been named.
pub fn review(round: Round) -> Review {
  start = Coach.new(round.guide, round.season)
  Review {
    looks: marked_looks(start, round.observations),
    route: route(start, round.restarted()),
    first_look: start.best_first_look(),
  }
}

fn marked_looks(take coach: Coach, notes: [Observation]) -> List<(Step, Mark)> {
  var looks = List<(Step, Mark)>()
  for seen in notes {
    mark = coach.mark(seen.feature)
    coach.note(seen)
    looks.push((Step { seen, left: coach.possible.size }, mark))
  }

  looks
}

// Returns the looks that following the hints from the start would take on this very tree.
fn route(take coach: Coach, take replay: Round) -> List<Step> {
  var steps = List<Step>()
  while coach.best_next_look() is some(feature) {
    :seen(seen) = replay.inspect(feature) else panic("the best next look is in season")
    coach.note(seen)
    steps.push(Step { seen, left: coach.possible.size })
  }

  steps
}

// Follows a run of looks. `possible` has the species that the notes so far haven't ruled out.
type Coach {
  trees: Frozen<Guide>,
  season: Season,
  odds: Frozen<Odds>,
  notes: List<Observation> = [],
  possible: List<Size>,
}

fn Coach.new(take trees: Frozen<Guide>, season: Season) -> Coach {
  Coach { odds: Frozen.of(Odds.new(trees)), possible: every_species(trees), trees, season }
}

fn Coach.note(edit self, seen: Observation) {
  @possible.retain(at => not seen.rules_out(@trees.species[at]))
  @notes.push(seen)
}

// Returns the look that leaves the fewest species on average, or none if nothing is in season.
fn Coach.best_first_look(self) -> FirstLook? {
  proved require @notes.is_empty()
  claim (result is none) == not @trees.features.any(feature => feature.seasons.has(@season))
  claim if result is some(look) { @trees.features[look.feature].seasons.has(@season) }
  claim if result is some(look) {
    identical(look.average_left, @odds.average_left(@possible, look.feature))
  }

  // No look in season leaves fewer, and a tie goes to the earlier column.
  claim if result is some(look) {
    every at, feature in @trees.features {
      if feature.seasons.has(@season) { @rank(look.feature) <= @rank(at) }
    }
  }

  feature = try in_season(@trees, @season).min_by(at => @rank(at))
  FirstLook { feature, average_left: @odds.average_left(@possible, feature) }
}

// The lower is the better look: the one that leaves fewer species, or else the earlier column.
fn Coach.rank(self, feature: Size) -> (Total, Size) {
  (@odds.total_left(@possible, feature), feature)
}

fn Coach.best_next_look(self) -> Size? {
  ranked = in_season(@trees, @season)
    .filter(at => not @notes.any(seen => seen.feature == at))
    .map(at => @rank(at))
    .sorted()

  // It's slow to find that a look is useless, so that's asked only until one isn't.
  ranked.map(((_, at)) => at).first_where(at => not is_useless(@trees, @possible, at))
}

// Judges the next look, before what it showed is known.
fn Coach.mark(self, feature: Size) -> Mark {
  if is_useless(@trees, @possible, feature) { return :wasted }

  best = @best_next_look() else panic("her own look was open to her, and isn't useless")
  is_as_good = @odds.total_left(@possible, feature) == @odds.total_left(@possible, best)
  if is_as_good { :best } else { :better(best) }
}

// Whether a look would leave all of these species, whichever of them the tree was. It would if
// those that have data all have the same forms.
fn is_useless(trees: Guide, possible: [Size], feature: Size) -> Bool {
  var first: Set<Text>? = none
  for at in possible {
    :one_of(forms) = trees.species[at].cells[feature] else continue
    if first is some(expected) {
      if Set.of(forms) != expected { return false }
    } else {
      first = Set.of(forms)
    }
  }

  true
}
