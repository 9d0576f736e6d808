// What to look at first and next, what each of the learner's looks was worth, and the par for a
// tree.
import ./guide { Guide, Season }
import ./odds { Odds, Total }
import ./round { GapFinder, Observation, Round, fits, is_gap, is_useful, might_rule_out }

// `average_left` is how many species are still possible after the look, averaged over every tree.
pub data FirstLook { feature: Size, average_left: F64 }

fn every_species(trees: Guide) -> List<Size> {
  claim result.size == trees.species.size and every at, species in result { species == at }

  List.filled_by(trees.species.size, at => at)
}

fn in_season(trees: Guide, season: Season) -> List<Size> {
  features: List<Size> = List.filled_by(trees.features.size, at => at)
  features.filter(at => trees.features[at].is_visible_in(season))
}

// `fitting` is how many species the notes allow. `feature` is the best next look, if there is one.
pub data Hint { fitting: Size, feature: Size? }

// Whether the feature is in season, and not yet inspected.
spec fn is_open(trees: Guide, season: Season, notes: [Observation], feature: Int) -> Bool {
  trees.features.get(feature) is some(found)
    and found.seasons.has(season)
    and not any seen in notes { seen.feature == feature }
}

spec fn is_worth_a_look(trees: Guide, season: Season, notes: [Observation], feature: Int) -> Bool {
  is_open(trees, season, notes, feature) and is_useful(trees, notes, feature)
}

// This isn't given the round, so it can't tell of the tree.
pub fn hint(trees: Frozen<Guide>, season: Season, notes: [Observation]) -> Hint {
  claim result.fitting == every_species(trees).count(species => fits(trees, notes, species))
  claim result.feature == coach_after(trees, season, notes).best_next_look()
  claim if result.feature is some(at) { is_worth_a_look(trees, season, notes, at) }
  claim if result.feature is none {
    every at in 0..trees.features.size { not is_worth_a_look(trees, season, notes, at) }
  }

  coach = coach_after(trees, season, notes)
  Hint { fitting: coach.possible.size, feature: coach.best_next_look() }
}

// The harm: she's told to name the tree, gives a name that her notes allow, and isn't credited.
pub proof fn last_hint_is_safe(round: Round, named: Size) {
  require fits(round.guide, round.observations, named)
  claim if hint(round.guide, round.season, round.observations) returns last
      and last.feature is none {
    round.name(named).outcome is :identified
  } by {
    round.nothing_left_to_learn(named)
  }
}

// `better` has the look that she should have taken.
pub type Mark = best | better(feature: Size) | wasted

// A look, and how many species were still possible after it.
pub data Step { seen: Observation, left: Size }

// What the verdict says of her looks. It's worked out once, since a screen is drawn at every key.
pub data Review { looks: List<(Step, Mark)>, route: List<Step>, first_look: FirstLook? }

pub fn Review.par(self) -> Size { @route.size }

// The route tells of the tree, so this is only for one that has been named.
pub fn review(round: Round) -> Review {
  claim result.looks.size == round.observations.size
  claim every at, look in result.looks {
    look.0.seen == round.observations[at]
      and (look.1 is :wasted)
        == not is_useful(round.guide, round.observations[..at], look.0.seen.feature)
  }

  // The harm: par counts a look at a row that would have said there's no data.
  claim skips_gaps(round.guide, result.route)

  start = Coach.new(round.guide, round.season)
  Review {
    looks: marked_looks(start, round.observations),
    route: route(start, round.restarted()),
    first_look: start.best_first_look(),
  }
}

spec fn skips_gaps(trees: Guide, steps: [Step]) -> Bool {
  notes = steps.map(step => step.seen)
  every at, seen in notes { not is_gap(trees, notes[..at], seen.feature) }
}

fn marked_looks(take coach: Coach, notes: [Observation]) -> List<(Step, Mark)> {
  proved require coach.notes.is_empty()

  var looks = List<(Step, Mark)>()
  for done, seen in notes {
    invariant coach.notes == notes[..done] and looks.size == done
    invariant identical(coach.trees, (old coach).trees)
    invariant every at, look in looks {
      look.0.seen == notes[at]
        and (look.1 is :wasted) == not is_useful(coach.trees, notes[..at], look.0.seen.feature)
    }

    mark = coach.mark(seen.feature)
    coach.note(seen)
    looks.push((Step { seen, left: coach.possible.size }, mark))
  }

  looks
}

// Returns the looks that following the hints from the start would take on this very tree.
fn route(take coach: Coach, take replay: Round) -> List<Step> {
  proved require coach.notes.is_empty()
  claim skips_gaps((old coach).trees, result)

  var steps = List<Step>()
  while coach.best_next_look() is some(feature) {
    invariant coach.notes == steps.map(step => step.seen)
    invariant skips_gaps(coach.trees, steps)

    :seen(seen) = replay.inspect(feature) else panic("the best next look is in season")
    coach.note(seen)
    steps.push(Step { seen, left: coach.possible.size })
  }

  steps
}

// Follows a run of looks. `possible` has the species that the notes so far haven't ruled out.
type Coach {
  trees: Frozen<Guide>,
  season: Season,
  odds: Frozen<Odds>,
  notes: List<Observation> = [],
  possible: List<Size>,
  gap_finder: GapFinder,
}
  claim identical(@odds, Frozen.of(Odds.new(@trees)))
  claim @possible == every_species(@trees).filter(species => fits(@trees, @notes, species))
  claim @gap_finder.follows(@trees, @notes)

fn Coach.new(take trees: Frozen<Guide>, season: Season) -> Coach {
  odds = Frozen.of(Odds.new(trees))
  Coach { odds, possible: every_species(trees), gap_finder: GapFinder.new(trees), trees, season }
}

fn coach_after(trees: Frozen<Guide>, season: Season, notes: [Observation]) -> Coach {
  claim identical(result.trees, trees) and result.season == season and result.notes == notes

  var coach = Coach.new(trees, season)
  for seen in notes { coach.note(seen) }
  coach
}

fn Coach.note(edit self, seen: Observation) {
  proof narrows(@trees, @notes, seen, every_species(@trees))
  @possible.retain(at => not seen.rules_out(@trees.species[at]))
  @gap_finder.note(seen)
  @notes.push(seen)
}

// A note rules out no more and no fewer, whether it's applied with the others or after them.
proof fn narrows(trees: Guide, notes: [Observation], seen: Observation, species: [Size]) {
  claim species.filter(at => fits(trees, notes + [seen], at))
    == species.filter(at => fits(trees, notes, at)).filter(at => fits(trees, [seen], at))

  if species.last() is some(last) { narrows(trees, notes, seen, species[..species.size - 1]) }
}

// Returns the look that leaves the fewest species on average, or none if nothing is in season.
fn Coach.best_first_look(self) -> FirstLook? {
  proved require @notes.is_empty()
  claim (result is none) == not @trees.features.any(feature => feature.seasons.has(@season))
  claim if result is some(look) { @trees.features[look.feature].seasons.has(@season) }
  claim if result is some(look) {
    identical(look.average_left, @odds.average_left(@possible, look.feature))
  }

  // No look in season leaves fewer, and a tie goes to the earlier column.
  claim if result is some(look) {
    every at, feature in @trees.features {
      if feature.seasons.has(@season) { @rank(look.feature) <= @rank(at) }
    }
  }

  feature = try in_season(@trees, @season).min_by(at => @rank(at))
  FirstLook { feature, average_left: @odds.average_left(@possible, feature) }
}

// The lower is the better look: the one that leaves fewer species, or else the earlier column.
fn Coach.rank(self, feature: Size) -> (Total, Size) {
  claim result.1 == feature

  (@odds.total_left(@possible, feature), feature)
}

fn Coach.best_next_look(self) -> Size? {
  claim if result is some(best) { is_worth_a_look(@trees, @season, @notes, best) }
  claim every at in 0..@trees.features.size {
    if is_worth_a_look(@trees, @season, @notes, at) {
      result is some(best) and @rank(best) <= @rank(at)
    }
  }

  // It's slow to find that a look is useless, so that's asked only until one isn't.
  @ranked_looks().first_where(at => not @is_useless(at))
}

// Returns the features that she can still inspect, with the best first.
fn Coach.ranked_looks(self) -> List<Size> {
  claim every at in result { is_open(@trees, @season, @notes, at) }
  claim every at in 0..@trees.features.size {
    if is_open(@trees, @season, @notes, at) { result.has(at) }
  }

  claim every later in 0..result.size {
    every earlier in 0..later { @rank(result[earlier]) <= @rank(result[later]) }
  }

  open = in_season(@trees, @season).filter(at => not @notes.any(seen => seen.feature == at))
  ranks = open.map(at => @rank(at)).sorted()
  prove every each in ranks { open.has(each.1) and each == @rank(each.1) }
  prove every at in open { ranks.has(@rank(at)) }
  ranks.map(((_, at)) => at)
}

// Judges the next look, before what it showed is known.
fn Coach.mark(self, feature: Size) -> Mark {
  claim (result is :wasted) == not is_useful(@trees, @notes, feature)
  claim if result is :best {
    @best_next_look() is some(best) and @rank(feature).0 == @rank(best).0
  }

  claim if result is :better(best) {
    @best_next_look() == best and @rank(feature).0 != @rank(best).0
  }

  if @is_useless(feature) { return :wasted }

  best = @best_next_look() else panic("her own look was open to her, and isn't useless")
  is_as_good = @odds.total_left(@possible, feature) == @odds.total_left(@possible, best)
  if is_as_good { :best } else { :better(best) }
}

// Whether a look would leave every possible species. It would if its row says there's no data, or
// if those that have data all have the same forms.
fn Coach.is_useless(self, feature: Size) -> Bool {
  claim result == not is_useful(@trees, @notes, feature)

  @gap_finder.is_known_gap(feature) or have_same_forms(@trees, @possible, feature)
}

fn have_same_forms(trees: Guide, possible: [Size], feature: Size) -> Bool {
  claim result == every one in possible {
    every other in possible { not might_rule_out(trees, one, other, feature) }
  }

  first =
    possible.first_where(at => trees.species[at].cells[feature] is :one_of(_)) else return true
  :one_of(forms) = trees.species[first].cells[feature] else panic("it has data")
  expected = Set.of(forms)
  for done, at in possible {
    invariant every other in possible[..done] {
      not might_rule_out(trees, first, other, feature)
        and not might_rule_out(trees, other, first, feature)
    }

    if trees.species[at].cells[feature] is :one_of(others) and Set.of(others) != expected {
      return false
    }
  }

  true
}
