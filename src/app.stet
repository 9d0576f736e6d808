// The quiz from one tree to the next. This module knows nothing about the screen.
import random { Rng }
import ./coach { Hint, Review }
import ./guide { Guide, Season }
import ./request { Topic }
import ./round { GapFinder, Look, Outcome, Round, Verdict, are_gaps }

// The answer to the last line that was entered.
pub type Reply =
  | welcome
  | looked(feature: Size, Look)
  | hint(Hint)
  | confirm(species: Size)
  | ambiguous(List<Topic>)
  | unknown(Text)

// What she's told once she has named the tree: the verdict on her name, and the review of her
// looks.
pub data Feedback { verdict: Verdict, review: Review }

// `feedback` is none until the tree is named. `outcomes` has one for each tree that has been.
// `gaps` says which features are known to have no data. It's worked out at each look, since a
// screen is drawn at every key.
pub type App {
  pub typed: Text = "",
  pub is_guide_open: Bool = false,
  pub guide_page: Size = 0,  // a position in `request.topics`
  pub readonly round: Round,
  pub readonly gaps: List<Bool>,
  pub readonly reply: Reply = :welcome,
  pub readonly had_hint: Bool = false,  // on this tree
  pub readonly feedback: Feedback? = none,
  pub readonly outcomes: List<Outcome> = [],
  pub readonly trees_on_par: Size = 0,
  gap_finder: GapFinder,
  fixed_season: Season?,
  rng: Rng,
}
  claim if @fixed_season is some(season) { @round.season == season }

  // A verdict is the one that the rules give on this tree, and it's the latest to be scored.
  claim if @feedback?.verdict is some(verdict) {
    verdict.named < @round.guide.species.size
      and verdict == @round.name(verdict.named)
      and @outcomes.last() == verdict.outcome
  }

  // A verdict comes with the coach's review of this very round.
  claim if @feedback?.review is some(review) { identical(review, coach.review(@round)) }
  claim @trees_on_par <= @outcomes.count(outcome => outcome == :identified)

  // A hint on the screen is the one for her notes, and it's held against this tree.
  claim if @reply is :hint(hint) {
    @had_hint and hint == coach.hint(@round.guide, @round.season, @round.observations)
  }

  // The gaps are the ones for her notes as they stand, whichever tree this is.
  claim @gap_finder.follows(@round.guide, @round.observations)
  claim are_gaps(@gaps, @round.guide, @round.observations)

  // What a reply says that she saw is in her notes.
  claim if @reply is :looked(feature, :seen(seen)) {
    seen.feature == feature and @round.observations.has(seen)
  }

// Without a `fixed_season`, each tree gets a season at random.
pub fn App.new(take trees: Frozen<Guide>, fixed_season: Season?, seed: Int) -> App {
  claim identical(result.round.guide, trees) and result.fixed_season == fixed_season
  claim result.round.observations.is_empty()
    and result.feedback is none
    and result.outcomes.is_empty()
    and not result.had_hint

  var rng = random.new(seed)
  round = deal(trees, fixed_season, edit rng)
  gap_finder = GapFinder.new(round.guide)
  App { round, gaps: gap_finder.known_gaps(), gap_finder, fixed_season, rng }
}

// Each draw ignores the earlier ones, so that they give no clue to it.
fn deal(take trees: Frozen<Guide>, fixed_season: Season?, edit rng: Rng) -> Round {
  season = fixed_season else Season.all[rng.below(Season.all.size)]
  hidden = rng.below(trees.species.size)
  Round.new(trees, season, hidden, edit rng)
}

// Acts on the line that has been typed.
pub fn App.submit(edit self) {
  // A tree is named once. Its verdict can't be improved after the answer has been shown.
  claim if old @feedback is not none { identical(self, old self) }

  // Only a species' whole name ends the round, and it's that species that's judged.
  spec meaning = request.understand(old @round.guide, old @typed)
  spec is_heard = old @feedback is none and not (old @typed).is_blank()
  claim if is_heard {
    @feedback?.verdict == if meaning is :exact(:species(at)) { (old @round).name(at) } else { none }
  }

  // The score gains that verdict, and changes in no other way.
  claim @outcomes
    == if is_heard and @feedback?.verdict is some(verdict) {
      old @outcomes + [verdict.outcome]
    } else {
      old @outcomes
    }

  // The tree is on par if it's identified, with no hint, in no more looks than the coach's route.
  claim if is_heard
      and @feedback is some(feedback)
      and feedback.verdict.outcome == :identified
      and not old @had_hint
      and @round.observations.size <= feedback.review.route.size {
    @trees_on_par == old @trees_on_par + 1
  } else {
    @trees_on_par == old @trees_on_par
  }

  // Asking for a hint gives one, and nothing else counts as having had one.
  claim if is_heard and meaning is :hint { @reply is :hint(_) } else { @had_hint == old @had_hint }

  // She's shown the feature that she asked for, and any other line leaves the round as it was.
  claim if is_heard and meaning is :exact(:feature(at)) | :partial(:feature(at)) {
    identical(@round, inspected(old @round, at).0)
      and @reply == :looked(at, inspected(old @round, at).1)
  } else {
    identical(@round, old @round)
  }

  if @feedback is not none or @typed.is_blank() { return }

  typed = replace(edit @typed, "")
  match request.understand(@round.guide, typed) {
    :exact(:feature(at)) | :partial(:feature(at)) => @inspect(at)
    :exact(:species(at)) => @name_tree(at)
    // Naming ends the round, so part of a name only fills in the rest.
    :partial(:species(at)) => {
      @typed = @round.guide.species[at].name()
      @reply = :confirm(at)
    }
    :hint => @give_hint()
    :ambiguous(topics) => @reply = :ambiguous(topics)
    :unknown => @reply = :unknown(typed)
  }
}

// Whether the two are the same in all that other modules can read. Their trees may differ.
spec fn App.looks_like(self, other: App) -> Bool {
  identical(@round.guide, other.round.guide)
    and @round.season == other.round.season
    and @round.observations == other.round.observations
    and @gaps == other.gaps
    and @reply == other.reply
    and @had_hint == other.had_hint
    and identical(@feedback, other.feedback)
    and @outcomes == other.outcomes
    and @trees_on_par == other.trees_on_par
    and @typed == other.typed
    and @is_guide_open == other.is_guide_open
    and @guide_page == other.guide_page
}

// A proof, which nothing calls. The same line is entered for two trees that have looked alike so
// far. Either it names both, or it adds different notes, or the two quizzes still look alike.
pub fn keeps_secret(edit one: App, edit other: App) -> ProofOnly<Bool> fails nothing {
  claim result

  spec were_alike = one.looks_like(other) and one.feedback is none
  one.submit()
  other.submit()
  proof_only(
    if were_alike {
      (one.feedback is not none and other.feedback is not none)
        or one.round.observations != other.round.observations
        or one.looks_like(other)
    }
  )
}

// The harm: she's warned off a look that would have shown her a form.
pub proof fn gaps_hide_no_form(app: App, feature: Size) {
  require feature < app.round.guide.features.size
  claim if inspected(app.round, feature) returns looked {
    if app.gaps[feature] and looked.1 is :seen(seen) { seen.form is none }
  }
}

// The harm: a hint sends her to a row that says there's no data.
pub proof fn hints_skip_gaps(app: App) {
  claim if coach.hint(app.round.guide, app.round.season, app.round.observations) returns hint {
    if hint.feature is some(at) { not app.gaps[at] }
  }
}

// Returns the round after a look at this feature, and what the look showed. It's for claims, which
// can't edit.
fn inspected(take round: Round, feature: Size) -> (Round, Look) {
  look = round.inspect(feature)
  (round, look)
}

fn App.inspect(edit self, feature: Size) {
  proved require @feedback is none

  look = @round.inspect(feature)
  if look is :seen(seen) { @gap_finder.note(seen) }
  @gaps = @gap_finder.known_gaps()
  @reply = :looked(feature, look)

  // The guide next opens at this feature. The features are its first pages.
  @guide_page = feature
}

fn App.give_hint(edit self) {
  @reply = :hint(coach.hint(@round.guide, @round.season, @round.observations))
  @had_hint = true
}

fn App.name_tree(edit self, species: Size) {
  proved require @feedback is none

  verdict = @round.name(species)
  review = coach.review(@round)
  @outcomes.push(verdict.outcome)
  if is_on_par(verdict.outcome, @had_hint, review) { @trees_on_par += 1 }
  @feedback = Feedback { verdict, review }
}

fn is_on_par(outcome: Outcome, had_hint: Bool, review: Review) -> Bool {
  outcome is :identified and not had_hint and review.looks.size <= review.par()
}

pub fn App.next_tree(edit self) {
  claim @round.observations.is_empty() and @feedback is none and @reply is :welcome
  claim identical(@round.guide, old @round.guide) and @outcomes == old @outcomes
  claim not @had_hint and @trees_on_par == old @trees_on_par

  @round = deal(@round.guide, @fixed_season, edit @rng)
  @gap_finder = GapFinder.new(@round.guide)
  @gaps = @gap_finder.known_gaps()
  @reply = :welcome
  @had_hint = false
  @feedback = none
}

pub fn App.tally(self, outcome: Outcome) -> Int { @outcomes.count(each => each == outcome) }

// Every tree that was named is in just one of the three counts.
pub proof fn tallies_add_up(app: App) {
  claim app.tally(:identified) + app.tally(:guessed) + app.tally(:mistaken) == app.outcomes.size
}
