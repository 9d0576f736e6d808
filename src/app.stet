// The quiz from one tree to the next. This module knows nothing about the screen.
import random { Rng }
import ./guide { Guide, Season }
import ./request { Topic }
import ./round { Look, Outcome, Round, Verdict }

// The answer to the last line that was entered.
pub type Reply =
  | welcome
  | looked(feature: Size, Look)
  | confirm(species: Size)
  | ambiguous(List<Topic>)
  | unknown(Text)

// `verdict` is none until the tree is named. `outcomes` has one for each tree that has been.
pub type App {
  pub typed: Text = "",
  pub is_guide_open: Bool = false,
  pub guide_page: Size = 0,  // a position in `request.topics`
  pub readonly round: Round,
  pub readonly reply: Reply = :welcome,
  pub readonly verdict: Verdict? = none,
  pub readonly outcomes: List<Outcome> = [],
  fixed_season: Season?,
  rng: Rng,
}

// Without a `fixed_season`, each tree gets a season at random.
pub fn App.new(take trees: Frozen<Guide>, fixed_season: Season?, seed: Int) -> App {
  var rng = random.new(seed)
  App { round: deal(trees, fixed_season, edit rng), fixed_season, rng }
}

// Each draw ignores the earlier ones, so that they give no clue to it.
fn deal(take trees: Frozen<Guide>, fixed_season: Season?, edit rng: Rng) -> Round {
  season = fixed_season else Season.all[rng.below(Season.all.size)]
  hidden = rng.below(trees.species.size)
  Round.new(trees, season, hidden, edit rng)
}

// Acts on the line that has been typed.
pub fn App.submit(edit self) {
  // A tree is named once. Its verdict can't be improved after the answer has been shown.
  claim if old @verdict is not none { identical(self, old self) }

  if @verdict is not none or @typed.is_blank() { return }

  typed = replace(edit @typed, "")
  match request.understand(@round.guide, typed) {
    :exact(:feature(at)) | :partial(:feature(at)) => @inspect(at)
    :exact(:species(at)) => @name_tree(at)
    // Naming ends the round, so part of a name only fills in the rest.
    :partial(:species(at)) => {
      @typed = @round.guide.species[at].name()
      @reply = :confirm(at)
    }
    :ambiguous(topics) => @reply = :ambiguous(topics)
    :unknown => @reply = :unknown(typed)
  }
}

fn App.inspect(edit self, feature: Size) {
  @reply = :looked(feature, @round.inspect(feature))

  // The guide next opens at this feature. The features are its first pages.
  @guide_page = feature
}

fn App.name_tree(edit self, species: Size) {
  verdict = @round.name(species)
  @outcomes.push(verdict.outcome)
  @verdict = verdict
}

pub fn App.next_tree(edit self) {
  @round = deal(@round.guide, @fixed_season, edit @rng)
  @reply = :welcome
  @verdict = none
}

pub fn App.tally(self, outcome: Outcome) -> Int { @outcomes.count(each => each == outcome) }
