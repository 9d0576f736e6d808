// The screen that follows a name: whether it's accepted, and what else the tree could have been.
import extra/term_ui as ui
import extra/tui { Run, Style }
import ./app { Feedback }
import ./coach { Mark, Review, Step }
import ./guide { Guide }
import ./phrases { caution, faint, run, strong }
import ./round { Lookalike, Outcome, Round, Separator, Verdict }

table headline(outcome: Outcome) -> (Str, Style) {
  :identified => ("Identified!", Style { color: :green, bold: true })
  :guessed    => ("Accepted, but it was a guess.", Style { color: :yellow, bold: true })
  :mistaken   => ("Not this time.", Style { color: :red, bold: true })
}

pub fn show(round: Round, feedback: Feedback, had_hint: Bool, columns: Int) {
  Feedback { verdict, review } = feedback
  ui.panel("The tree in {round.season.name}", padding: (1, 0), () => ui.scroll("verdict", () => {
    ui.column(gap: 1, () => {
      (title, style) = headline(verdict.outcome)
      ui.column(() => {
        ui.styled_text([run(title, style), run(" {explanation(round, verdict)}")])
        ui.text(par_text(review, had_hint))
      })

      lookalikes(round, verdict.lookalikes, columns)
      coaching(round, review)
    })
  }))
}

fn explanation(round: Round, verdict: Verdict) -> Text {
  trees = round.guide
  hidden = trees.species[verdict.hidden].name()
  named = trees.species[verdict.named]
  if verdict.named == verdict.hidden { return "It was {hidden}." }
  if verdict.outcome is not :mistaken {
    return "It was {hidden}, but nothing that you can see in {round.season.name} tells this tree "
      + "from {named.name()}, so either name is accepted."
  }

  seen = verdict.overlooked else return "It was {hidden}, not {named.name()}."
  "It was {hidden}. You had already ruled out {named.name()} "
    + "({phrases.cell_text(named.cells[seen.feature])}) when you saw "
    + "{phrases.observation_text(trees, seen)}."
}

fn par_text(review: Review, had_hint: Bool) -> Text {
  "You took {review.looks.size.with_noun("look", "looks")}. Par was {review.par()}."
    + if had_hint { " You had a hint." } else { "" }
}

fn lookalikes(round: Round, all: [Lookalike], columns: Int) {
  if all.is_empty() {
    return ui.text("Your observations ruled out every other species.")
  }

  ui.text(
    "{all.size.with_noun("lookalike wasn't", "lookalikes weren't")} ruled out.",
    style: strong,
  )
  var groups = Map<Separator, List<Size>>()
  for each in all.sorted_by(each => rank(each.separator)) {
    groups.get_or_insert(each.separator, []).push(each.species)
  }

  width = phrases.name_column(all.map(each => round.guide.species[each.species].name()), columns)
  for separator, species in groups {
    ui.column(() => {
      advice(round, separator)
      for at in species { lookalike_row(round.guide, at, separator, width) }
    })
  }
}

// What she could have done comes first.
table rank(separator: Separator) -> Int {
  :this_season(_)  => 0
  :other_season(_) => 1
  :nothing         => 2
}

fn advice(round: Round, separator: Separator) {
  match separator {
    :this_season(seen) => ui.styled_text([
      run("Look at the {round.guide.features[seen.feature].name()}.", caution),
      run(" On this tree: "),
      run(phrases.form_text(seen), strong),
    ])
    :other_season(seen) => {
      feature = round.guide.features[seen.feature]
      ui.styled_text([
        run(
          "No look in {round.season.name} would help. Come back {phrases.when_visible(feature)} "
            + "for the {feature.name()}. On this tree: "
        ),
        run(phrases.form_text(seen), strong),
      ])
    }
    :nothing => ui.text("Nothing in the guide would rule out, in any season:")
  }
}

// Shows a lookalike, and what it would have had instead.
fn lookalike_row(trees: Guide, at: Size, separator: Separator, width: Size) {
  species = trees.species[at]
  ui.row(gap: 2, padding: (2, 0), () => {
    ui.text(species.name(), width: :fixed(width))
    if separator is :this_season(seen) | :other_season(seen) {
      ui.text(phrases.cell_text(species.cells[seen.feature]), style: faint, width: :fill)
    }
  })
}

// Sets the looks that she took beside the coach's, and the best one to start with.
fn coaching(round: Round, review: Review) {
  trees = round.guide
  if not review.looks.is_empty() {
    ui.column(() => {
      ui.text("Your looks, starting from {trees.species.size} species:")
      for (step, mark) in review.looks { step_row(trees, step, [run("  "), mark_run(trees, mark)]) }
    })
  }

  if not review.route.is_empty() and review.route != review.looks.map(((step, _)) => step) {
    ui.column(() => {
      ui.text("The coach's route:")
      for step in review.route { step_row(trees, step, []) }
    })
  }

  if review.first_look is some(look) {
    ui.styled_text([
      run("Best first look in {round.season.name}: "),
      run(trees.features[look.feature].name(), strong),
      run(", which leaves {look.average_left.to_fixed(1)} species on average."),
    ])
  }
}

fn step_row(trees: Guide, step: Step, remark: [Run]) {
  ui.row(gap: 2, padding: (2, 0), () => {
    ui.label("{step.left} left", align: :right, width: :fixed("{trees.species.size} left".size))
    ui.styled_text([run(phrases.observation_text(trees, step.seen))] + remark, width: :fill)
  })
}

fn mark_run(trees: Guide, mark: Mark) -> Run {
  match mark {
    :best => run("best", Style { color: :green })
    :better(at) => run("better: {trees.features[at].name()}", caution)
    :wasted => run("wasted", Style { color: :red })
  }
}
