// The screen on which the learner inspects the tree: her notes, the last reply, and a line to type
// on.
import extra/term_ui as ui
import extra/tui { Run }
import ./app { App, Reply }
import ./coach { Hint }
import ./phrases { caution, faint, run, strong }
import ./picture
import ./round { Round }
import ./wording

// How many of an ambiguous request's meanings are spelled out.
const max_choices = 5

// The picture is left out if it would squeeze the notes below this.
const min_notes_columns = 48

pub fn show(edit app: App) {
  ui.with_size((columns, _) => ui.row(height: :fill, () => {
    has_picture = columns >= min_notes_columns + picture.columns
    notes(app.round, app.gaps, if has_picture { columns - picture.columns } else { columns })
    if has_picture { picture.show(app.round.season) }
  }))

  ui.column(
    height: :fixed(3),
    padding: (2, 0),
    () => ui.styled_text(reply_runs(app.round, app.reply, app.typed)),
  )
  ui.panel("Inspect a feature, or name the tree", padding: (1, 0), () => {
    if ui.text_input("request", edit app.typed, placeholder: "type here, then press Enter") {
      app.submit()
    }
  })

  if not app.typed.is_empty() and ui.is_pressed(:escape, help: "clear") { app.typed.clear() }
}

fn notes(round: Round, gaps: [Bool], columns: Int) {
  features = round.guide.features
  name_width = phrases.name_column(features.map(feature => feature.name()), columns)
  ui.panel("Your notes on a tree in {round.season.name}", width: :fill, padding: (1, 0), () => {
    ui.scroll_list("notes", features.size, takes_focus: false, at => ui.row(gap: 2, () => {
      feature = features[at]
      width: ui.Length = :fixed(name_width)
      if round.observations.first_where(seen => seen.feature == at) is some(seen) {
        ui.text(feature.name(), width: width)
        ui.text(phrases.form_text(seen), style: strong, width: :fill)
      } else if not feature.is_visible_in(round.season) {
        ui.text(feature.name(), style: faint, width: width)
        ui.label("not in {round.season.name}", style: faint)
      } else if gaps[at] {
        ui.text(feature.name(), style: faint, width: width)
        ui.label("no data", style: faint)
      } else {
        ui.text(feature.name(), width: width)
        ui.label("?")
      }
    }))
  })
}

fn reply_runs(round: Round, reply: Reply, line: Str) -> List<Run> {
  trees = round.guide
  match reply {
    :welcome => [
      run(
        "It's {round.season.name}, and there's a tree that you don't know. "
          + "What would you look at first? (Enter ? for a hint.) Name it when nothing else could fit."
      ),
    ]
    :looked(feature, :seen(seen)) => [
      run(phrases.observation_text(trees, seen), strong),
      if seen.form is none {
        run("\nThat rules nothing out.")
      } else {
        run("\n{trees.features[feature].tip}", faint)
      },
    ]
    :looked(at, :out_of_season) => {
      feature = trees.features[at]
      [
        run(
          "You can't see the {feature.name()} in {round.season.name}, only {phrases.when_visible(feature)}.",
          caution,
        ),
      ]
    }
    :hint(hint) => hint_runs(round, hint)
    :confirm(at) => {
      name = trees.species[at].name()
      if line == name { [run("Press Enter again to name it {name}.", caution)] } else { [] }
    }
    :ambiguous(topics) => {
      var choices = topics.first_items(max_choices).map(topic => "{topic.title(trees)}")
      if topics.size > max_choices { choices.push("another") }
      [run("Do you mean {wording.series(choices, "or")}?", caution)]
    }
    :unknown(typed) => [run("The guide has no feature or species called \"{typed}\".", caution)]
  }
}

fn hint_runs(round: Round, hint: Hint) -> List<Run> {
  fitting =
    run("{hint.fitting} species {if hint.fitting == 1 { "fits" } else { "fit" }} your notes. ")
  at = hint.feature else return [
    fitting,
    run("No look in {round.season.name} can rule out more, so name the tree.", strong),
  ]

  feature = round.guide.features[at]
  [fitting, run("Try the {feature.name()}.", strong), run("\n{feature.tip}", faint)]
}
