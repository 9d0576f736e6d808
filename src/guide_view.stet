// The field guide, with a page for each feature and each species. It never crosses a species off,
// since working that out is the exercise.
import extra/term_ui as ui
import ./app { App }
import ./guide { Guide }
import ./phrases { caution, faint, plain, run, strong }
import ./request
import ./round { Observation, Round }

const scroll_rows = 5

pub fn show(edit app: App, columns: Size) {
  trees = app.round.guide
  topics = request.topics(trees)

  // The borders, the padding and the scrollbar take five columns.
  widest = phrases.widest(topics.map(topic => topic.title(trees)))
  width = min(widest.clamp(12, 25) + 5, columns / 2)
  var page = app.guide_page
  ui.row(() => {
    ui.panel("Field guide", width: :fixed(width), padding: (1, 0), () => {
      page = ui.list("contents", topics.size, page, at => {
        ui.label(
          topics[at].title(trees),
          style: if topics[at] is :feature(_) { caution } else { plain },
        )
      })
    })

    ui.panel(topics[page].names(trees).join(" / "), width: :fill, padding: (1, 0), () => {
      // Each page starts at its top.
      ui.scroll("page {page}", takes_focus: false, () => match topics[page] {
        :feature(at) => feature_page(app.round, at)
        :species(at) => species_page(trees, at, columns - width)
      })
    })
  })

  app.guide_page = page
  if ui.is_pressed(:left) { ui.scroll_by("page {page}", -scroll_rows) }
  if ui.is_pressed(:right, help: "more of the page") { ui.scroll_by("page {page}", scroll_rows) }
}

fn feature_page(round: Round, at: Size) {
  feature = round.guide.features[at]
  ui.text("Seen {phrases.when_visible(feature)}. {feature.tip}", style: faint)
  ui.label("")

  var by_form = Map<Text, List<Text>>(), without_data = List<Text>()
  for species in round.guide.species {
    match species.cells[at] {
      :missing => without_data.push(species.name())
      :one_of(forms) => for form in forms { by_form.get_or_insert(form, []).push(species.name()) }
    }
  }

  // The form that she saw comes first, so that it's in view however long the page is.
  seen = round.observations.first_where(each => each.feature == at)
  for form in by_form.keys().sorted_by(each => not is_form_of(seen, each)) {
    mark = if is_form_of(seen, form) { " (your tree)" } else { "" }
    ui.styled_text([run(form, strong), run(mark, caution), run(": {by_form[form].join(", ")}")])
  }

  if not without_data.is_empty() {
    ui.styled_text([run("no data, so could be any", strong), run(": {without_data.join(", ")}")])
  }
}

fn is_form_of(seen: Observation?, form: Str) -> Bool { seen is some(noted) and noted.form == form }

fn species_page(trees: Guide, at: Size, columns: Int) {
  width = phrases.name_column(trees.features.map(feature => feature.name()), columns)
  for position, cell in trees.species[at].cells {
    ui.row(gap: 2, () => {
      ui.text(trees.features[position].name(), width: :fixed(width))
      ui.text(
        phrases.cell_text(cell),
        style: if cell is :missing { faint } else { strong },
        width: :fill,
      )
    })
  }
}
