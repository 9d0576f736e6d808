// Reads a cell as a list of forms, or as missing data.
import unicode
import ../guide { Cell, Forms }
import ../wording { folded }
import ./missing_data { bare, is_bare_missing_data, means_missing, mentions_missing }
import ./mistakes { Mistake }

// The harm: missing data, a doubt or a list that's taken as a form, and so rules species out.
pub spec fn is_data(cell: Cell) -> Bool {
  match cell {
    :missing => true
    :one_of(forms) => every form in forms {
      not form.is_empty()
        and not form.contains("?")
        and not form.contains("？")
        and not is_bare_missing_data(bare(form))
        and not form.chars.any(char => char is ',' | ';')
    }
  }
}

pub fn read_cell(cell: Str) -> Cell {
  spec written = alternatives(folded(cell))
  claim if is_bare_missing_data(bare(folded(cell))) { succeeds and result is :missing }
  claim if succeeds { is_data(result) }

  // No form is lost, which would rule out a species that can have it, and none is made up.
  claim if succeeds and result is :one_of(forms) {
    written.all(form => forms.has(form)) and forms.all(form => written.has(form))
  }

  text = folded(cell)
  if means_missing(text) { return :missing }
  parts = alternatives(text)

  // A species that's "smooth?" or "smooth / unknown" may have any form, or just that one.
  if mentions_missing(parts) { fail Mistake.doubtful_form(wording.tidy(cell)) }

  // "long, pointed" may be one form, and "smooth, scaly" is two.
  if parts.any(part => part.chars.any(char => is_list_mark(char))) or breaks_a_form(cell, parts) {
    fail Mistake.joined_forms(wording.tidy(cell))
  }

  if not is_clear_list(parts) { fail Mistake.unclear_list(wording.tidy(cell)) }

  // Most cells have one form, but a cell of the (forms) row may have thousands.
  forms = if parts.size > 1 { Set.of(parts).into_list() } else { parts }
  if Forms.of(forms) is some(known) { :one_of(known) } else { :missing }
}

// Splits a tidied cell, such as "smooth / scaly" or "smooth or scaly", into its parts.
fn alternatives(cell: Str) -> List<Text> {
  claim every part in result { not part.is_empty() }

  var parts = List<Text>()

  // "and/or" comes first, or its / would leave an "and" and an "or" in the parts.
  for list in cell.split_text(" and/or ") {
    for choice in list.split_text(" or ") {
      for part in choice.split('/') {
        trimmed = part.trim()
        if not trimmed.is_empty() { parts.push(trimmed) }
      }
    }
  }

  parts
}

// Commas and semicolons, including those of East Asian and Arabic keyboards.
fn is_list_mark(char: Char) -> Bool { char is ',' | ';' | '，' | '、' | '；' | '،' | '؛' }

// Whether a line break is inside one of the cell's parts, so that a / there would give other parts.
fn breaks_a_form(cell: Str, parts: [Text]) -> Bool {
  lines =
    unicode.split_where(cell, char => char is '\n'..='\r' | '\u{85}' | '\u{2028}' | '\u{2029}')
  lines.size > 1 and alternatives(folded(lines.join(" / "))) != parts
}

// Whether each part is a whole form, with none of the list's own wording left in it.
fn is_clear_list(parts: [Text]) -> Bool {
  if parts.any(part => has_or(part)) { return false }

  parts.size <= 1 or parts.all(part => {
    not part.starts_with("either ")
      and not part.ends_with(" and")
      and part.count("(") == part.count(")")
      and part.count("[") == part.count("]")
  })
}

const around_words = ascii_set(" ()[]")

fn has_or(text: Str) -> Bool { text.split_in(around_words).any(word => word == "or") }
