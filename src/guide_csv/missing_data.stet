// Spots missing data in a cell.
import unicode
import ../wording

// Taken as a form, any of these would let missing data rule a species out. They're written as
// `bare` leaves them, so the first is also "?" or a dash, and the second is "n/a".
pub const words_for_missing = ["", "na", "nodata", "notknown", "notrecorded", "unknown"]

pub fn means_missing(text: Str) -> Bool {
  letters = bare(text)
  words_for_missing.any(each => each == letters)
}

// Whether a word for missing data is inside a part, as in "smooth (unknown)" or "not known yet", or
// was cut in two, as "n/a" is.
pub fn has_missing_word(parts: [Text]) -> Bool {
  // Finding the words is slow, and few cells even have the letters.
  letters = parts.join("").bytes.filter(byte => byte.is_letter())
  if not words_for_missing.any(each => not each.is_empty() and letters.contains(each)) {
    return false
  }

  // "na" is an ordinary word in some languages, so it counts only as a whole remark.
  text = parts.join(", ").replace(" - ", ", ")
  words = wording.key_words(text).map(word => bare(word)).filter(word => word != "na")
  remarks = unicode.split_where(text, char => is_around_remark(char)).map(remark => bare(remark))
  spells_missing(words) or spells_missing(remarks)
}

fn is_around_remark(char: Char) -> Bool {
  char is ',' | ';' | ':' | '(' | ')' | '[' | ']' | '–' | '—'
}

// Whether one of the bare pieces is a word for missing data, or two in a row make one.
fn spells_missing(take pieces: List<Text>) -> Bool {
  pieces.retain(piece => not piece.is_empty())
  for at, piece in pieces {
    if words_for_missing.has(piece) { return true }
    if at > 0 and words_for_missing.has(pieces[at - 1] + piece) { return true }
  }

  false
}

// Drops spaces and punctuation. Symbols stay, since "+" can be a form, apart from the minus sign,
// which passes for a dash.
pub fn bare(text: Str) -> Text { unicode.split_where(text, char => is_mark(char)).join("") }

fn is_mark(char: Char) -> Bool {
  kind = unicode.category(char).label
  char.is_space() or char == '\u{2212}' or kind.starts_with("P") or kind == "Cc"
}
