// The rule for missing data, which would rule a species out if it were taken as a form. Alone in a
// cell, it's read as missing. Beside anything else, it's refused. All text here has been folded.
import unicode
import ../wording

// These mean missing data wherever they stand. They're written as `bare` leaves them.
const phrases = ["nodata", "notknown", "notrecorded", "unknown"]

// This is "NA" or "n/a". It isn't one of the phrases, since it's an ordinary word in some
// languages, as in "pale na spodzie".
const abbreviation = "na"

// For claims: whether this is what `bare` leaves of missing data.
pub spec fn is_bare_missing_data(letters: Str) -> Bool {
  letters.is_empty() or letters == abbreviation or phrases.has(letters)
}

// Whether the text is missing data and nothing more: just punctuation, such as "?" or a dash, or
// else a phrase or the abbreviation, however it's punctuated.
pub fn means_missing(text: Str) -> Bool {
  letters = bare(text)
  letters.is_empty() or is_phrase_or_abbreviation(letters)
}

// Whether missing data or a doubt is anywhere in the parts of a cell.
pub fn mentions_missing(parts: [Text]) -> Bool {
  if parts.any(part => has_question_mark(part) or means_missing(part)) { return true }

  // Finding the words is slow, and few cells even have the letters.
  if not has_the_letters(parts) { return false }

  // It may be a word, as in "colour unknown", or a remark, as in "NA - evergreen". It may also span
  // two of either, as in "not known yet" or "n/a evergreen".
  words = bare_words(parts)
  remarks = bare_remarks(parts)
  words.any(word => phrases.has(word))
    or remarks.any(remark => is_phrase_or_abbreviation(remark))
    or spans_two(words)
    or spans_two(remarks)
}

fn is_phrase_or_abbreviation(letters: Str) -> Bool {
  letters == abbreviation or phrases.has(letters)
}

fn has_question_mark(text: Str) -> Bool { text.contains("?") or text.contains("？") }

fn has_the_letters(parts: [Text]) -> Bool {
  letters = parts.join("").bytes.filter(byte => byte.is_letter())
  letters.contains(abbreviation) or phrases.any(phrase => letters.contains(phrase))
}

// Whether two pieces in a row make a phrase or the abbreviation. A stray "NA" between them doesn't
// keep them apart.
fn spans_two(pieces: [Text]) -> Bool {
  var previous: Str? = none
  for piece in pieces {
    if piece == abbreviation { continue }
    if previous is some(start) and is_phrase_or_abbreviation(start + piece) { return true }
    previous = piece
  }

  false
}

fn bare_words(parts: [Text]) -> List<Text> {
  var words = List<Text>()
  for part in parts {
    for word in unicode.split_where(part, char => separates_words(char)) {
      push_bare(edit words, word)
    }
  }

  words
}

// An apostrophe doesn't, so the French "n'a pas" has no "n/a" in it.
fn separates_words(char: Char) -> Bool { wording.ends_word(char) and char is not '\'' | '’' }

// A remark is a part, or a stretch of one that punctuation sets off. A hyphen does that only with a
// space on each side, as in "NA - evergreen", since otherwise it joins words, as in "Na-rich".
fn bare_remarks(parts: [Text]) -> List<Text> {
  var remarks = List<Text>()
  for part in parts {
    for stretch in part.split_text(" - ") {
      for remark in unicode.split_where(stretch, char => sets_off_remark(char)) {
        push_bare(edit remarks, remark)
      }
    }
  }

  remarks
}

fn sets_off_remark(char: Char) -> Bool {
  char is ',' | ';' | ':' | '(' | ')' | '[' | ']' | '–' | '—'
}

// Adds what `bare` leaves of the text, if it leaves anything.
fn push_bare(edit pieces: List<Text>, text: Str) {
  letters = bare(text)
  if not letters.is_empty() { pieces.push(letters) }
}

// Drops spaces and punctuation. Symbols stay, since "+" can be a form.
pub fn bare(text: Str) -> Text {
  unicode.split_where(text, char => char.is_space() or is_punctuation(char)).join("")
}

// The minus sign counts, since it passes for a dash, and so do control characters.
fn is_punctuation(char: Char) -> Bool {
  kind = unicode.category(char).label
  kind.starts_with("P") or kind == "Cc" or char == '\u{2212}'
}
