// Splits a heading, or a species' first cell, into the names that can be typed for it.
import unicode
import ../wording

// Splits a tidied cell, such as "bark / trunk", into its names. Nothing is split inside a pair of
// round brackets, as in "leaf (upper/lower side)".
pub fn split_names(cell: Str) -> List<Text> {
  var names = List<Str>(), start = 0
  for slash in slashes_outside_brackets(cell) {
    if is_and_or(cell[start..slash], cell[slash + 1..]) { continue }
    names.push(cell[start..slash])
    start = slash + 1
  }

  names.push(cell[start..])
  names.filter(name => not name.is_blank()).map(name => "{name.trim()}")
}

// Returns where each / is, apart from those inside a pair of round brackets. A bracket may have no
// partner, so a slash is dropped only once its pair closes.
fn slashes_outside_brackets(text: Str) -> List<Size> {
  var slashes = List<Size>(), open_brackets = List<Size>()
  for at, byte in text.bytes {
    if byte == '/' { slashes.push(at) }
    if byte == '(' { open_brackets.push(at) }
    if byte == ')' and open_brackets.pop() is some(open) {
      while slashes.last() is some(slash) and slash > open { _ = slashes.pop() }
    }
  }

  slashes
}

// Whether the words that touch a / are "and" before it and "or" after it.
fn is_and_or(before: Str, after: Str) -> Bool {
  (_, left) = unicode.split_suffix_where(before, char => not wording.ends_word(char))
  (right, _) = unicode.split_prefix_where(after, char => not wording.ends_word(char))
  left.equals_no_case_ascii("and") and right.equals_no_case_ascii("or")
}
