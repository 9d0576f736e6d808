// Splits a heading, or a species' first cell, into the names that can be typed for it.
import unicode
import ../wording

// Splits a tidied cell, such as "bark / trunk", into its names. Nothing is split inside a pair of
// round brackets, as in "leaf (upper/lower side)".
pub fn split_names(cell: Str) -> List<Text> {
  var text = "", done = 0
  for (start, end) in outer_brackets(cell) {
    text.add(name_per_line(cell[done..start]) + cell[start..end])
    done = end
  }

  trimmed_lines(text + name_per_line(cell[done..]))
}

// Returns where each pair of round brackets starts and ends, apart from those inside another pair.
fn outer_brackets(text: Str) -> List<(Size, Size)> {
  var open = List<Size>(), pairs = List<(Size, Size)>()
  for at, byte in text.bytes {
    if byte == '(' { open.push(at) }
    if byte == ')' and open.pop() is some(start) {
      while pairs.last() is some((inner, _)) and inner > start { _ = pairs.pop() }
      pairs.push((start, at + 1))
    }
  }

  pairs
}

// Puts a line break for each / but that of an "and/or". A tidied cell has none of its own.
fn name_per_line(text: Str) -> Text {
  pieces = text.split('/').list()
  var lines = ""
  for at, piece in pieces {
    if at > 0 {
      lines.add(if is_and_or(pieces[at - 1], piece) { "/" } else { "\n" })
    }

    lines.add(piece)
  }

  lines
}

// Whether the words that touch a / are "and" before it and "or" after it.
fn is_and_or(before: Str, after: Str) -> Bool {
  (_, left) = unicode.split_suffix_where(before, char => not wording.ends_word(char))
  (right, _) = unicode.split_prefix_where(after, char => not wording.ends_word(char))
  left.equals_no_case_ascii("and") and right.equals_no_case_ascii("or")
}

pub fn trimmed_lines(text: Str) -> List<Text> {
  text.split('\n').map(line => "{line.trim()}").filter(line => not line.is_empty())
}
