import ../guide_csv { read }
import ../helpers/writing { plain_joints, refusal }

pub fn cell_of(text: Str) -> Cell {
  read("tree,bark,buds\nAsh,{text},black\n").species[0].cells[0]
}

test "case, spacing and repeats don't make a new form" {
  cell =
    each("pale grey/scaly", " Pale  Grey / SCALY ", "pale grey or scaly", "pale grey/scaly/Scaly/")
  expect cell_of(cell) == :one_of(["pale grey", "scaly"])
}

test "an accent is the same however it's encoded" {
  expect cell_of("Cafe\u{301} au lait") == cell_of("caf\u{e9} au lait")
}

test "a character that can't be seen isn't a form, or part of one" {
  expect cell_of("\u{200b}") == :missing
  expect cell_of(each("smooth\u{200b}", "smo\u{ad}oth", "\u{200e} smooth")) == cell_of("smooth")
}

test "and/or separates forms" {
  expect cell_of("smooth and/or scaly") == :one_of(["smooth", "scaly"])
}

test "a list that can't be split for sure is refused" {
  cell = each(
    "either smooth or scaly",
    "smooth (or scaly)",
    "smooth (grey/brown)",
    "smooth and / or scaly",
  )
  expect refusal("tree,bark\nAsh,\"{cell}\"")
    == "line 2: it isn't clear which forms \"{cell}\" lists. Put just a / between them"
}

test "a form with a comma or a semicolon is refused, however it might be meant" {
  cell = each("smooth, scaly or ridged", "smooth, or scaly", "long, pointed", "smooth;", "1,5 cm")
  expect refusal("tree,bark\nAsh,\"{cell}\"")
    == "line 2: \"{cell}\" has a comma, a semicolon or a line break inside a form. "
      + "Put / between forms, or reword a single one"
}

// These are as several keyboards and programs write them.
pub const commas_and_semicolons: [Str] = [",", ";", "，", "、", "；", "،", "؛", "\u{37e}"]
const line_breaks: [Str] = ["\n", "\r\n", "\r", "\u{b}", "\u{c}", "\u{85}", "\u{2028}", "\u{2029}"]

const other_joints: [Str] = [", or ", "; or ", ", and/or ", " and / or ", "/or ", ", / ", " or or "]

type ListStyle = plain | either | commas | semicolons | aside
type Joints = List<u8> where 1 <= it.size <= 3

test "a list is read as just its forms, or else it's refused" (joints: Joints) {
  forms: List<Text> = ["smooth", "pale grey (when young)", "orange", "black and white"]
  all_joints = plain_joints + other_joints + commas_and_semicolons + line_breaks
  chosen = joints.map(joint => all_joints[joint % all_joints.size])
  style = each(ListStyle.all)
  var cell = if style == :either { "either smooth" } else { "smooth" }
  for at, joint in chosen {
    is_last = at == chosen.size - 1
    cell.add(match style {
      :commas if not is_last => ", {forms[at + 1]}"
      :semicolons if not is_last => "; {forms[at + 1]}"
      :aside if is_last => " ({joint.trim_prefix(" ")}{forms[at + 1]})"
      else => "{joint}{forms[at + 1]}"
    })
  }

  trees = read("tree,bark\nAsh,\"{cell}\"") catch _ {
    expect style != :plain or not chosen.all(joint => plain_joints.has(joint))
    return
  }

  expect trees.species[0].cells[0] == :one_of(copy forms[..=chosen.size])
}

type Gap = Int where 0 <= it <= 9

test "a line break is refused inside a form, and means nothing around one" (gaps: List<Gap>) {
  // The gaps are before each word, and after the last. Just two of them are inside a form.
  words = ["pale", "grey", "or", "smooth", "/", "scaly", "and/or", "ridged", "below", ""]
  line_break = each(line_breaks) + each("", " ", "\u{200b}")
  var cell = ""
  for at, word in words {
    cell.add((if gaps.has(at) { line_break } else { " " }) + word)
  }

  text = "tree,bark\nAsh,\"{cell}\""
  if gaps.has(1) or gaps.has(8) {
    expect refusal(text).ends_with("Put / between forms, or reword a single one")
  } else {
    expect read(text).species[0].cells[0]
      == :one_of(["pale grey", "smooth", "scaly", "ridged below"])
  }
}
