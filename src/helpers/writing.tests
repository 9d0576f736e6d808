// Writing tables as people might, and finding what the reader says of them.
import random { Rng }
import ../guide_csv

// Each of these is missing data alone, and is refused beside a form. An empty cell is missing data
// too, but it isn't here, since "smooth /" is just a form with a stray slash.
pub const ways_to_say_missing: [Str] = [
  "?", "-", "--", "–", "—", "N/A", "n / a", "#N/A", "n.a.", "NA", "No data", " no  data", "Unknown",
  "Not known", "not known", "not recorded", "(Not recorded)",
]

// Each of these separates two forms.
pub const plain_joints: [Str] = ["/", " / ", " or ", " and/or "]

pub fn one_of(choices: [Str], edit rng: Rng) -> Text { choices[rng.below(choices.size)] }

// Returns the message that the table is refused with, or else "accepted".
pub fn refusal(table_text: Str) -> Text {
  _ = guide_csv.read(table_text) catch e { return e.message() }
  "accepted"
}
