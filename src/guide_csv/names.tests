import random { Rng }
import ../guide_csv { read }
import ../helpers/writing { one_of, plain_joints }

// Returns a remark in round brackets, which has choices in it and may hold other remarks.
fn some_remark(depth: Size, edit rng: Rng) -> Text {
  words = List.filled_by(1 + rng.below(3), _ => {
    if depth > 0 and rng.below(3) == 0 { some_remark(depth - 1, edit rng) } else { "côté" }
  })

  "({words.join(plain_joints[rng.below(plain_joints.size)])})"
}

test "a species or a feature has just the names that were written, each one whole" (seed: Int) {
  var rng = random.new(seed)

  // A bracket that has no partner doesn't hold anything together, and nor do words that only
  // start or end as "and/or" does.
  unpaired = each("", " (", ")")
  names = List.filled_by(1 + rng.below(3), at => {
    var name = "{one_of(["name", "oregon", "orégon", "or2"], edit rng)} {at}"
    for _ in 0..rng.below(4) {
      name.add(match rng.below(4) {
        0 => unpaired
        1 => one_of([" more", " and", " upland", " éand"], edit rng)
        2 => one_of([" or less", " OR less", " and/or less", "-And/Or-less"], edit rng)
        else => " {some_remark(2, edit rng)}"
      })
    }

    name
  })

  cell = names.join(one_of(["/", " / "], edit rng))
  expect read("tree,bark\n{cell},smooth").species[0].names == names
  expect read("tree,{cell}\nAsh,smooth").features[0].names == names
}

test "only the slash of a whole and/or is part of a name" {
  (cell, names): (Str, List<Text>) = each(
    ("upland/or not", ["upland", "or not"]),
    ("this and/other", ["this and", "other"]),
    ("this and / or that", ["this and", "or that"]),
    ("this/and/or/that", ["this", "and/or", "that"]),
  )
  expect read("tree,bark\n{cell},smooth").species[0].names == names
}
