# Notes

## Rules that must always hold
1. A species is ruled out only by something that I saw and that it can't have. Missing data never rules it out, even with a remark beside it.
2. The tree in front of me is never ruled out, and its own name is always accepted.
3. I never see a feature that's out of season, and a second look shows the same as the first.
4. Another name is accepted just when nothing that can be seen this season would rule it out.
5. When I name the tree, I'm shown every lookalike that I didn't exclude, with an observation that really would separate it. If there's one that I could have made this season, I'm given that.
6. Until I name the tree, the screen tells me nothing about it but what I inspected.
7. A table that can't be understood is refused, with the place of the mistake.
8. Where my table lists a feature's forms, no other form ever reaches the quiz.
9. A table that's accepted with its `(forms)` row plays just as it does without it. The one exception is a heading that misleads the guess at the separator, as README.md's limits say.
10. A hint depends only on the table, the season and my notes. Two trees that have looked alike so far get the same hint, and asking changes neither the tree nor my notes.
11. Whatever I've looked at already, following the hints ends in my being told to name the tree. Any name that my notes then allow is "Identified!".
12. A row of my notes never says `no data` where a look would have shown me a form.
13. A row that says `no data` isn't a look, and rules no species out. Whether I identified the tree comes from the tree and the lines that I entered, whatever the rows say. Only the hints, the marks and par go by those rows.
14. Neither a hint nor the coach's route takes a look whose row says `no data`.

## Other rules
These are the ones that neither SPEC.md nor README.md gives.

### The quiz
- The species, the season and each varying form are drawn evenly, and afresh for each tree, so a species can come up twice running.
- "Indistinguishable" is about the tree in front of her. Where two species overlap in a feature that varies, the other name is accepted if this tree shows a form that both can have, and refused if it shows one that the other can't.
- A feature's seasons hold for every species, so an evergreen's leaves are hidden in winter if the others' are.
- The quiz doesn't say which species are still possible until the tree is named. A hint names no species and no form, apart from any in the tip.
- A long name wraps, so that the forms beside it keep half of the room.
- The score isn't saved.
- The exit code is 1 for a table or a terminal that can't be used, 2 for a wrong command line, 101 if `--print-table` can't write its output, and 130 after Ctrl-C.

### What she types
- A repeated look and a request that's unknown, ambiguous or out of season aren't looks, and cost nothing. A hint isn't a look either.
- A tree is named once. Part of a species' name only fills in the rest, and needs a second Enter.
- A name may be typed in a sentence. One that fits two names, as `is it a tulip tree?` fits Tulip and Tulip tree, is ambiguous.
- `hint` and `help` are read as names are, ignoring case and punctuation, but only as the whole line, and only a whole name in the table takes their place. A `?` has to stand alone, so `Beech?` names the tree.

### The coach
- A look's average is taken over the species that her notes haven't ruled out. Each is equally likely, and so is each of its forms. One with no data for the feature would leave them all. Averages are compared exactly, and a row that says `no data` changes no other look's.
- The best first look is given even if it's useless.
- Being told to name the tree counts as having had a hint.
- The verdict leaves out the coach's route if it's empty, or if she took the same looks in the same order.

### The table
- Besides README.md's words for missing data, there are `n/a`, `NA` and `no data`. All of them count however they're punctuated, and so does punctuation alone, such as `...` or `*`. `missing`, `none` and symbols such as `+` are ordinary forms.
- A cell is refused if it has a `?` or a full-width `？` beside a form, or missing data as whole words beside another word, as in `smooth / unknown` or `not known to peel`. `NA` is refused only where a separator, brackets, a colon or a dash sets it off, as in `NA - evergreen`.
- Characters that can't be seen, such as a zero-width space or a soft hyphen, are dropped from the table and ignored in a typed line, though control characters aren't. A cell with only spaces or dropped characters is empty, so it doesn't make a section's title a species.
- `and/or` separates forms as `or` does. A list that can't be split for sure is refused: one that starts with `either`, one that's split inside brackets, and one with a stray `or` or `and` beside a `/`.
- A comma or a semicolon is refused anywhere in a form, as in `smooth,` or `1,5 cm`, and so are those of East Asian and Arabic keyboards. A line break is allowed around a form, such as after a `/`, and inside the words for missing data.
- Spaces, commas, `;`, `/`, `&` and `+` separate seasons, and one `and` or `or` may stand between two of them. Any other mark or word is refused. `all` and `all year` have to stand alone, and any other wording with `all` is quoted whole when it's refused.
- A row that begins with `seasons`, `tip`, `forms` or `form` without its round brackets is refused, and so is a second copy of any of those rows.
- A form that isn't listed is reported in lower case, at its species' line. Only one mistake is reported, and a species above the `(forms)` row is checked when that row is reached.
- In a name or a heading, pairs of round brackets may be nested, and a bracket with no partner doesn't stop a `/` from separating names. `and/or` is part of a name in any case, but only as whole words with no space at the `/`.
- No two features or species may share a name, ignoring case, punctuation and symbols.
