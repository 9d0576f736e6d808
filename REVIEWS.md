# Reviews

## 2027-01-07, at 6a012f3
I played the built program on a terminal. On 120 random tables with gaps and ties, 240 rounds agreed with a model of my own on the `no data` rows, hints, marks, par, the outcome and the number of lookalikes. I also tried odd cells and headings, other encodings and separators, a table cut short or pasted twice, loosely worded requests, repeated keys, scrolling and resizing. On 2,000 species by 50 features, with up to 30 forms in a cell, loading took about 2 s, and a hint or a verdict under a second. Nothing panicked.

### Bugs, worst first
**1. Missing data with a remark beside it becomes a form, and rules the species out.** Run this table with `--season autumn --seed 2`, and enter `leaf colour` and `Holly`:

    species,leaf colour
    Beech,copper
    Holly,n/a - evergreen

- Right answer: the table is refused at line 3, as it is with `n/a (evergreen)`. NOTES.md says that `n/a` is missing data, and that a cell is refused if it has missing data or a `?` beside a form. SPEC.md says that missing data never excludes a species.
- What it did: it accepted the table, and scored the name wrong: "Not this time. It was Beech. You had already ruled out Holly (n or a - evergreen) when you saw leaf colour: copper." With `--seed 1`, the look shows a form that nobody wrote, `a - evergreen`.
- `n/a: evergreen`, `evergreen - n/a`, `yellow [unknown]`, `yellow - not recorded` and `yellow？` (a full-width question mark) rule Holly out too. A `(forms)` row for the feature catches the first cell, so it takes a table without one.

**2. Headings that differ in a symbol are taken for the same name (minor).**

    species,♂ catkins,♀ catkins
    Hazel,long,tiny
    Alder,long,cones

- Right answer: the table is played, with two features. NOTES.md compares names "ignoring case and punctuation", and elsewhere tells symbols from punctuation. These two are botany's usual signs for male and female.
- What it did: it exited with 1 and `line 1: "♀ catkins" is already the name of a feature or a species`. In a table with just the `♂ catkins` column, entering `♀ catkins` spends a look on the male ones.

### For the owner to decide
README.md or NOTES.md names each of these gaps, apart from the last. I tried them all, and each could hurt a user.
1. **Should a list that shares a word be refused?** With Sycamore as `5 lobes` and Maple as `5 or 7 lobes`, Maple's forms are `5` and `7 lobes`. The verdict says "You had already ruled out Maple (5 or 7 lobes) when you saw leaf: 5 lobes." `more or less round` and `smooth w/ lenticels` are also split without warning.
2. **Should two spellings of a form get a warning?** With no `(forms)` row, `double toothed` rules out `double-toothed`, and a fair name is scored wrong.
3. **Should `-` be missing data in a column that has `+`?** With thorns as `+` for Hawthorn and `-` for Beech, she can see `thorns: +`, name Beech, and be told "Identified!". The look is marked `wasted`.
4. **Should every gap of the hidden tree say `no data`, as the last ticket asks?** With the built-in table and `--season autumn --seed 10`, the fruit's row says `?`, and she spends a look to find no data. Saying so would give away Wild cherry. This is NOTES.md's first open question.
5. **Should a hint pass over a row that says `no data`?** Take `species,bark,scent,buds`, `Ash,smooth,?,black`, `Elm,?,sweet,brown`, `Lime,?,sour,brown` and `Oak,?,musty,brown`, with `--season winter --seed 2`. After `bark`, the scent's row says `no data`, and a hint says "Try the scent." This is the second open question.
6. **Should a doubtful separator be refused?** A table with tabs, the headings `name, latin, family` and `bark`, and names such as `Ash, Fraxinus, Oleaceae`, is played without warning as if its features were `latin` and `family bark`.
7. **Should more wordings be understood?** With the built-in table, `leaf margin`, `branches` and `berry` are all unknown, though it has the names `leaf edge`, `margin`, `branching` and `berries`. They cost no look.

## 2027-01-07, a second review, at eae5c22
The code hasn't changed since the review above, so its findings stand. I played the built program on a terminal, and looked where that review didn't:
- One table below another, titles, section rows, quotes, control characters, case in other languages, and wide text.
- A table reached through a link or a pipe, or replaced during play, and odd command lines. `--print-table` piped into `/dev/stdin` exits with 1 and "can't use the terminal", but `<(tmp/main --print-table)` plays.
- Pasting, suspending and resuming, and four signals, each of which left the terminal's settings as they were. The score added up after 1,000 rounds.
- Tables of other shapes, from 300 species by 300 features to 60,000 by 10. Loading, a hint and a verdict each took under a second. Nothing panicked.

### Bugs, worst first
All three were seen in tables with no `(forms)` row.

**1. A second heading row becomes a species unless it matches exactly, and the rows below it can be misread.** Here one table has been pasted below another, with its columns in a different order. Run it with `--season winter --seed 2`, and enter `bark` and `Beech`:

    species,bark,twigs
    Ash,smooth,hairless
    Oak,ridged,hairless
    species,twigs,bark
    Beech,hairless,smooth

- Right answer: the table is refused at line 4, as it is when the columns are in the same order. NOTES.md says that a second copy of the headings is refused, and so is a table that can't be understood (rule 7). As it's written, Beech has smooth bark, so that look mustn't rule it out.
- What it did: it accepted the table, and scored the name wrong: "Not this time. It was Ash. You had already ruled out Beech (hairless) when you saw bark: smooth." With `--seed 1`, the look shows `bark: twigs`, and the verdict is "It was species."
- `tree,bark,twigs` and `species,bark / trunk,twigs` become species too.

**2. Some forms that differ only in case rule each other out (minor).** Run this Turkish table with `--season winter --seed 2`, and enter `kabuk` and `İğde`:

    species,kabuk
    Ihlamur,İnce
    İğde,ince

- Right answer: the name is accepted. `İnce` is `ince` with a capital, and README.md says that forms are compared apart from case.
- What it did: "Not this time. It was Ihlamur. You had already ruled out İğde (ince) when you saw kabuk: i̇nce."
- The German `weiß` rules out `WEISS` in the same way. Typed in lower case, the name `iğde` is unknown.

**3. A control character makes a new form (minor).** Make a table with `printf 'species,bark\nAsh,smooth\nElm,smooth\032'`, which ends in DOS's end-of-file mark. Run it with `--season winter --seed 2`, and enter `bark` and `Elm`.

- Right answer: the name is accepted, as it is with a zero-width space there, or else the table is refused. NOTES.md says that characters that can't be seen are dropped.
- What it did: "Not this time. It was Ash. You had already ruled out Elm (smooth?) when you saw bark: smooth." NUL and DEL bytes do the same.

### For the owner to decide
README.md names the gaps behind the first three. I tried them all, and each could hurt a user.
1. **Should more words mean missing data?** With no `(forms)` row, `not applicable`, `tbd`, `variable`, and an export's `NaN`, `NULL` and `#REF!` are all forms. Each rules its species out: "You had already ruled out Elm (nan) when you saw bark: smooth."
2. **Should more ways to write a list be refused?** With no `(forms)` row, `smooth` rules out `smooth to ridged`, `smooth | ridged` and `smooth／ridged` (a full-width slash). It also rules out `“smooth / ridged”`, whose forms are read as `“smooth` and `ridged”`, though a list that's split inside round brackets is refused.
3. **Should `or` split a name or a heading?** `Small- or large-leaved lime` is shown as `Small-`. With `English or Pedunculate oak`, the line `English oak` is unknown. The heading `evergreen or deciduous` gives the note `evergreen: deciduous`, and is unknown if it's typed in full. So is `bark / trunk`, which is a page's title in the built-in field guide.
4. **Should a row with no data at all be played?** Take `species,bark`, `Ash,smooth`, `Oak,ridged`, `CONIFERS,` and `Yew,scaly`, with `--season winter --seed 1`. The section's title is the hidden tree, and `bark` and `Ash` give "Identified! It was CONIFERS". In other rounds it's a lookalike that nothing rules out. A title as wide as the table, such as `My trees,January 2027`, is also taken for the headings.
5. **Should `tree shape` inspect the leaves?** With the built-in table and `--season summer --seed 1`, `tree shape` and `shape of the tree` both spend a look on `leaf shape`. She asked for something that the table doesn't have, which otherwise costs nothing.
