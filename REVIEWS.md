# Reviews

## 2027-01-07, at 6a012f3
I played the built program on a terminal. On 120 random tables with gaps and ties, 240 rounds agreed with a model of my own on the `no data` rows, hints, marks, par, the outcome and the number of lookalikes. I also tried odd cells and headings, other encodings and separators, a table cut short or pasted twice, loosely worded requests, repeated keys, scrolling and resizing. On 2,000 species by 50 features, with up to 30 forms in a cell, loading took about 2 s, and a hint or a verdict under a second. Nothing panicked.

### Bugs, worst first
**1. Missing data with a remark beside it becomes a form, and rules the species out.** Run this table with `--season autumn --seed 2`, and enter `leaf colour` and `Holly`:

    species,leaf colour
    Beech,copper
    Holly,n/a - evergreen

- Right answer: the table is refused at line 3, as it is with `n/a (evergreen)`. NOTES.md says that `n/a` is missing data, and that a cell is refused if it has missing data or a `?` beside a form. SPEC.md says that missing data never excludes a species.
- What it did: it accepted the table, and scored the name wrong: "Not this time. It was Beech. You had already ruled out Holly (n or a - evergreen) when you saw leaf colour: copper." With `--seed 1`, the look shows a form that nobody wrote, `a - evergreen`.
- `n/a: evergreen`, `evergreen - n/a`, `yellow [unknown]`, `yellow - not recorded` and `yellow？` (a full-width question mark) rule Holly out too. A `(forms)` row for the feature catches the first cell, so it takes a table without one.

**2. Headings that differ in a symbol are taken for the same name (minor).**

    species,♂ catkins,♀ catkins
    Hazel,long,tiny
    Alder,long,cones

- Right answer: the table is played, with two features. NOTES.md compares names "ignoring case and punctuation", and elsewhere tells symbols from punctuation. These two are botany's usual signs for male and female.
- What it did: it exited with 1 and `line 1: "♀ catkins" is already the name of a feature or a species`. In a table with just the `♂ catkins` column, entering `♀ catkins` spends a look on the male ones.

### For the owner to decide
README.md or NOTES.md names each of these gaps, apart from the last. I tried them all, and each could hurt a user.
1. **Should a list that shares a word be refused?** With Sycamore as `5 lobes` and Maple as `5 or 7 lobes`, Maple's forms are `5` and `7 lobes`. The verdict says "You had already ruled out Maple (5 or 7 lobes) when you saw leaf: 5 lobes." `more or less round` and `smooth w/ lenticels` are also split without warning.
2. **Should two spellings of a form get a warning?** With no `(forms)` row, `double toothed` rules out `double-toothed`, and a fair name is scored wrong.
3. **Should `-` be missing data in a column that has `+`?** With thorns as `+` for Hawthorn and `-` for Beech, she can see `thorns: +`, name Beech, and be told "Identified!". The look is marked `wasted`.
4. **Should every gap of the hidden tree say `no data`, as the last ticket asks?** With the built-in table and `--season autumn --seed 10`, the fruit's row says `?`, and she spends a look to find no data. Saying so would give away Wild cherry. This is NOTES.md's first open question.
5. **Should a hint pass over a row that says `no data`?** Take `species,bark,scent,buds`, `Ash,smooth,?,black`, `Elm,?,sweet,brown`, `Lime,?,sour,brown` and `Oak,?,musty,brown`, with `--season winter --seed 2`. After `bark`, the scent's row says `no data`, and a hint says "Try the scent." This is the second open question.
6. **Should a doubtful separator be refused?** A table with tabs, the headings `name, latin, family` and `bark`, and names such as `Ash, Fraxinus, Oleaceae`, is played without warning as if its features were `latin` and `family bark`.
7. **Should more wordings be understood?** With the built-in table, `leaf margin`, `branches` and `berry` are all unknown, though it has the names `leaf edge`, `margin`, `branching` and `berries`. They cost no look.
