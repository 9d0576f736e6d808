# Ask About the Tree
This is a terminal quiz that teaches beginning naturalists what to look at first. A tree is hidden, and you type what you'd inspect, such as `bark`, `leaf edge` or `buds`. The season limits what you can see, and trees of one species vary. When you name the tree, you're shown the lookalikes that you didn't rule out, the observation that would separate each, and how well you chose your looks.

## How to play
Build the program, and start it:

    stet build
    tmp/main --season winter --seed 3

`--season` keeps you in one season, and `--seed` gives the same trees each time. Leave them out to get trees and seasons at random.

The screen shows your notes, with a row for each *feature* of the tree. Type a feature and press Enter to see which *form* it takes on this tree. Each feature that you inspect counts as one *look*. Tab opens the field guide, which says which species can have each form. In this round, what you type is on the left, and the reply is on the right:

    buds         buds: plump and green
                 Look at the last few buds on a twig.
    leaf edge    You can't see the leaf edge in winter, only in spring, summer or autumn.
    branching    branching: opposite
                 See whether the side shoots come in facing pairs or take turns.

Now enter `Norway maple` to name the tree, and you get the verdict:

    Accepted, but it was a guess. It was Norway maple.
    You took 2 looks. Par was 3.

    1 lookalike wasn't ruled out.

    Look at the bark. On this tree: ridged
      Sycamore  smooth or scaly

    Your looks, starting from 16 species:
       3 left  buds: plump and green  best
       2 left  branching: opposite  best

    The coach's route:
       3 left  buds: plump and green
       2 left  branching: opposite
       1 left  bark: ridged

    Best first look in winter: buds, which leaves 2.9 species on average.

The name was right, but a sycamore would have looked the same so far, so it's a guess. Had you entered `bark` before the name, the verdict would have been "Identified!". If nothing in season tells the tree from another species, either name is accepted. The score, at the top of the screen, counts the trees that you identified, guessed and got wrong.

| Key | What it does |
|-|-|
| Enter | Inspects the feature that you typed, or names the tree. Part of a name will do |
| `?`, then Enter | Gives a hint. So do `hint` and `help`, unless that's a name in the table |
| Tab | Opens or closes the field guide. Up and Down choose a page, and Left and Right scroll it |
| Esc | Clears the line |
| Page Up, Page Down | Scroll long notes or a long verdict |
| n | After a verdict, brings the next tree |
| Ctrl-Q or Ctrl-C | Quits |

## Your notes
Until you inspect a feature, its row says one of these:

| Row | What it means |
|-|-|
| `?` | A look might show you a form |
| `no data`, faint | The table has a gap here, so a look would only answer "no data for this tree" |
| `not in winter`, faint | It can't be seen this season, data or no data |

A row that says `no data` isn't a look, and costs nothing. You can still ask for it, and that counts like any other look.

The notes never give the tree away, so a row says `no data` just when every species that could have given your notes has that gap. Such a species has each form that you saw, and no data where you found none. An empty column says so from the start. A gap in just some species says `?` until your looks have narrowed the tree to those, so a `?` can still turn out to have no data. The look then says so, and rules nothing out. Neither a hint nor the coach's route takes a row that says `no data`, though they can take such a `?`.

## Hints and par
A hint says how many species fit your notes, and gives the best next look: the one that would leave the fewest on average. When no look could rule out more, it tells you to name the tree.

The *coach* is the part of the program that gives the hints. In the verdict, it marks each of your looks by what you knew before it, and not by how it turned out:

| Mark | What it means |
|-|-|
| `best` | It was the best next look, or as good |
| `better: buds` | It might have helped, but the buds would have left fewer on average |
| `wasted` | It couldn't have ruled anything out, as when its row said `no data` |

The coach's route is the looks that following the hints would have taken on this very tree, and par is their number. A tree is on par if you identify it with no hint, in no more looks than par.

## Your own trees
Sixteen trees of Britain and northern Europe are built in, with simplified descriptions. To change them, save the table, edit it in a spreadsheet or a text editor, and pass it back:

    tmp/main --print-table > mine.csv
    tmp/main mine.csv

A table has a column for each feature and a row for each species:

    species,bark / trunk,buds
    (seasons),all,autumn winter
    (tip),Look at chest height.,
    (forms),smooth / ridged / scaly,sooty black / plump and green
    Ash,smooth / ridged,sooty black
    Rowan / Mountain ash,smooth,?

- There's one heading row, at the top. A species' row is refused as a second one if its first cell has the name `species` or a name of the first heading, or if each of its other cells has a name of some feature.
- A `/` or the word `or` separates the forms that a species can have.
- In a heading or a species' name, a `/` gives other names that can be typed, unless it's inside a pair of round brackets, as in `leaf (upper/lower side)`. There, `or` and `and/or` are part of the name, as in `Small- or large-leaved lime`.
- A form with a comma, a semicolon or a line break between its words is refused, so write `smooth / scaly` or `long and pointed`. Names, headings, tips and seasons may have them.
- `?`, an empty cell, `unknown`, `not known` or `not recorded` is missing data, which never rules a species out. Write it alone, since a remark beside it, as in `n/a - evergreen`, is refused.
- A row with a name and only empty cells is refused, since it may be a section's title. For a species with no data at all, put `?` in a cell.
- Forms are compared as they're spelled, apart from case, extra spaces and invisible characters.
- The `(forms)` row lists the forms that each feature may have, written as in a species' cell. A species with any other form is refused, so add a new form there first. Missing data is always allowed, and an empty cell or a `?` in this row leaves its feature unchecked. A listed form that no species has is never shown.
- The `(seasons)`, `(tip)` and `(forms)` rows are optional, and can be anywhere below the headings. List a feature's seasons one by one, as in `autumn winter` or `spring, summer or autumn`, and not as a range. Leave out the field guide's `in`, since `in autumn or winter` is refused. A feature with `all`, `all year` or no seasons can be seen all year.

## Limits
- Without a `(forms)` row, any other wording is taken as a form, just as it's spelled, so `double toothed` and `double-toothed` rule each other out. A feature's page in the field guide shows any that were spelled in two ways. The built-in table has the row, so a printed copy is checked from the start.
- Without a `(forms)` row, a control character makes a new form, and `İ` and `ß` don't match their other case.
- `NA` with a remark and nothing to set it off, as in `NA evergreen`, is taken as a form, since it's a word in some languages.
- A `-` is missing data, even in a column of `+`, so write `yes` and `no`.
- Names can't differ only in a symbol, such as `♂` and `♀`.
- `/` and `or` always split a cell's forms, so write `0.5 inch` for `1/2 inch`.
- A real species' row can be taken for headings, by the rule above about a second heading row, as `Hawthorn,thorns` is under `species,thorns`. Reword it, as in `Hawthorn,thorny`.
- Commas in the headings of a semicolon table can make it be misread, so avoid them. So can semicolons in the headings of a comma table, or either in those of a table with tabs.
- With the built-in table, `tree shape` spends a look on `leaf shape`, since `tree` is passed over, as it is in `is it an ash tree?`.
- The typed line needs a terminal of seven rows, and the whole score needs about 50 columns. At 40 columns, a long reply is cut short.
- On 2,000 species by 50 features, a hint or a verdict comes within a second. The time grows with the number of forms, so with more than about a dozen in every cell, a verdict can take longer.

## What's proved
The compiler proves these rules for every input. They're about what the quiz works out, and not about how the screen draws it. They cover the calls that return, so they don't rule out a panic.

**The quiz** keeps these rules on any table that has been read:
- A species is ruled out just when you've observed a form that it can't have. Missing data, on either side, rules out nothing.
- The hidden tree is never ruled out, and its name is always accepted. A name that your observations rule out is never accepted.
- You can observe just the features that are in season, and looking doesn't change the tree.
- A name is accepted just when nothing that can be seen this season would rule it out. If your notes had already ruled it out, the verdict has one of them that does.
- The verdict has every lookalike that you didn't exclude, once each, and no others. The observation given for each does rule it out, and is one for this season if there is one. None is given only if no feature would do.
- Of the observations that could be given, it's the one that excludes the most lookalikes, and a tie goes to the earlier column.
- An accepted name counts as identified just when no remaining lookalike could be excluded this season.
- A line that's understood as a feature inspects that feature, and one that's understood as a species' whole name is judged and scored, once. Any other leaves the tree, the notes and the score as they were.

**Your notes** are right about missing data:
- A feature counts as `no data` just when it's missing for every species that could have given your notes.
- A look at such a feature never shows a form.

**The coach** keeps the rules below. In them, a look's *average* is the coach's figure for how many species it would leave. A look is *useless* if it couldn't rule out any species that your notes allow, or if its feature counts as `no data`.
- The coach finds a best first look whenever a feature is in season. It's the one in season with the lowest average, and a tie goes to the earlier column.
- A hint gives the number of species that your notes allow. Its look is in season, not yet inspected and not useless, and no other such look has a lower average. A tie goes to the earlier column. It tells you to name the tree just when there's no such look.
- Neither a hint nor the coach's route takes a feature that counts as `no data`, given the notes before that look.
- Following a hint uses up a feature, so the hints come to an end. Any name that your notes then allow is an identification.
- A hint is worked out from the table, the season and your notes alone. Asking changes neither the tree nor the notes.
- The verdict has each of your looks, in order. One is `wasted` just when it was useless, given the notes that you had before it.
- The coach calls any other look `best` just when it's as good as the best next look, and otherwise names that look.
- The count of trees on par rises just when a tree is identified, with no hint on that tree, in no more looks than the coach's route has.

**The tree** stays hidden:
- It's looked at or judged only when you enter a line. That includes the looks on the coach's route.
- Suppose that two trees have looked alike so far, and you enter the same line for each. Unless it names the tree, or is a look that shows a difference, you get the same reply, notes and score for both, and the same features count as `no data`.

**The table's reader** keeps these rules:
- In a table that's accepted, no form is empty, has a `?`, a `？`, a `,` or a `;`, or is one of the words for missing data. A cell that's just such a word is read as missing. Every feature has a season.
- A cell that's read as forms has all of the parts that it was split into, and no others.
- A species' row adds that species, with each cell under its own feature. A row of the wrong width is refused, unless it's empty.
- Where the `(forms)` row lists a feature's forms, no species is read with any other, whether it's above that row or below it. That check refuses a species for nothing else, so missing data always passes it.
- The `(forms)` row lists just the forms in its cells, and changes no feature or species. No other row changes the list.
- A table is accepted only if it was read to its end, and no row was found to have a mistake.

## What's only tested
The rest is tried on examples and on generated inputs, and isn't proved.

**Reading a table** is mostly tested. A reader that refused every table, or took every cell as missing, would meet the proved rules too.
- Tests show that a good table is read in full and handed to the quiz. Generated tables are written in varied spellings and layouts, and rounds on them are compared with a plain model. That covers parsing the CSV, telling a species' row from the others, and reading the right seasons.
- Every set of seasons is read back from a list such as `spring, summer or autumn`, or from `all year`.
- Tidying a cell, splitting it, dropping its punctuation and the list of words for missing data are tested. Invisible characters change nothing, and neither punctuation nor a remark turns missing data into a form, apart from the limit on `NA` above. A list gives just its forms or is refused, in each of the styles that are tried. A line break is refused just when it's inside a form, and a name stays whole inside its brackets and across an `or`.
- The `(forms)` row doesn't change play. Generated tables, and the built-in one, give the same guide with the row as without it.
- Each kind of mistake is refused. Slips in a species' row of a generated table have to be reported at their line, as do a form that isn't listed, a second heading row, a section's title, and a mislabelled or repeated row about the features, such as a second `(forms)` row.

**Parts of the coaching** are tested. On generated tables, the hints, the marks, the route and the trees on par are compared with a slow model that tries every tree. Only tests show these things:
- The averages are worked out and compared correctly, and the number of species left after each look is right.
- The verdict gives the coach's best first look, and has the right one of `best` and `better` for each of your looks.
- The coach's route is the one that the hints would take.

**The screens** are tested.
- They don't give the tree away. The same keys are pressed for trees that differ only in what wasn't inspected, in every season, and the text, styles and cursor have to match.
- On generated tables, the rows that say `no data` are compared with a slow model that tries every tree.
- Every lookalike is shown under its observation, and each count of the score under its own name. The notes and the field guide's pages match the table. Forms stay in view beside long names, from 40 columns up.

**The program as a whole** is tested.
- Tests cover understanding what you type, drawing trees evenly, the command line and the round shown above.
- The built program is played on a real terminal, including on tables of 2,000 species. With a route of 50 looks, each hint and the verdict have to come within a second.

A table that has been read has a species, and each species has a name and a cell for each feature. That's checked at run time wherever the compiler can't prove it. The built-in descriptions haven't been checked by a botanist.
