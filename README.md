# Ask About the Tree
A terminal quiz for beginning naturalists. A tree is hidden, and you type what you'd inspect, such as `bark`, `leaf edge` or `buds`. The season limits what you can see, and trees of one species vary. When you name it, you're shown the lookalikes that you didn't rule out, the observation that would separate each, and the best thing to look at first.

    stet build
    tmp/main
    tmp/main --season winter --seed 3

| Key | What it does |
|-|-|
| Enter | Inspects the feature that you typed, or names the tree. Part of a name will do |
| Tab | Opens or closes the field guide. Up and Down choose a page, and Left and Right scroll it |
| Esc | Clears the line |
| Page Up, Page Down | Scroll long notes or a long verdict |
| n | After a verdict, brings the next tree |
| Ctrl-Q or Ctrl-C | Quits |

## Your own trees
Sixteen trees of Britain and northern Europe are built in, with simplified descriptions. To change them, save the table, edit it in a spreadsheet or a text editor, and pass it back:

    tmp/main --print-table > mine.csv
    tmp/main mine.csv

A table has a column for each feature and a row for each species:

    species,bark / trunk,buds
    (seasons),all,autumn winter
    (tip),Look at chest height.,
    Ash,smooth / ridged,sooty black
    Rowan / Mountain ash,smooth,?

- A `/` or the word `or` separates the forms that a species can have. In a heading or a species' name, it gives other names that can be typed.
- `?` or an empty cell is missing data, which never rules a species out.
- Forms are compared as they're spelled, apart from case and extra spaces. A feature's page in the field guide shows any that were spelled in two ways.
- The `(seasons)` and `(tip)` rows are optional. A feature with no seasons can be seen all year.

## What's proved
For any table, once it has been read:
- A species is ruled out just when you've observed a form that it can't have. Missing data, on either side, rules out nothing.
- The hidden tree is never ruled out, and its name is always accepted. A name that your observations rule out is never accepted.
- You can observe just the features that are in season, and looking doesn't change the tree.
- A name is accepted just when nothing that can be seen this season would rule it out.
- The verdict has every lookalike that you didn't exclude, and no others. The observation given for each does rule it out, and is one for this season if there is one. None is given only if no feature would do.
- An accepted name counts as identified just when no remaining lookalike could be excluded this season.

## What's only tested
Reading the table, understanding what you type, the score, choosing the most useful of several separating observations, the best first look, and the screens, including that they don't give the tree away. The built-in descriptions haven't been checked by a botanist.
