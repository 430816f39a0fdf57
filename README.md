# Model Formula Expander

`formula` expands a statistical model formula into its terms and explains them. It also compares two
formulas, writes a compact equivalent, builds the numeric columns that a fit would use, and says
whether two models fit the same values on a table.

Build it with `stet release -o out/formula`.

## Commands

**expand** lists the terms, and shows what each addition and removal did.

    $ out/formula expand 'income ~ (aid + region)^2 - region'
    income ~ 1 + aid + aid:region

    income is explained by 3 terms:
      1           the intercept, a constant for every row
      aid         aid alone
      aid:region  aid and region combined: the effect of one depends on the other

    From left to right:
      + 1 (implied)       adds 1
      + (aid + region)^2  adds aid, region, aid:region
      - region            removes region

**compare** says whether two formulas have the same response and the same terms.

    $ out/formula compare 'income ~ aid*region' 'income ~ region:aid + aid'
    The models are different:
      only in the first   region
      only in the second  nothing
      in both             1, aid, aid:region

**compact** writes a short formula for the same model, though not always the shortest possible.

    $ out/formula compact 'y ~ a + b + c + a:b + c:a + b:c'
    y ~ (a + b + c)^2

**columns** reads a CSV table with a header (`-` for standard input), and prints a row of numbers for
each of its rows. The response isn't among them.

    $ out/formula columns 'income ~ (aid + region)^2 - region' examples/survey.csv
    (Intercept),aid,aid:region[north],aid:region[south]
    1,10,10,0
    1,0,0,0
    1,2.5,0,0
    1,7.25,0,7.25
    1,4,4,0
    1,12,0,0

A column of numbers is numeric, and a column of words is a category, whose first level in sorted
order is its baseline. `--category wave` makes numeric codes a category, and `--baseline region=south`
chooses a baseline. An option may put a name in backticks, and `--baseline` and `--not-missing` have
to if there's an `=` in it.

A later row whose cells all equal the header's is refused with its line number, whatever the options,
since joining two files leaves one. Spaces around a cell don't count, and nor does a byte-order mark
at the start of the row. If such a row is real, you have to rename a heading.

In the model's variables, these are refused with their line number:
- An empty cell, whatever the options. If the table has only one column, a blank line is an empty cell.
- A mark for a missing value: `NA`, `N/A`, `#N/A`, `NaN`, `NULL` or `.`, in any mix of capitals. If
  it's a real level, as `NA` is for Namibia, say so with `--not-missing country=NA`. That makes the
  column a category, allows that exact spelling in that column alone, and may be repeated.
  `--baseline country=NA` allows it too.
- An amount such as `1,200`, `$5` or `12%`, or a mix of numbers and words, unless an option names the
  column. Write plain numbers, or use `--category` if `10%` is the name of a group.

An amount has only digits, a leading sign, spaces, currency symbols, `.`, `,`, `'`, `%` and Arabic's
forms of those. Any other text, such as `<NA>`, `..` or `KES 1200`, is a word. So it can become a
level, and even the baseline, which no heading may show. `--explain` shows every level.

`--explain` says where the columns come from:

    $ out/formula columns 'wave + aid:region' examples/survey.csv --category wave --explain
    Variables:
      aid     numeric
      region  a category: east (baseline), north, south
      wave    a category: 1 (baseline), 2

    5 columns of 6 rows:
      1           (Intercept)
      wave        wave[2]
                  omits the baseline of wave, since the intercept is present
      aid:region  aid:region[east], aid:region[north], aid:region[south]
                  keeps the baseline of region, since aid is absent

`--drop-redundant` leaves out the columns that `fits` calls redundant: those that are all zeros, or
exactly a weighted sum of the columns before them. The rest keep their headings, order and values.
If any are left out, one line on standard error lists them.

    $ out/formula columns '0 + region + wave' examples/survey.csv --category wave --drop-redundant
    formula: left out: wave[2]
    region[east],region[north],region[south],wave[1]
    0,1,0,1
    0,0,1,0
    1,0,0,0
    0,0,1,1
    0,1,0,0
    1,0,0,1

- A column with a category's baseline stays even if it's redundant, since a baseline is omitted only
  when the simpler term that covers it is present. A warning lists such columns, and a fit has no
  unique answer with them in. Adding that term avoids it: write `region*sex` for `region + region:sex`.
- An overlap that has been removed gets no warning. A category with one level still gets one.
- It refuses whatever `columns` would, and also `--explain`, a model with no column left, and a number
  with a nonzero digit more than 400 places before or after the point.

| Model and table | Rows | Columns | Seconds | MB |
|-|-|-|-|-|
| five crossed categories | 3,000 | 3,360 | 1 | 30 |
| 25 amounts and their pairs | 2,000 | 326 | 0.5 | 60 |
| the same | 20,000 | 326 | 4 | 530 |
| 60 amounts and their pairs | 2,000 | 1,831 | 5 | 470 |
| 49 amounts | 20,000 | 50 | 1 | 220 |
| one category | 10,000 | 10,000 | 4 | 390 |

Two shapes are still slow with this option:
- Wider models, whose time can grow with the cube of the columns. On 3,000 rows, five crossed
  categories with 6,300 columns take about 6 seconds, as do 12 crossed ones with two levels each.
- Columns that are redundant only by very long weights, as with the pairs of amounts that copy each
  other in all but a few dozen rows. Among 25 amounts on 2,000 rows, 3 copies that differ in 50 rows
  take 3 seconds, 6 that differ in 100 take 7, and 12 that differ in 100 take 10 to 15. Totals,
  zeros and amounts that belong to a district aren't slow.

**fits** says whether two models fit the same values on a table, or one is nested in the other.

    $ out/formula fits 'income ~ aid + wave' 'income ~ aid*wave' examples/survey.csv --category wave
    On this table, the first is nested in the second:
      rows                     6
      rank of the first        3 of 3
      rank of the second       4 of 4
      rank of both             4
      redundant in the first   nothing
      redundant in the second  nothing
      only the first fits      nothing
      only the second fits     aid:wave

Each model has the columns that `columns` would print, and `--category`, `--baseline` and
`--not-missing` apply to both. A model *reproduces* a column if some weighted sum of its own columns
equals it in every row, with no tolerance. It's *nested* in another that reproduces all of its
columns, and the two fit the same values if each is nested in the other.
- A column is *redundant* if it's all zeros, or a weighted sum of those before it in its model. A
  rank of `3 of 4` means that three of four columns aren't. `rank of both` counts the two models'
  columns side by side.
- `only the first fits` lists the first's terms that have a column which the second doesn't reproduce.
- A model whose rank is the number of rows fits anything, so it gets a warning of `too few rows`.
- It refuses whatever `columns` would, and also formulas whose responses differ, and a number with a
  nonzero digit more than 400 places before or after the point.

20,000 rows of unrelated amounts such as `1234.56`, with 50 columns in each model, take 1 to 5
seconds and up to 500 MB. These shapes are slow in `fits`, even where `--drop-redundant` is quick:
- Amounts that belong to a district, and their products. At that same size, they take 7 to 12 seconds.
- Many amounts and their pairs. On 2,000 rows, 15 of them (121 columns) take 4 seconds, and 25 (326
  columns) take 5 to 8 minutes.
- Many crossed categories. Five of them, with 3,360 columns on 3,000 rows, take 8 minutes and 1 GB.
- A category with thousands of levels. 2,000 in both models take about 10 seconds and 1.5 GB, and
  twice the levels need four times the memory.
- Long numbers. With 800 digits in every cell, 10 columns in each model take a second, and 20 take 15.

The exit code is 0 for success, 1 if `compare` or `fits` finds that the models differ, 2 for a
mistake in the input, and 3 if the output couldn't be written. A closed pipe, as with `| head`, ends
it quietly with 141.

## Formulas

| Write | For |
|-|-|
| `y ~ …` | the response, which may be left out |
| `a + b`, `… - a` | adding and removing terms, from left to right |
| `a:b` | a and b combined |
| `a*b` | `a + b + a:b` |
| `(a + b + c)^2` | every combination of up to 2 of those terms |
| `0` or `- 1`, and `1` | removing the intercept, which is there at the start, and putting it back |
| `` `net income` `` | a name that isn't just letters, digits, `_` and `.`, or starts with a digit or `.` |

`^` binds tightest, then `:`, then `*`, then `+` and `-`. There are no functions such as `log(x)`.

A name is *stray* if it isn't the response, and its formula has it only within what a `-` removes, as
with `c` in `a*b - a:c` or `a + (b - c)`. That's usually a typo, so `columns` and `fits` refuse a
stray name that the table lacks. If the table has it, its cells aren't checked, and they warn that it
`is removed but never added`. `compare` and `compact` always give that warning.

A variable combined with itself is just that variable, so `aid^2` and `aid:aid` are no squares. Give
the square a column of its own. Those four commands warn if a lone name is raised by `^`, or stands
alone twice in one run of `:` or of `*`, as in `aid:region:aid`.

Both warnings go to standard error once for each name, in order of name, with the stray names first
and ahead of any other warning. A refused run has neither.

A model's size has no limit. Each `*` can double the number of terms, and all of them are held in
memory: half a million take about 5 seconds and 1 GB to expand, and several times as long to compact.
21 variables joined by `*` take about 30 seconds and 4.5 GB, and each one more doubles that, until
memory runs out.

## How far you can trust it

The proofs cover every input, in the runs that finish. They don't rule out a crash, or running out
of memory. They also leave out these steps, so each rule below relies on tests for them:
- Reading the command line, and passing on the file and the options that you gave.
- Trimming each cell's spaces, and putting its accents in Unicode's composed form.
- Passing each finished row of headings or numbers to the CSV writer.

**Proved of formulas,** from the point where they've been parsed:
- Terms with the same variables are equal, and a model's list of terms has each just once.
- A term is in the model exactly when the last addition or removal that mentions it is an addition,
  with the intercept there at the start. The same holds inside parentheses, which start empty.
- `:`, `*` and `^` give the terms that the table above says and no others, however they're nested.
- A parsed formula fails to expand only if its response is left in a term.
- If `compare` gives a verdict, its exit code is 0 when the responses and the terms are the same,
  and 1 when they aren't.

**Proved of columns,** when `columns` succeeds without `--explain` or `--drop-redundant`:
- It prints a row of headings, then one row for each of the table's, in order, and nothing else.
  Below the header, it skips only the blank lines of a table that has several columns.
- Each term has one column for each way to choose a level of each of its categories, and no others.
  A baseline is left out exactly when the same term without that category is in the model.
- Each cell spells the exact product of its column's numbers and indicators, as the same row of the
  table gives them, and is in the same position as that column's heading. Nothing is rounded.

**Proved of columns with `--drop-redundant`,** when it succeeds:
- It prints the same rows, with just some of those columns, in order, and with the same headings and
  exact values.
- Only redundant columns are left out, and all of them are, except those with a category's baseline.
  So a printed column may still be redundant.
- The printed columns reproduce every column that was left out.
- Nothing is rounded or left to chance. It works modulo primes to find the redundant columns, and
  checks each of those exactly on every run. If that fails, it tries other primes. That it gets to
  an answer, and how soon, is only tested.

**Proved of the table,** when it's accepted: no later row repeats the header.

**Proved of each of the table's columns that the model uses:**
- An empty cell is refused. So is a mark for a missing value, in any mix of capitals, unless
  `--not-missing` or `--baseline` gives that very text for that very column.
- A column that an option names is a category.
- Any other is numeric exactly when all of its cells are numbers. It's refused if it mixes numbers
  and words, or has an amount such as `1,200`. Recognizing an amount is only tested.
- Its cells are refused only for those reasons, or for lacking the chosen baseline. `fits` and
  `--drop-redundant` then add their limit of 400 places, which is only tested.
- A category's levels are its cells' texts, each once, and a chosen baseline is the first. The rest
  are numbers in exact numeric order, and then words, given enough memory to compare any two.

**Proved of fits,** when it gives a verdict:
- The responses are the same, and each model has the columns and the exact values described above.
- Its exit code is 0 if each model reproduces every column of the other, and 1 if not. Nothing is
  rounded or left to chance.
- It finds a column redundant, or reproduced by the other model, exactly when it is, and it finds the
  right `rank of both`. Turning those findings into the printed report is only tested. That includes
  each model's own rank, and the line that says which is nested in which.

**Checked on every run:** a compact formula is read back and expanded before it's printed, and has
to be the same model. If your own formula is shorter once it's tidied, that's printed instead.

**Only tested:**
- Parsing a formula, including precedence and the meaning of `0`, and writing one back.
- That the check of a compact formula passes, and that tidying doesn't lengthen the original.
- That a refused table gives exit code 2, and prints nothing to standard output.
- Finding the stray names and the lost squares, and refusing or warning of them.
- That the baseline is the first level in sorted order, if you don't choose one.
- That `columns` and `fits` refuse nothing that they should accept.
- That a heading names the right variables and levels, and the order of terms and of columns.
- That `fits` gives the same verdict and ranks for any baselines and any order of the rows.
- The line that lists what `--drop-redundant` left out.
- All that `expand`, `compare`, `fits` and `--explain` print, and the warnings and error messages.

Random formulas and tables are compared with separate plain models, and a rank test shows that
omitting baselines loses nothing a fit needs. The claims take what a formula means from
src/meaning.stet, what a number means from src/numeral.stet, what a weighted sum is from
src/linear.stet, and what CSV means from its library, except that src/dataset.stet says which blank
lines are rows.
