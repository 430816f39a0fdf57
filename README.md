# Model Formula Expander

`formula` expands a statistical model formula into its terms and explains them. It also compares two
formulas, writes a compact equivalent, and builds the numeric columns that a fit would use.

Build it with `stet release -o out/formula`.

## Commands

**expand** lists the terms, and shows what each addition and removal did.

    $ out/formula expand 'income ~ (aid + region)^2 - region'
    income ~ 1 + aid + aid:region

    income is explained by 3 terms:
      1           the intercept, a constant for every row
      aid         aid alone
      aid:region  aid and region combined: the effect of one depends on the other

    From left to right:
      + 1 (implied)       adds 1
      + (aid + region)^2  adds aid, region, aid:region
      - region            removes region

**compare** says whether two formulas have the same response and the same terms.

    $ out/formula compare 'income ~ aid*region' 'income ~ region:aid + aid'
    The models are different:
      only in the first   region
      only in the second  nothing
      in both             1, aid, aid:region

**compact** writes a short formula for the same model, though not always the shortest possible.

    $ out/formula compact 'y ~ a + b + c + a:b + c:a + b:c'
    y ~ (a + b + c)^2

**columns** reads a CSV table with a header (`-` for standard input), and prints a row of numbers for
each of its rows. The response isn't among them.

    $ out/formula columns 'income ~ (aid + region)^2 - region' examples/survey.csv
    (Intercept),aid,aid:region[north],aid:region[south]
    1,10,10,0
    1,0,0,0
    1,2.5,0,0
    1,7.25,0,7.25
    1,4,4,0
    1,12,0,0

A column of numbers is numeric, and a column of words is a category, whose first level in sorted
order is its baseline. `--category wave` makes numeric codes a category, and `--baseline region=south`
chooses a baseline. A missing value, or a mix of numbers and words, is refused with its line number.
`--explain` says where the columns come from:

    $ out/formula columns 'wave + aid:region' examples/survey.csv --category wave --explain
    Variables:
      aid     numeric
      region  a category: east (baseline), north, south
      wave    a category: 1 (baseline), 2

    5 columns of 6 rows:
      1           (Intercept)
      wave        wave[2]
                  omits the baseline of wave, since the intercept is present
      aid:region  aid:region[east], aid:region[north], aid:region[south]
                  keeps the baseline of region, since aid is absent

The exit code is 0 for success, 1 if compared models differ, 2 for a mistake in the input, and 3 if
the output couldn't be written.

## Formulas

| Write | For |
|-|-|
| `y ~ …` | the response, which may be left out |
| `a + b`, `… - a` | adding and removing terms, from left to right |
| `a:b` | a and b combined |
| `a*b` | `a + b + a:b` |
| `(a + b + c)^2` | every combination of up to 2 of those terms |
| `0` or `- 1`, and `1` | removing the intercept, which is there at the start, and putting it back |
| `` `net income` `` | a name that isn't just letters, digits, `_` and `.`, or starts with a digit or `.` |

`^` binds tightest, then `:`, then `*`, then `+` and `-`. There are no functions such as `log(x)`.
Each `*` can double the number of terms, and all of them are held in memory: half a million take
about 5 seconds and 1 GB to expand, and several times as long to compact.

## How far you can trust it

Proved, for every input:
- Terms with the same variables are equal, and a model's list of terms has each just once.
- A term is in the model exactly when the last addition or removal that mentions it is an addition.
- `:` gives every combination of its two sides and nothing else, and `*` gives those and both sides.
- Two expanded models count as the same exactly when their responses and their terms are.
- In each term, a category's baseline is left out of its indicators exactly when that term without
  the category is in the model, and no other level is left out. Multiplying the indicators out into
  columns is only tested.

Checked on every run: a compact formula is read back and expanded before it's printed, and has to be
the same model. It's also measured against the tidied original, which is printed if it's shorter.

Only tested: reading formulas and tables, `^`, applying the operators to a whole nested formula, the
numbers in the cells, the warnings, and all that's printed. Random formulas and columns are compared
with separate plain models, and a rank test shows that omitting baselines loses nothing a fit needs.
