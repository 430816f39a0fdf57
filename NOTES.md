# Notes

## Open questions about the spec
None.

## Rules that must always hold
1. A combined term is the same whatever the order of its variables, and it appears only once.
2. Additions and removals take effect from left to right: the last one that mentions a term decides.
3. A category's baseline column is omitted only when the simpler term that covers it is present.
4. `compare` calls two formulas the same exactly when they have the same response and the same terms.
5. A compact formula is the same model as the one that I gave, and is never longer.
6. Each row of my table gives one row of numbers, and no value is rounded, guessed or dropped.
7. A mark for a missing value is never a level unless I named that very text for that very column.
8. An amount is never a level of a column that I didn't name.
9. Two models are said to fit the same values exactly when each reproduces every column of the other,
   with nothing rounded or left to chance.
10. The verdict and the ranks of `fits` never depend on the baselines that I choose, or on the order
    of the rows.
11. Leaving columns out loses nothing: the printed columns reproduce every column that was left out.
12. A stray name never goes unmentioned in a run that succeeds. (`expand` shows it in its steps.)
13. A row that repeats the header is never counted as data.

## Other rules

### Formulas
- `0` and `1` are refused inside parentheses and combinations, as in `y ~ a + (b - 1)`.
- Parentheses start with no terms, and a removal inside them affects only what's inside them.
  Removing an absent term is no error in itself.
- A formula is refused if its response is left in one of its terms. One with no response is a
  different model from one that has a response, and `fits` refuses formulas whose responses differ.
- Names and cells are case-sensitive. They're compared in Unicode's composed form, and trimmed of
  spaces, even in backticks. A name can't have a backtick in it, or U+1FEF, whose composed form is
  one. Nor can it have a control character or a direction mark, so such a heading has to be renamed.
- Terms are listed from the simplest, then by name, and a term's variables by name. Names sort by
  character code.
- A compact formula's length is counted in characters, without spaces or a `~` that was left out,
  and with names in their composed form.

### Stray names and lost squares
- A name is stray if it isn't the response, and its formula has it only within what a `-` removes,
  at any depth. With two formulas, it's stray if it's stray in either, even if the other adds it.
- `columns` and `fits` refuse a stray name that the table lacks. Otherwise they warn of it, as
  `compare` and `compact` always do.
- Those four commands warn of a lost square if a lone name is raised to any power, even `a^1`, or
  stands alone twice in one run of `:` or of `*`, even within a removal. A name is still alone in
  `(a)`, but parentheses end a run, so `(a:b):a` gets no warning.
- `expand` gives neither warning. It adds a note if a lone name is raised, but not for `aid:aid`.

### Reading a table
- A table is UTF-8 with commas, and needs at least one row. A line that's blank, or just `""`, is
  skipped, except below the header of a table with one column, where it's an empty cell, even at the
  end.
- A row repeats the header if all of its cells equal the header's, apart from spaces and a
  byte-order mark at its start. No option allows one, so if it's real, a heading has to be renamed.
- Only the cells of the model's variables are checked, and not those of the response or a stray
  name. The table needn't have the response, and a row whose response is missing is printed. A
  repeated heading is refused only if it's one of the model's variables, or an option names it.
- A number has a point and no grouping, so `1,200`, `12%` and `inf` aren't numbers.
- The marks for a missing value are `NA`, `N/A`, `#N/A`, `NaN`, `NULL` and `.`, in any mix of
  capitals. `--not-missing` or `--baseline` allows one, in that exact spelling and that column
  alone, with no warning. No option allows an empty cell.
- An amount has a digit, of any script, and isn't a number. After any sign, it has only digits,
  spaces, currency symbols, `.`, `,`, `'`, `%` and Arabic's forms of those. If an option names its
  column, it's a level, with no warning, and that column may also mix numbers and words.
- Any other text is a word, such as `18-24`, `65+`, `<NA>`, `..` or `KES 1200`. So it can become a
  level, and even the baseline, which no heading may show.
- A category's levels are its cells' texts. So `1` and `1.0` are separate levels, with no warning,
  as are `North` and `north`, and texts that differ by an invisible character. Numbers come first,
  in exact numeric order. Words, and equal numbers such as `02` and `2`, go by character code.
- The 400 places go by a cell's value, so `0e999` and `1000e-403` pass. They don't limit a product,
  or a category's levels.

### Options
- `--category`, `--baseline` and `--not-missing` may be repeated, and in `fits` they apply to both
  models. Each makes its column a category. Naming a column that the table lacks is refused, but
  naming one that the model doesn't use has no effect.
- An option may put a name in backticks. `--baseline` and `--not-missing` read their name and text
  alike, and need the backticks if the name has an `=` in it.
- A column has at most one chosen baseline, which has to occur in it. The text of `--not-missing`
  needn't occur, or be a mark.

### Columns and fits
- Only the same term without that category covers a baseline, and the intercept covers that of a
  category alone. So `y ~ 0 + region + sex` keeps every level of both, where R would drop one of
  sex's.
- Products are exact decimals, written with an exponent only if they'd need more than 20 zeros.
- A `]` in a level is doubled in a heading. In a list of redundant headings, a control character
  such as a line break is shown as U+FFFD.
- For `--drop-redundant`, a baseline's column is one with the baseline of any of its categories. The
  columns that stay keep their headings, order and values.
- In `fits`, each model has the columns that `columns` would print. `rank of both` counts the two
  models' columns side by side. `only the first fits` lists the first's terms that have a column
  which the second doesn't reproduce.
- Rule 10 is about which level is the baseline. Naming a column of numbers with `--baseline` still
  makes it a category, which is another model. The lists of redundant columns and of terms that only
  one model fits go by the columns, so they can change with a baseline.

### Warnings
- Warnings go to standard error, and a refused run has none. The stray names come first and then the
  lost squares, once for each name and in order of name.
- `columns` then warns of each category with one level, and of the first two terms whose printed
  columns overlap whatever the data. So an overlap that `--drop-redundant` removed gets no warning.
- Only `--drop-redundant` makes `columns` look for columns that are dependent just in this table.
  One warning lists the redundant baselines that it kept. After that, one line lists any that it
  left out.
- The only warning of `fits` about the table is `too few rows`, once, if either model's own rank is
  the number of rows. The rank of both doesn't count for that.

### Which fault is refused first
1. `--drop-redundant` with `--explain`.
2. A fault in a formula, and then, in `fits`, responses that differ.
3. A missing column: for the options, then for the model, and then for a stray name.
4. A repeated header, even after a row of the wrong length. Only an earlier fault in the quotes or
   line endings hides it.
5. A fault in the cells. In a column with several, that's its first missing value, or else its first
   amount, or else its mix of numbers and words.
6. A model with no columns.
7. In `fits` and `--drop-redundant`, the first cell beyond the 400 places, in the first such
   variable by name.
8. In `--drop-redundant`, a model with no column left.
