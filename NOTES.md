# Notes

## Open questions about the spec
None.

## Rules that must always hold
1. A combined term is the same whatever the order of its variables, and it appears only once.
2. Additions and removals take effect from left to right: the last one that mentions a term decides.
3. A category's baseline column is omitted only when the simpler term that covers it is present.
4. `compare` calls two formulas the same exactly when they have the same response and the same terms.
5. A compact formula is the same model as the one that I gave, and is never longer.
6. Each row of my table gives one row of numbers, and no value is rounded, guessed or dropped.
7. A mark for a missing value is never a level unless I named that very text for that very column.
8. An amount is never a level of a column that I didn't name.
9. Two models are said to fit the same values exactly when each reproduces every column of the other,
   with nothing rounded or left to chance.
10. The verdict and the ranks of `fits` never depend on the baselines that I choose, or on the order
    of the rows.
11. Leaving columns out loses nothing: the printed columns reproduce every column that was left out.
12. A stray name never goes unmentioned in a run that succeeds. (`expand` shows it in its steps.)
13. A row that repeats the header is never counted as data.

## Other rules
- Only the same term without that category covers a baseline, and the intercept covers that of a
  category alone. So `y ~ 0 + region + sex` keeps every level of both, where R would drop one of sex's.
- Since sameness goes by responses and terms, `compare` calls `a*b` and `a + a:b` different,
  although `fits` finds that they fit the same values if both variables are categories.
- `0` and `1` are refused inside parentheses and combinations, as in `y ~ a + (b - 1)`.
- The response isn't among the columns, and its cells aren't checked. So the table needn't have it,
  and a row whose response is missing is printed.
- A model's size has no limit. README.md says what a huge one costs.
- `1` and `1.0` are separate levels, as are `North` and `north`, and texts that differ by an
  invisible character. None of these gets a warning.
- Terms are listed from the simplest, then by name, and a term's variables by name. Names and levels
  are case-sensitive, and sort by character code. Levels that are numbers come first, in exact
  numeric order. Equal ones, such as `02` and `2`, are separate levels, and go by character code.
- A removal inside parentheses affects only what's inside them. Removing an absent term is no error,
  unless it has a stray name that the table lacks.
- The warning of a lost square is given for any power, even `a^1`, and within a removal too. A name
  is still alone in `(a)`, but parentheses end a run, so `(a:b):a` gets none.
- With two formulas, a name is stray if it's stray in either, even if the other adds it.
- A missing column is reported for the options first, then the model, and then the stray names. A
  stray name's heading may be repeated.
- A formula is refused if its response is left in one of its terms.
- A formula with no response is a different model from one that has a response.
- Parentheses nest at most 500 deep, so that a formula can't overflow the stack.
- A compact formula's length is counted in characters, without spaces or a `~` that was left out,
  and with names in their composed form.
- Names and cells are compared in Unicode's composed form, and trimmed of spaces, even in backticks.
  A name can't have a backtick in it, or U+1FEF, whose composed form is one. Nor can it have a
  control character or a direction mark, so a heading with one has to be renamed to be used.
- A table is UTF-8 with commas. A line that's blank, or just `""`, is skipped, except below the
  header of a table with one column, where it's an empty cell, even at the end.
- A repeated header is reported after a missing column, and ahead of any fault in the cells, including
  an earlier row of the wrong length. Only an earlier fault in the quotes or line endings hides it.
- Only the cells of the model's variables are checked. A repeated heading is refused only if the
  model or an option names it.
- The marks for a missing value are `NA`, `N/A`, `#N/A`, `NaN`, `NULL` and `.`, in any mix of
  capitals. One is refused unless `--not-missing` or `--baseline` gives that exact spelling for that
  column. No option allows an empty cell.
- A number has a point and no grouping, so `1,200`, `12%` and `inf` aren't numbers. Products are exact
  decimals, written with an exponent only if they'd need more than 20 zeros.
- An amount has a digit, of any script, and isn't a number. After any sign, it has only digits,
  spaces, currency symbols, `.`, `,`, `'`, `%` and Arabic's forms of those. So `18-24` and `65+` are
  words. An amount is refused unless an option names its column, where it's a level.
- A mark or an amount that's allowed gets no warning.
- If a column has several faults, the message is about its first missing value, or else its first
  amount, or else its mix of numbers and words.
- `--baseline` and `--not-missing` make their column a category, and read their name and text alike.
  The text of `--not-missing` needn't occur, or be a mark. Naming a column that the table lacks is
  refused, but naming one that the model doesn't use has no effect.
- A `]` in a level is doubled in a heading. A table with no rows, or a model with no columns, is refused.
- `columns` warns on standard error of a category with one level, and of the first two terms whose
  columns overlap whatever the data. It looks for columns that are dependent only in this table just
  with `--drop-redundant`.
- `fits` gives neither of those warnings. Its only one about the table is `too few rows`, once, if
  either model's own rank is the number of rows. The rank of both doesn't count for that.
- `fits` checks the formulas, then their responses, then the table as `columns` does, and last the
  400 places. That message is about the first such cell of the first such variable, by name.
- The 400 places go by a cell's value, so `0e999` and `1000e-403` pass. They don't limit a product,
  or a category's levels.
- Rule 10 is about which level is the baseline. Naming a column of numbers with `--baseline` still
  makes it a category, which is another model. The lists of redundant columns and of terms that only
  one model fits go by the columns, so they can change with a baseline.
- Rule 3 holds for `--drop-redundant` too. It keeps a baseline's column that no simpler term covers,
  with its warning, even if the column is redundant.
- For `--drop-redundant`, a baseline's column is one with the baseline of any of its categories. One
  warning lists those that are redundant, and they aren't listed as left out.
- With `--drop-redundant`, the warning of an overlap goes by the columns that are printed. Warnings
  come before the line of what's left out, and a refused run has neither.
- `--drop-redundant` checks for `--explain` first, then all that `columns` does, then the 400 places,
  and last that a column is left.
- In a list of redundant headings, a control character such as a line break is shown as U+FFFD.
