# Notes

## Open questions about the spec
- **Which term "covers" a baseline?** We take it to be the same term without that category, and the
  intercept for a category alone. Nothing else counts. So `y ~ 0 + region + sex` keeps every level
  of both, where R would drop one of sex's.
- **When are two models "the same"?** We say: when they have the same response and the same terms.
  `a*b` and `a + a:b` are therefore different, although they fit the same values if both variables
  are categories.
- **What does a `1` or a `0` inside parentheses or a combination mean?** Other programs disagree
  about `y ~ a + (b - 1)`, so we refuse it.
- **Is the response one of the columns?** We leave it out, so the table needn't have it. A row
  whose response is missing is therefore printed, though a fit would drop it.
- **Is `NA` a level in a column that an option names?** We keep it with a warning, since it could be
  Namibia. The alternative is to refuse it unless another option allows it.
- **Are `1,200`, `$5` and `12%` numbers?** A comma means different things in different countries, so
  a column of them is a category, with a warning. The alternative is to refuse it without `--category`.
- **Which spellings are one level?** We keep `1` and `1.0` apart in a category, and `North` and
  `north`, and texts that differ by an invisible character. `n/a` and `null` are ordinary levels.
  None of these gets a warning.
- **Should a huge model be refused?** There's no limit, so 21 variables joined by `*` take 4.5 GB,
  and each one more doubles that, until memory runs out.

## Rules that must always hold
1. A combined term is the same whatever the order of its variables, and it appears only once.
2. Additions and removals take effect from left to right: the last one that mentions a term decides.
3. A category's baseline column is omitted only when the simpler term that covers it is present.
4. Two formulas are called the same exactly when they have the same response and the same terms.
5. A compact formula is the same model as the one that I gave, and is never longer.
6. Each row of my table gives one row of numbers, and no value is rounded, guessed or dropped.

## Other rules
- Terms are listed from the simplest, then by name, and a term's variables by name. Names and levels
  are case-sensitive, and sort by character code. Levels that are numbers come first, in exact
  numeric order. Equal ones, such as `02` and `2`, are separate levels, and go by character code.
- A removal inside parentheses affects only what's inside them. Removing an absent term is no error.
- A formula is refused if its response is left in one of its terms.
- A formula with no response is a different model from one that has a response.
- Parentheses nest at most 500 deep, so that a formula can't overflow the stack.
- A compact formula's length is counted in characters, without spaces or a `~` that was left out,
  and with names in their composed form.
- Names and cells are compared in Unicode's composed form, and trimmed of spaces, even in backticks.
  A name can't have a backtick in it, or U+1FEF, whose composed form is one. Nor can it have a
  control character or a direction mark, so a heading with one has to be renamed to be used.
- A table is UTF-8 with commas. A line that's blank, or just `""`, is skipped, except below the
  header of a table with one column, where it's an empty cell, even at the end.
- Only the cells of the model's variables are checked. A repeated heading is refused only if the
  model or an option names it.
- An empty cell is missing. So are `NA`, `N/A`, `#N/A`, `NaN`, `nan`, `NULL` and `.`, unless the
  column is named by `--category` or `--baseline`, where they are levels, with a warning.
- A number has a point and no grouping, so `1,200`, `12%` and `inf` are words. Products are exact
  decimals, written with an exponent only if they'd need more than 20 zeros.
- `--baseline` makes its column a category. Naming a column that the table lacks is refused, but
  naming one that the model doesn't use has no effect.
- A `]` in a level is doubled in a heading. A table with no rows, or a model with no columns, is refused.
- `columns` warns on standard error of a category with one level, and of the first two terms whose
  columns overlap whatever the data. It doesn't look for columns that are dependent only in this table.
