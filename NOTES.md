# Notes

## Open questions about the spec
- **Which term "covers" a baseline?** We take it to be the same term without that category, and the
  intercept for a category alone. Nothing else counts. So `y ~ 0 + region + sex` keeps every level
  of both, where R would drop one of sex's.
- **When are two models "the same"?** We say: when they have the same response and the same terms.
  `a*b` and `a + a:b` are therefore different, although they fit the same values if both variables
  are categories.
- **What does a `1` or a `0` inside parentheses or a combination mean?** Other programs disagree
  about `y ~ a + (b - 1)`, so we refuse it.
- **Is the response one of the columns?** We leave it out, so the table needn't have it.

## Rules that must always hold
1. A combined term is the same whatever the order of its variables, and it appears only once.
2. Additions and removals take effect from left to right: the last one that mentions a term decides.
3. A category's baseline column is omitted only when the simpler term that covers it is present.
4. Two formulas are called the same exactly when they have the same response and the same terms.
5. A compact formula is the same model as the one that I gave, and is never longer.
6. Each row of my table gives one row of numbers, and no value is rounded, guessed or dropped.
