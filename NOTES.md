# Notes

## Open questions
- **Should a lost, doubled or stale reply be caught?** Today it's left to the caller, and gives a
  wrong answer with no warning. Rows 10, 20 and 90 have the mean 40, but 15 if the last shard's reply
  is lost, and 52.5 if it's doubled. A reply to the same request in an earlier run is counted too.
  Catching these needs an id for each run and each shard in the messages, and a list of the shards.
- **Is a name enough to identify the user's own aggregate?** Today it is. If one machine's `slow`
  counts values above 5 and another's those above 50, their states are merged. And if a formula uses
  two aggregates of one name, but only one is passed to `split`, both get its answer. A version in
  the declaration would catch the first only if the user changed it.
- **Should shards be trusted?** Today they are, beyond rule 7. Totals that can't go together are
  accepted, and can give a negative variance. A state of the wrong length can make the user's
  `combine` or `finish` panic. A Merge could have a function that says which states are valid.
- **Which variance?** SPEC.md says "variances", and other tools disagree about the divisor. There
  are two, `population_variance` (n) and `sample_variance` (n - 1), and no plain `variance`.
- **What is the mean of no rows, or 1 / 0?** Both are missing values, as in SQLite, and aggregates
  skip missing values. So `sum(1 / x)` leaves out the rows where x is 0, and doesn't fail.
- **Do rows hold anything but numbers?** No. A caller gives a category or an id a number.

## Rules that must always hold
1. I get the answer that my formula has on all the rows together, however the rows are divided, and
   even if some shards are empty.
2. It doesn't matter in which order or in which groups the shards' replies are merged.
3. Nothing is rounded, and nothing overflows.
4. A partial value is computed once, however many of my outputs need it.
5. An aggregate inside another is finished in an earlier round, and the plan names every value that
   has to be sent back to the shards.
6. If I declared no way to merge an aggregate, the plan says that it needs raw values, and the
   aggregate is given every one of them.
7. A reply to some other request is refused, and never counted in my answer. So is one with a partial
   value that no rows could have: a missing count or sum, or a count that's negative or isn't whole.

## Other rules that a user would notice
- A shard with no rows needn't have the plan's columns. Any other is refused if it lacks a column
  that the round reads. Columns are matched by name, and extra ones are ignored.
- With no shards at all, the answers are those of no rows.
- As a condition, any number but 0 is true. `choose` takes its second value if the condition is
  missing, and `both` and `either` follow SQL's three-valued logic.
- A sample variance of fewer than two values is missing, as is a minimum or a maximum of none.
- One of the user's own aggregates skips a row if any of its arguments is missing there.
- Parts are identical if they're written the same, apart from the order of the two operands of
  `plus`, `times`, `equals`, `both` and `either`. No other algebra is tried, so `x + x` and `2 * x`
  are computed separately.
- Each partial value is computed in the earliest round that it can be. Per-row work that two rounds
  need is done in both, and a value that two rounds read is sent in both.
- Two outputs can't have the same name, and nor can two different aggregates or two different Merges
  that are passed to `split`.
- A printed plan quotes a column's name, unless that's a word of ASCII letters, digits and `_` which
  doesn't start with a digit and isn't `missing`.
