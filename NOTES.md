# Notes

## Open questions
1. A reply shouldn't grow with the values that were sent, and I took that to be about what it
   quotes. Its own partial values can still be long: an exact sum of deviations from a long mean is
   as long as the mean. With a limit, a shard sends one for each of its groups in the rest, which is
   75 MB for 990 groups of 20,000 ratios. Should it send just one for the whole rest? That would end
   the rule that a shard replies for every group that it holds.

## Rules that must always hold
1. I get the answer that my formula has on all the rows together, however the rows are divided, and
   even if some shards are empty.
2. It doesn't matter in which order or in which groups the shards' replies are merged.
3. Nothing is rounded, and nothing overflows.
4. A partial value is computed once, however many of my outputs need it. One that's overall and one
   that's by group are different values.
5. An aggregate inside another is finished in an earlier round, and the plan names every value that
   has to be sent back to the shards.
6. If I declared no way to merge an aggregate, the plan says that it needs raw values, and the
   aggregate is given every one of them.
7. A reply to some other request is refused, and never counted in my answer, even if just a value
   that was sent differs. So is one with a partial value that no rows could have: a missing count or
   sum, or a count that's negative or isn't whole, in any group. So is one from a plan with other
   keys or another limit, or with a group twice or the wrong number of keys.
8. I get an answer only if, in every round, each shard that I listed was counted exactly once, and
   nothing else was, from this run or another. A reply or a batch that covers no shards is refused,
   unless it has no groups and holds just what no rows give.
9. Right replies from all my shards are always accepted, in any order and grouping.
10. My own aggregate gives its answer on all the rows that it's over, together.
11. Every row counts in exactly one line, and a group exists exactly if some row has its keys. It
    has a line of its own, unless a limit puts it in the rest.
12. Where nothing is marked overall, a line's answers are those that the same outputs give, without
    keys, on just its rows. That goes for the rest too. An overall aggregate is over all the rows.
13. My groups, their order and their answers are the same however the rows are divided and the
    replies are merged.
14. Nothing is computed from text. It can only be a key.
15. The run fails, and doesn't guess, if a shard needs a group's value that wasn't sent, or if two
    rounds that both reply by group have different groups. That includes the groups in the rest.
16. Time doesn't grow as rows times groups.
17. With a limit of N, I get N kept groups, or all of them if there are fewer. There's one more
    line, the rest, just if some group wasn't kept.
18. No group that went into the rest has more rows than a group that was kept. Of two with equally
    many, the one that's earlier in the usual order is kept first.
19. A limit adds no round.
20. A number that's read from text has exactly the value that's written.
21. A reply never repeats the values that its request sent, so they add nothing to its size, or to
    the time to write and read it. One that's in the older form, which did, is never counted.
22. Finding a column doesn't take longer in a wider table, whatever order its columns are in.

## Other rules that a user would notice
- A shard with no rows needn't have the plan's columns. Any other is refused if it lacks a column
  that the round reads. Columns are matched by name, and extra ones are ignored.
- With no shards at all, the answers are those of no rows.
- A plan of only constants has no rounds if it has no keys, so it asks nothing and no shard can be
  missing. A list that names a shard twice is still refused.
- A round replies by group if it has a partial value for each group, or is sent a value for each.
  If no round would, the first does, to find the groups. Any other round doesn't read the keys.
- A limit counts each group's rows in the first round, which therefore always replies by group. The
  groups are chosen then, once. A count that's too large for an Int is refused, as no rows have it.
- A key may be a constant, or the same as another. A key that's a formula of a text column, even
  `is_missing`, computes with it, and is refused.
- A column is text because its table says so, even if all its values are missing.
- Merging no replies gives a reply that covers no shards, which is accepted and adds nothing.
  Merging no batches gives the reply of a shard with no rows.
- A reply to another request or run is reported ahead of any shard that's missing, doubled or
  unlisted.
- As a condition, any number but 0 is true. `choose` takes its second value if the condition is
  missing, and `both` and `either` follow SQL's three-valued logic.
- A sample variance of fewer than two values is missing, as is a minimum or a maximum of none.
- One of the user's own aggregates skips a row if any of its arguments is missing there.
- Parts are identical if they're written the same, apart from the order of the two operands of
  `plus`, `times`, `equals`, `both` and `either`. No other algebra is tried, so `x + x` and `2 * x`
  are computed separately.
- Each partial value is computed in the earliest round that it can be. Per-row work that two rounds
  need is done in both, and a value that two rounds read is sent in both.
- Two outputs can't have the same name, and nor can two different aggregates or two different Merges
  that are passed to `split`.
- The limit on an exponent is on its value as written, so `0e10000` and `0.1e10000` give no number,
  and leading zeros don't count. A number in a JSON message is read as any other text is.
- A printed plan quotes a column's name, unless that's a word of ASCII letters, digits and `_` which
  doesn't start with a digit and isn't `missing`.
