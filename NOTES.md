# Notes

## Rules that must always hold
1. I get the answer that my formula has on all the rows together, and that goes for my own
   aggregates too. Nothing is rounded, and nothing overflows.
2. Right replies from all my shards are always accepted. My answers, my groups and their order are
   the same however the rows are divided, even if some shards are empty, and in whatever order and
   grouping the replies are merged.
3. I get an answer only if, in every round, each shard that I listed was counted exactly once, and
   nothing else was. So a reply or a batch is refused if it:
   - is to another run or request, even if just a key, the limit or a value that was sent differs
   - has a missing count or sum, or a count that's negative or isn't whole, in any group
   - has a group twice, or one with the wrong number of keys
   - covers no shards, unless it has no groups and holds just what no rows give
   - repeats the values that its request sent, as an older form did. A reply only quotes their
     digest, so they add nothing to its size, or to the time to write and read it.
4. A partial value is computed once, however many of my outputs need it. One that's overall and one
   that's by group are different values.
5. An aggregate inside another is finished in an earlier round, and the plan names every value that
   has to be sent back to the shards. A limit adds no round.
6. If I declared no way to merge an aggregate, the plan says that it needs raw values, and the
   aggregate is given every one of them.
7. Every row counts in exactly one line, and a group exists exactly if some row has its keys. It has
   a line of its own, unless a limit puts it in the rest.
8. Where nothing is marked overall, a line's answers are those that the same outputs give, without
   keys, on just its rows. That goes for the rest too. An overall aggregate is over all the rows.
9. With a limit of N, I get the N groups with the most rows, or all of them if there are fewer. Of
   two with equally many, the one that's earlier in the usual order is kept first. There's one more
   line, the rest, just if some group wasn't kept.
10. A shard replies for every group that it holds, even one in the rest. The run fails, and doesn't
    guess, if a shard needs a group's value that wasn't sent, or if two rounds that both reply by
    group have different groups.
11. Nothing is computed from a column of text. It can only be a key.
12. A number that's read from text, or from a JSON message, has exactly the value that's written.
13. Time doesn't grow as rows times groups. Finding a column doesn't take longer in a wider table,
    whatever order its columns are in.

## Other rules that a user would notice
- If several things are wrong, `run` and `run_by_group` first report a name that's listed twice, and
  then a plan that needs the other call. In each round, they report a reply to another request or
  run, then a doubled shard, then an unlisted one, and then a missing one. `merge` also reports such
  a reply ahead of a doubled shard. But `merge_batches` reports an unlisted shard before anything
  else, even if its batch is to another run.
- A shard with no rows needn't have the plan's columns. Any other is refused if it lacks a column
  that the round reads. Columns are matched by name, and extra ones are ignored.
- With no shards at all, the answers are those of no rows.
- A plan of only constants has no rounds if it has no keys, so it asks nothing and no shard can be
  missing. A list that names a shard twice is still refused.
- A round replies by group if it has a partial value for each group, or is sent a value for each.
  If no round would, the first does, to find the groups. Any other round doesn't read the keys.
- With a limit, the first round always replies by group, and the groups are chosen then, once.
- A key may be a constant, or the same as another.
- A column is text because its table says so, even if all its values are missing. Even `is_missing`
  computes with it, and is refused.
- Merging no replies gives a reply that covers no shards, which is accepted and adds nothing.
  Merging no batches gives the reply of a shard with no rows.
- As a condition, any number but 0 is true. `choose` takes its second value if the condition is
  missing, and `both` and `either` follow SQL's three-valued logic.
- A sample variance of fewer than two values is missing, as is a minimum or a maximum of none.
- One of the user's own aggregates skips a row if any of its arguments is missing there.
- Parts are identical if they're written the same, apart from the order of the two operands of
  `plus`, `times`, `equals`, `both` and `either`. No other algebra is tried, so `x + x` and `2 * x`
  are computed separately.
- Each partial value is computed in the earliest round that it can be. Per-row work that two rounds
  need is done in both, and a value that two rounds read is sent in both.
- Two outputs can't have the same name, and nor can two different aggregates or two different Merges
  that are passed to `split`.
- The limit on an exponent is on its value as written, so `0e10000` and `0.1e10000` give no number,
  and leading zeros don't count.
- A printed plan quotes a column's name, unless that's a word of ASCII letters, digits and `_` which
  doesn't start with a digit and isn't `missing`.
