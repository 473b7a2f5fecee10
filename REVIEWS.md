# Reviews

## 2027-01-09
I found no wrong answer. There's one slow case, and one error that isn't the one NOTES.md gives.

### What I tried
All of it was from a new project that imports the package.
- 10,000 random plans against a model in Python's fractions: nested and overall aggregates, the
  user's own, up to three keys, limits from 0 to the largest Int, ties, empty shards, numbers around
  2^63, and keys such as "", "missing", NUL and emoji. Each ran in memory, and through JSON with
  batches and running totals. All agreed.
- About 15,000 numbers through `parse`, `to_float`, `from_float` and `to_int`. All agreed.
- Replies that were cut short, doubled or stale, or had a group twice, no keys or an impossible
  count, and groups that came or went between rounds. All were refused.
- A million rows in up to a million groups, 1,000 shards, a formula 100,000 deep and 1,000 rounds.
  Each took at most 20 s. Ratios are slower, as below.
- slow/importer.sh, and proving a program that passes its own closure to `run_by_group`. Both pass
  from an empty cache, and so does `stet prove deps` after the second.

### Bugs
**1. The mean absolute deviation of 20,000 ratios takes four minutes.**
- Input: for each i from 0 to 19,999, a row has `x` = 100,000 + (7,919 i mod 900,000) and
  `y` = 100,000 + (104,729 i mod 900,000). Ten shards each hold 2,000 consecutive rows. With
  `r = column("x").over(column("y"))` and `m = r.mean()`, the one output is
  `r.minus(m).absolute().mean()`, run by `run_on`.
- Right: about 0.904010, in seconds. It's an ordinary statistic of a small table, such as the spread
  of unit prices. The package gives the same fraction in 0.15 s if it's written as
  `above.sum().minus(m.times(above.count())).times(whole(2)).over(r.count())`, where
  `above = r.only_if(r.is_above(m))`.
- Seen: the right answer, after 247 s. It takes 9 s for 5,000 rows, and 51 s for 10,000.
- A limit can set it off in a report that was quick. With the key i mod 1,000, `run_by_group_on`
  takes 0.07 s. Adding `limit: 10` makes that 97 s.
- README.md does say that arithmetic with such a mean is "slower still". But the times beside that
  are seconds for a million rows, and it doesn't say that a limit can cause it.

**2. `merge_batches` reports an unlisted shard ahead of a reply to another run.** This is minor,
since the batch is refused either way.
- Input: `plan.merge_batches(request, "a", [stale])`, where `request.run` is "r", and `stale` is
  what `work` gave the shard "b" for the same request with the run "old".
- Right: `:wrong_reply`. NOTES.md says "A reply to another request or run is reported ahead of any
  shard that's missing, doubled or unlisted", and `run_by_group` and `merge` do report that first.
- Seen: `:unlisted_shard("b")`.

### For the owner to decide
README.md names each of these gaps. I tried them, and each could hurt a user.
1. **A limit can change a kept group's answer, with no warning.** Take the rows (1, 100), (1, 100),
   (2, 90), (3, 90), (4, 90) and (5, 90), as (key, x). Group 1's share of the largest total,
   `x.sum().over(x.sum().maximum().overall())`, is 1. With `limit: 1` it's 5/9, since the rest now
   has the largest total. Should an overall aggregate see the groups as they were before the limit?
2. **Rows that change between rounds give answers that no rows have.** Group 1 gained three rows of
   500 after the first round, and its line said that it had 2 rows, of which 3 were above its mean.
3. **A batch that's given twice is counted twice.** `merge_batches(request, "a", [batch, batch])`
   doubled every sum. A late reply is also counted, if the run's name is used again.
4. **Two aggregates of one name get one answer,** if just one is passed to `split`. A 10th and a
   90th percentile that were both named "p" both came out as 100, where the 10th is 90.
5. **Some impossible replies are accepted.** A group with 0 rows and the sum 200 went into the rest,
   though it was the largest. A sum of squares that was too small gave the variance -7/2. An empty
   state for a product made the coordinator panic, in the user's `finish`.
6. **Counting the rows above a mean of ratios takes 51 s for a million rows** of six-digit numbers,
   where the mean takes 6 s. By 20,000 groups it takes 1.5 s, and 52 s again with `limit: 10`.
