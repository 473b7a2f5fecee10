# Reviews

## 2027-01-09
I found no wrong answer. There's one slow case, and one error that isn't the one NOTES.md gives.

### What I tried
All of it was from a new project that imports the package.
- 10,000 random plans against a model in Python's fractions: nested and overall aggregates, the
  user's own, up to three keys, limits from 0 to the largest Int, ties, empty shards, numbers around
  2^63, and keys such as "", "missing", NUL and emoji. Each ran in memory, and through JSON with
  batches and running totals. All agreed.
- About 15,000 numbers through `parse`, `to_float`, `from_float` and `to_int`. All agreed.
- Replies that were cut short, doubled or stale, or had a group twice, no keys or an impossible
  count, and groups that came or went between rounds. All were refused.
- A million rows in up to a million groups, 1,000 shards, a formula 100,000 deep and 1,000 rounds.
  Each took at most 20 s. Ratios are slower, as below.
- slow/importer.sh, and proving a program that passes its own closure to `run_by_group`. Both pass
  from an empty cache, and so does `stet prove deps` after the second.

### Bugs
**1. The mean absolute deviation of 20,000 ratios takes four minutes.**
- Input: for each i from 0 to 19,999, a row has `x` = 100,000 + (7,919 i mod 900,000) and
  `y` = 100,000 + (104,729 i mod 900,000). Ten shards each hold 2,000 consecutive rows. With
  `r = column("x").over(column("y"))` and `m = r.mean()`, the one output is
  `r.minus(m).absolute().mean()`, run by `run_on`.
- Right: about 0.904010, in seconds. It's an ordinary statistic of a small table, such as the spread
  of unit prices. The package gives the same fraction in 0.15 s if it's written as
  `above.sum().minus(m.times(above.count())).times(whole(2)).over(r.count())`, where
  `above = r.only_if(r.is_above(m))`.
- Seen: the right answer, after 247 s. It takes 9 s for 5,000 rows, and 51 s for 10,000.
- A limit can set it off in a report that was quick. With the key i mod 1,000, `run_by_group_on`
  takes 0.07 s. Adding `limit: 10` makes that 97 s.
- README.md does say that arithmetic with such a mean is "slower still". But the times beside that
  are seconds for a million rows, and it doesn't say that a limit can cause it.

**2. `merge_batches` reports an unlisted shard ahead of a reply to another run.** This is minor,
since the batch is refused either way.
- Input: `plan.merge_batches(request, "a", [stale])`, where `request.run` is "r", and `stale` is
  what `work` gave the shard "b" for the same request with the run "old".
- Right: `:wrong_reply`. NOTES.md says "A reply to another request or run is reported ahead of any
  shard that's missing, doubled or unlisted", and `run_by_group` and `merge` do report that first.
- Seen: `:unlisted_shard("b")`.

### For the owner to decide
README.md names each of these gaps. I tried them, and each could hurt a user.
1. **A limit can change a kept group's answer, with no warning.** Take the rows (1, 100), (1, 100),
   (2, 90), (3, 90), (4, 90) and (5, 90), as (key, x). Group 1's share of the largest total,
   `x.sum().over(x.sum().maximum().overall())`, is 1. With `limit: 1` it's 5/9, since the rest now
   has the largest total. Should an overall aggregate see the groups as they were before the limit?
2. **Rows that change between rounds give answers that no rows have.** Group 1 gained three rows of
   500 after the first round, and its line said that it had 2 rows, of which 3 were above its mean.
3. **A batch that's given twice is counted twice.** `merge_batches(request, "a", [batch, batch])`
   doubled every sum. A late reply is also counted, if the run's name is used again.
4. **Two aggregates of one name get one answer,** if just one is passed to `split`. A 10th and a
   90th percentile that were both named "p" both came out as 100, where the 10th is 90.
5. **Some impossible replies are accepted.** A group with 0 rows and the sum 200 went into the rest,
   though it was the largest. A sum of squares that was too small gave the variance -7/2. An empty
   state for a product made the coordinator panic, in the user's `finish`.
6. **Counting the rows above a mean of ratios takes 51 s for a million rows** of six-digit numbers,
   where the mean takes 6 s. By 20,000 groups it takes 1.5 s, and 52 s again with `limit: 10`.

## 2027-01-09, a second review
I found no wrong answer either. There are two more slow cases. The code hasn't changed since the
review above, so its bugs are still open.

### What I tried
All of it was from a new project that imports the package, and is what that review didn't try.
- An engine of my own in Python, which reads only the printed plan and knows just the values that
  it says are sent. On 5,000 random plans, with keys, marks, limits, the user's own aggregates and
  columns named `missing`, `#1` and `2`, it agreed with evaluating the formulas directly. Those
  reached `split` as JSON.
- Aggregates and Merges of one name whose functions differ only in a stored setting, which were
  refused. Aggregates of no arguments, a plan with no outputs, and a table with no columns worked.
- 30 odd texts for `Number.parse`, and a reply with one key spelled in two ways, which was refused.
- Formulas of each depth to 399 as JSON. All that were written were read back, up to 255 deep. One
  that's a million deep was split, run and printed in 1.5 s.
- 300,000 groups whose keys might hash badly, of seven kinds. Each took under 4 s.
- `stet release` of a program that asks its shards by `tasks.map` and JSON. It passes from an empty
  cache.
- Wide tables, long formulas with many groups, and ratios through JSON, as below.

### Bugs
**1. The mean of each column of a wide table takes minutes, once its rows are divided.**
- Input: 200 rows and 60,000 columns, as in a table of samples by genes. Column c is named "ENSG"
  and then c in 11 digits, and row r has (31 r + 17 c) mod 1,000 there. There's an output for each
  column, `column(name).mean()`. `run_on` is given 100 tables of 2 consecutive rows.
- Right: 489.5 for the first column, in seconds. The same rows in one table take 1.7 s. As many
  cells in 6,000 columns, and still in 100 tables, take 1.3 s.
- Seen: the right answer, after 115 s. With 20,000 columns and 1,000 rows, one table takes 1 s, 100
  take 23 s, and 1,000 take 199 s. README.md's "Speed" doesn't mention wide tables.

**2. Counting the rows above a mean of ratios takes three minutes through JSON, and a second in
memory.**
- Input: 100,000 rows of `x` and `y` as in the first bug of the review above, on 1,000 shards of 100
  consecutive rows. The one output is `r.is_above(r.mean()).count_true()`. It's run by `run`, with
  each request and reply passed through `json.encode` and `json.decode`, as in the demo.
- Right: 32,390, in seconds. `run_on` takes 1.3 s for the same tables.
- Seen: the right answer, after 183 s. More machines wouldn't cure it, since 85 s of that is the
  coordinator reading the second round's replies. Each is 248 KB, though its only partial value is
  one count. With a million rows on 100 shards, each is 868 KB, and reading them takes 118 s.
- README.md warns of arithmetic with such a mean on every row, but that's in the 1.3 s. It says that
  checking the replies from 10,000 shards takes about a millisecond, and not that they can be large.

### For the owner to decide
1. **A long per-row formula takes memory for every group.** The one output was the sum of an amount
   times a rate, which 250 nested `choose`s look up by country. A million rows in 400,000 groups
   took 9.5 GB and 13 s, against 0.3 GB and 1 s with one `choose`. At that rate a million groups
   would need 24 GB, which I didn't try. README.md says nothing of memory.
2. **An overall aggregate of a group's total counts it once for each row.** Take the rows (1, 10),
   (1, 20), (1, 30) and (2, 100), as (key, x), whose totals are 60 and 100.
   `x.sum().mean().overall()` is 70 and not 80, and `x.sum().sum().overall()` is 280 and not 160.
   That follows from README.md's rule, but it's how a user would write "the average customer's
   total", and there's no warning or example.
3. **A reply that covers no shards is counted, even if it has rows.** Beside the one listed shard's
   reply, I gave `run` a copy with an empty `shards`, and the sum went from 160 to 320. README.md
   says that shards are trusted about what they cover, and the package never makes such a reply. But
   no rows could have it, and NOTES.md's rule 8 says that nothing else is counted.
4. **A shard in another language isn't told the digest that it has to quote.** A request's JSON
   leaves it out, and README.md doesn't say that it's the SHA-256, in hex, of the `groups` exactly
   as Stet writes them. That matters in any round that's sent values by group.
