# shardsplit

Averaging the averages from ten servers gives the wrong answer. This Stet package computes sums,
means, variances and your own aggregates over rows that are divided among servers, or *shards*. It
turns your formulas into a *plan*, which says what each shard computes, how those partial values
merge, and how one *coordinator* finishes the answers. Its arithmetic is exact, so they're the same
however the rows are divided. It does no input or output: you carry its messages between machines.

## A first answer
Make a project, and add this package to it:

```sh
stet new report tool empty
cd report
stet add PATH/TO/THIS/FOLDER local/shardsplit
```

Put this in src/main.stet, and run it with `stet run`. It counts the rows above the mean, which
takes two *rounds*, or trips to the shards: one to find the mean, and one to compare rows with it.

```stet
import local/shardsplit { Table, column, split }
import uuid

fn main() {
  ms = column("ms")
  plan = split([("mean", ms.mean()), ("above", ms.is_above(ms.mean()).count_true())])
  Console.print("{plan}")

  shards = [
    Table.of_ints(["ms"], [[10], [20], [30]]),
    Table.of_ints(["ms"], []),
    Table.of_ints(["ms"], [[101]]),
  ]
  names: List<Text> = ["north", "south", "west"]

  // Each run needs a new name. The closure is called once for each round, and is where you'd call
  // your servers. Unless each one that's listed replies exactly once, the run fails.
  run = uuid.v4(Random.bytes(16))
  answers = plan.run("{run}", names, request => {
    List.filled_by(shards.size, at => plan.work(request, names[at], shards[at]))
  })

  for name, answer in answers {
    if answer is some(number) { Console.print("{name} is {number}") }
  }
}
```
```text
Round 1
  Each shard replies with
    #1 = count(ms), merged by adding
    #2 = sum(ms), merged by adding
  Once merged
    #3 = #2 / #1
Round 2
  Sent back to the shards: #3
  For each row
    #4 = #3 < ms
    #7 = if #4 then 1 else missing
  Each shard replies with
    #8 = count(#7), merged by adding
Outputs
  mean = #3
  above = #8
mean is 161/4
above is 1
```

If all the tables are in one program, just call `plan.run_on(shards)`. demo/main.stet is a longer
example, with JSON messages.

## Formulas
Start a `Formula` from `column(name)`, `whole(n)`, `constant(number)` or `row_count()`, and go on
with its methods. In an output, every column has to be inside an aggregate.

| Kind | Methods |
|-|-|
| Arithmetic | `plus`, `minus`, `times`, `over`, `negated`, `absolute` |
| Conditions, which are 1 or 0 | `is_below`, `is_at_most`, `is_above`, `is_at_least`, `equals`, `is_missing`, `is_false`, `both`, `either` |
| Choices | `x.only_if(condition)`, `condition.choose(a, b)`, `x.or_else(fallback)` |
| Aggregates | `count`, `count_true`, `sum`, `minimum`, `maximum`, `mean`, `population_variance`, `sample_variance` |

A value is a `Number`, which is an exact fraction, or none if it's missing. Make one with
`Number(3)`, `Number.fraction(1, 3)`, `Number.parse("19.99")` or `Number.from_float(0.5)`, and read
one by printing it, or with `to_int()` or `to_float()`.

- As in SQL, an operator on a missing value gives a missing value, and aggregates skip those. The
  sum of no values is 0, and their mean is missing. **Dividing by 0 gives a missing value too.**
- `Number.parse` reads a whole number, a decimal or a fraction such as `-7/2`. The first two can
  have an exponent from -9,999 to 9,999, as in `1.5E-3`. **Any other text gives none,** which a
  table takes as a missing value, so check for that.
- `population_variance` divides by n, and `sample_variance` by n - 1. A square root isn't exact, so
  for a standard deviation, take the root of the variance's `to_float()`.

## Your own aggregates
If one is a formula of others, just write that. A weighted mean is
`w.times(x).sum().over(w.only_if(x.is_missing().is_false()).sum())`. Otherwise declare it:

```stet
import local/shardsplit { Aggregate, Merge, Number, Table, column, split }

fn start(arguments: [Number]) -> List<Number> { [arguments[0]] }
fn multiply(edit state: List<Number>, other: [Number]) { state[0] = state[0].times(other[0]) }
fn finish(state: [Number]) -> Number? { state[0] }
fn middle(sorted_rows: [List<Number>]) -> Number? { (try sorted_rows.get(sorted_rows.size / 2))[0] }

fn main() {
  merge = Merge { name: "multiply", empty: [Number(1)], of_row: start, combine: multiply }
  merge.check([[Number(2)], [Number(-3)], [Number(7)]])
  product = Aggregate.mergeable("product", merge, finish)
  median = Aggregate.raw("median", middle)

  x = column("x")
  plan = split([("product", product.of([x])), ("median", median.of([x]))], [product, median])
  answers = plan.run_on([Table.of_ints(["x"], [[9], [2]]), Table.of_ints(["x"], [[5]])])
  Console.print("{answers}, with raw values for {plan.needs_raw_values()}")
}
```
```text
Map { "product": some(90), "median": some(5) }, with raw values for ["median"]
```

- A `Merge` has to give the same state in any order and grouping, and its `empty` has to change
  nothing. A plan takes that on trust. `merge.check(rows)` tries it on your samples.
- A raw aggregate has no way to merge, so the shards send every row's arguments, and it's given them
  all, sorted. `plan.needs_raw_values()` names these before anything runs.
- Your functions have to cope with no rows, even in a branch that `choose` doesn't take.
- **An aggregate or a Merge is known only by its name.** So put its settings in the name, as in
  `p90`, and change the name when you change what it does. Otherwise unlike states are merged, and
  if two aggregates share a name but only one is passed to `split`, both get its answer.

## Groups
Give `split` some `keys` to get a line for each route, customer or day. Then run the plan with
`run_by_group` or `run_by_group_on`. The wrong call fails with `:has_keys` or `:no_keys`.

```stet
import local/shardsplit { Number, Table, column, split }

fn visits(rows: [(Str?, Int)]) -> Table {
  var table = Table(["ms"], text_columns: ["route"])
  for (route, ms) in rows { table.add_row([Number(ms)], texts: [route]) }
  table
}

fn main() {
  ms = column("ms")
  outputs = [("mean", ms.mean()), ("share", ms.sum().over(ms.sum().overall()))]
  plan = split(outputs, keys: [column("route")])
  Console.print("{plan}")

  shards = [
    visits([("/home", 10), ("/cart", 100), ("/home", 20)]),
    visits([("/home", 90), ("/cart", 300), (none, 40)]),
  ]

  for group in plan.run_by_group_on(shards) {
    var line = "{group.keys[0]}:"
    for name, answer in group.answers {
      if answer is some(number) { line.add(" {name} {number}") }
    }

    Console.print(line)
  }
}
```
```text
Keys: route
Round 1
  Each shard replies with, one for all
    #5 = sum(ms), merged by adding
  Each shard replies with, one for each group
    #2 = count(ms), merged by adding
    #3 = sum(ms), merged by adding
  Once merged, one for each group
    #4 = #3 / #2
    #6 = #3 / #5
Outputs
  mean = #4
  share = #6
"/cart": mean 200 share 5/7
"/home": mean 40 share 3/14
missing: mean 40 share 1/14
```

- A key is a column, or a formula of one row, such as `ms.is_above(whole(50))`. `split` refuses one
  that has an aggregate, with `:aggregate_in_key`.
- Rows whose keys are all equal form a group, whichever shards hold them. A key's value is
  `:number(n)`, `:text(t)` or `:missing`. Numbers are compared by value and text exactly, a number
  never equals text, and a missing key isn't the empty text.
- Groups are ordered by each key in turn: numbers rising, then text by code point, then missing.
- Text can only be a key. A shard with rows refuses to compute with a text column, even to count it
  or to make a key, with `:text_column(name)`.
- **An aggregate is over the row's own group,** even inside another. It's over all the rows if the
  plan has no keys, or if you mark it with `.overall()`. On a formula of several aggregates, that
  marks each of the outermost, and none inside those.
- Grouping adds no round, except that a plan of only constants needs one to find its groups.

**An overall aggregate of a group's total counts that total once for each row.** Say that one group
has the values 10, 20 and 30, and another has 100. Then `x.sum().mean().overall()` is 70, the mean
of 60, 60, 60 and 100. To get the average group's total, which is 80, divide by the number of
groups: `x.sum().overall().over(whole(1).over(row_count()).sum().overall())`.

### The largest groups
Add a `limit` to keep just the groups with the most rows. All the other rows form one more group,
*the rest*, so the lines still add up to the total:

```stet
import local/shardsplit { Number, Table, column, split }

fn main() {
  var table = Table(["ms"], text_columns: ["route"])
  visits = [("/home", 10), ("/pay", 50), ("/cart", 99), ("/home", 20), ("/faq", 30), ("/cart", 1)]
  for (route, ms) in visits { table.add_row([Number(ms)], texts: [route]) }

  plan = split([("total", column("ms").sum())], keys: [column("route")], limit: 2)
  Console.print("{plan}")

  for group in plan.run_by_group_on([table]) {
    label = if group.rest_of is some(count) { "{count} others" } else { "{group.keys[0]}" }
    if group.answers["total"] is some(total) { Console.print("{label}: {total}") }
  }
}
```
```text
Keys: route
Limit: 2, keeping the groups with the most rows (#2)
Round 1
  Each shard replies with, one for each group
    #2 = count(1), merged by adding
    #4 = sum(ms), merged by adding
Outputs
  total = #4
"/cart": 100
"/home": 30
2 others: 80
```

- A limit adds no round. It has to be 0 or more and needs keys, or `split` fails with
  `:negative_limit` or `:limit_without_keys`.
- A row counts toward its group's size even if its values are missing. A tie goes to the group
  that's earlier in the usual order.
- The rest comes last, and is only there if some group wasn't kept. **Its `keys` are empty,** and
  its `rest_of` says how many groups went into it. On every other line, that's none.
- **The rest is one group in every way,** so its rows are compared with the mean of them all. A
  limit can therefore change an overall aggregate that has one by group inside it, such as
  `x.sum().maximum().overall()`, and with that a kept group's answer.
- A limit shortens the report and not the messages, as a shard replies for every group it holds.

## On several machines
Every machine calls `split` with the same outputs and keys, in the same order, and the same
aggregates and limit. `Request` and `Reply` can be written as JSON. So can a `Formula`, by
`json.encode_deep`, which refuses one that's much more than 120 operators deep.

| Call | What it does |
|-|-|
| `plan.run(name, shards, ask)`, `plan.run_by_group(…)` | The coordinator passes each round's `Request` to `ask`, and checks and merges the replies that it returns |
| `plan.work(request, name, table)` | A shard makes its `Reply`. It keeps nothing between rounds |
| `plan.merge_batches(request, name, batches)` | A shard makes its one reply from what `work` gave for each batch of its rows |
| `plan.merge(request, replies)` | Any machine makes one reply from different shards' replies, as in a tree of servers |

**Every round's replies have to cover each listed shard exactly once,** even one that has no rows.
Otherwise the run fails with a `RunError`, and asks no further round. Names are compared exactly.

| Error | When |
|-|-|
| `:missing_shard(name)` | No reply covers a shard that's on the list |
| `:doubled_shard(name)` | Two replies cover a shard. `merge` refuses that too |
| `:unlisted_shard(name)` | A reply covers a shard that isn't on the list, or `merge_batches` is given another shard's batch |
| `:listed_twice(name)` | The list has a name twice. Nothing is asked |
| `:wrong_reply` | A reply is to another run, round or plan, or to other values, or has a missing count or sum, or a count that's negative or isn't whole, in any group. Or a group has the wrong number of keys, or with a limit, more rows than an Int can count. Or the reply covers no shards, but has a group or a value that isn't that of no rows |
| `:wrong_request` | `work` or a merge is given a request from a plan with different steps or keys, or another limit |
| `:new_group(keys)` | A shard needs a group's value that wasn't sent, or a round has a group that an earlier one didn't |
| `:lost_group(keys)` | A round that replies by group lacks one that an earlier round had |

JSON that has a shard or a group twice is refused as it's read, with a `json.Error`.

**These are still up to you:**
- **Give each run a new name,** even when you try one again. A late reply to an earlier run of the
  same name can be counted.
- List every shard, keep each row on just one of them, and don't change the rows between rounds. A
  change is only noticed if a whole group comes or goes between two rounds that reply by group.
- Have a shard's batches hold each of its rows once. `merge_batches` can't tell if one is lost or
  repeated, so never use it on replies that a retry may have doubled.
- Time out and retry inside `ask`, and keep one reply from each shard. A second is refused.
- Beyond the refusals, shards are trusted, even about which shards they cover. Totals that can't go
  together can give a negative variance, and a state of the wrong length can make your functions
  panic.

### A shard in another language
An engine of your own can follow a plan's `steps`, `constants`, `rounds` and `outputs`, and its
`keys` and `key_steps`. Variances come from sums of squares, which lose digits if it uses floats. A
round's `sent`, `partials` and `finishing` have one value for all the rows, and `sent_by_group`,
`partials_by_group` and `finishing_by_group` have one for each group.

A reply quotes a digest of the values that were sent. Here is a request with groups, and a reply:

```json
{"run":"tuesday","plan":"f00d","round":1,"values":["1/3",null],
 "groups":[[[{"text":"/home"}],["15"]]]}

{"request":{"run":"tuesday","plan":"f00d","round":1,
  "digest":"4ad11d9f820ddbea73547a6b06066b5e6c8b29b7bded136104872bea915f49a5"},
 "shards":["north"],"partials":[{"reduced":"2"}],
 "groups":{"digest":"27570c28dae6e00a441cbc8ebdc086837c74b41643bb0626b3097c0c4cf59614",
  "partials":[[[{"text":"/home"}],[{"reduced":"1"}]]]}}
```

- `request` has the request's `run`, `plan` and `round`, and the `digest` of its `values`, even if
  they're `[]`. A reply without that digest can't be read. `shards` has the shard's own name.
- The reply has `groups` just if the round `replies_by_group`, even if the shard has no rows. That
  lists just the groups that it holds. It has the `digest` of the request's `groups` if there are
  any, and otherwise has no `digest`.
- **A digest is the SHA-256, in lowercase hex, of the member's value exactly as `json.encode` wrote
  it in the request,** from its `[` to its `]`, in UTF-8. Above, those are `["1/3",null]` and
  `[[[{"text":"/home"}],["15"]]]`. Hash all the groups, and not just the shard's own.
- If you've parsed the request, write the value again in the same order, with no spaces. Escape only
  `"`, `\` and the characters below U+0020, as `\"`, `\\`, `\b`, `\t`, `\n`, `\f`, `\r` or else in
  lowercase as `\u001f`. In Python that's
  `json.dumps(value, separators=(",", ":"), ensure_ascii=False)`.
- Partial values are in the order of the round's `partials` and `partials_by_group`. Each is
  `{"reduced":"7/2"}`, `{"reduced":null}`, `{"state":["1","2"]}` or `{"raw":[["1"],["2"]]}`. A sum
  with a very long denominator may be `{"long_sum":"14/4"}`, which needn't be in lowest terms,
  though answers always are. A key is `{"number":"7/2"}`, `{"text":"/home"}` or `"missing"`.
- With a `limit`, the first round's `size_step` counts each group's rows. In every round, the groups
  that aren't kept are merged and finished as one. A request has the rest's values once, under no
  keys, and an empty list for each group that uses them.

In Stet, a request's `values` are made by `Values(numbers)` and read by `.numbers`, and a reply's
`request` is `request.quote()`.

## Speed and memory
Most work takes time in proportion to its rows. On one core, a mean or a variance of a million whole
numbers takes about 0.1 s, and of floats about a second. Two rounds on a million rows in 100,000
groups take 2 to 4 s. Wide tables and thousands of shards add little, but watch out for these:

- **Memory grows as groups times steps,** even per-row ones. A lookup of 250 nested choices, on
  100,000 rows in 40,000 groups, took about 730 MB, against 36 MB with one choice.
- **Every shard is sent every group's values,** so with many of both, reading requests is slow.
- **Dividing by a column inside an aggregate is slow,** since the exact sum gets longer with each
  new divisor. It's slower to use such a mean on every row, where the time grows with nearly the
  square of the rows. A limit can bring that on, since the rest's mean comes from all of its rows.
  The table below shows how much, for ratios of six-digit numbers.
- **A running total should come first in a merge,** where it isn't copied. Don't keep one that has
  raw values, since each call checks them all. Keep the batches' replies, and merge them once.
- **A Merge's two states can both be large,** so have `combine` make one pass over them.
- **A formula is a tree,** so building one in a loop that uses it twice doubles it each time.

| Output | Ratios | Time |
|-|-|-|
| The mean | 1,000,000 | 3 s, but 7 s for just 100,000 ratios of floats |
| The variance | 1,000,000 | 20 s |
| The number of rows above the mean | 1,000,000 | About 40 s |
| The mean absolute deviation | 20,000 | 2 s, and 30 s for 100,000 |
| The same in 1,000 groups | 20,000 | 0.07 s, but 15 s from an overall mean |
| Those groups with a limit of 10 | 20,000 | 2 s, or 40 s through JSON |
| The largest deviation | 20,000 | 20 s |
| The mean squared deviation | 2,000 | 1.5 s, so use a variance |

## What's proved and what's only tested
It's proved that built-in aggregates get the exact answer that they have on all the rows together,
however those are divided. So does each group on its own rows, if nothing is marked overall. It's
also proved that a run only answers if every round counted each listed shard exactly once.

The main things that are only tested are the answers of your own mergeable aggregates, the answers
by group of a plan that has an `.overall()` mark, and JSON.

### What's proved
The main claims are in proved.stet, and src/proofs/meaning.stet says what a formula means. These
gaps apply to them all:
- They're about calls that return. Nothing proves that a call doesn't panic, or that it ends.
- **An answer is only proved for an output that has just built-in aggregates, or is a raw aggregate
  of such formulas. With keys, no output may have an `.overall()` mark.** A "right" reply may have
  any state for a Merge.
- `run` and `run_by_group` are proved with this package's own `ask` closures, and not with yours.
  For each, one of those closures returns any replies at all.
- Anything is only said to be sorted if any two of its items can be compared without a panic.

**Without keys**
- `split` and then `run_on` give a formula's answer on all the rows, however they're divided or
  ordered. A raw aggregate is given every row that has all its arguments, once and sorted. The run
  only fails if a shard has rows but lacks one of the plan's columns as numbers.
- `work` gives the right reply for its rows, and both merges turn right replies into the right one,
  in any order and grouping. `run` accepts those that cover each listed shard once, and gives the
  same answers as `run_on`.
- However `work`'s replies are lost, repeated or reordered, any answer is that of the listed shards.

**With keys,** on shards that have the keys' columns
- `run_by_group_on` gives a group just if some row has its keys, unless it's in the rest. Its
  answers are those that the outputs have on just its rows.
- A limit of N keeps N groups, or all of them if there are fewer, and none in the rest has more rows
  than one that's kept. There's a rest just if some group wasn't kept. It's last, says how many
  groups it has, and has the answers of just their rows.
- `run_by_group` does all this too, if the replies that it accepts are right. Whatever arrives, it
  keeps at most N groups, sorted and each once, and the rounds that reply by group have to agree on
  the groups.
- `work` puts each row in the group that has its keys, and gives each group the right partial values
  of its own. Both merges keep those right. If values are sent by group, `work` fails unless each of
  its groups is listed.

**Refusals**
- Whatever arrives, a run only answers if each round's replies are to that round and run, cover
  every listed shard exactly once, and cover no other. Any that covers no shards holds nothing.
- A list that has a name twice is refused. A shard that's called missing, doubled or unlisted is so.
- `work` and the merges refuse a request with another fingerprint, an unknown round or the wrong
  number of values. Without keys, they refuse no request that the plan could have sent.
- Given a right request, `merge` fails just if a shard is doubled or a reply doesn't fit, and
  `merge_batches` just if a batch is another shard's or doesn't fit. To fit, it has to quote the
  request, have the right shape and possible counts and sums, and name a shard or hold nothing.
  Whatever `work` or a merge gives fits.

**Plans and numbers**
- `needs_raw_values()` names exactly the outputs' aggregates that have no declared way to merge.
- No two steps are identical, unless one is overall and the other by group. Each partial value is
  listed once. A shard computes or is sent all that it reads, and what's sent is already finished.
- `split` keeps the limit that you pass, and refuses one that's negative or has no keys.
- Each method in the table under Formulas means what its name says. That leaves out arithmetic and
  comparisons on a missing value, and whether a `both` or `either` that isn't true is 0 or missing.
- Adding, subtracting, multiplying, dividing and comparing Numbers is exact. That a large fraction's
  common factor divides it is checked on every call.
- `add_row` keeps a Table's rows, and refuses just a row of the wrong width.
- Each stage of your own aggregate calls your functions as it should, to start, add a row, merge and
  finish. That the stages add up to the right answer is only tested.

### What's only tested
Random formulas, aggregates, keys, marks and limits are run on rows that are divided and merged at
random, and compared with a model that evaluates them directly. That and other tests cover:
- The answers that the gaps above leave out, the overall partial values of a round by group, which
  aggregates a mark reaches, and which of two equally large groups is kept.
- That a run by group succeeds when nothing is wrong, and which error it gives otherwise, as for a
  shard that lacks a key's column. That no run asks anything after a refusal.
- That different plans have different fingerprints, and different values have different digests. So
  it's only tested that a reply to other values is refused.
- That `split` accepts valid formulas, which error it gives for others, and that `Aggregate.raw`,
  `Aggregate.mergeable` and `of` pass on what you give them.
- That parts which are written the same are shared, and that no round, sent value or step is wasted.
- That a Number is in lowest terms, so that `==` compares values and keys, and its conversions.
- The formula methods' other cases, `merge.check`, `Table.of_ints`, printed plans, JSON, the size of
  replies, and speed.

## Working on the package
| Where | What's there |
|-|-|
| shardsplit.stet | The public names |
| src/ | The code. Start at plan.stet, and then read coordinator.stet, work.stet, merging.stet and refusals.stet |
| src/proofs/ | Definitions and lemmas for the claims, which `stet prove` checks. It saves long searches in proofs/ |
| tests/ | Tests of what the package answers and refuses, which `stet test` runs in seconds |
| test/ | Programs that time large inputs, which `stet test --scripts` also runs. Stet requires this name |
| slow/importer.sh | A script to run by hand, which runs and proves this page's programs from a new project |
| NOTES.md | The rules that must always hold, and smaller ones that this page leaves out |
