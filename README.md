# shardsplit

Averaging the averages from ten servers gives the wrong answer. This Stet package takes formulas
that contain aggregates, and splits them into what each shard computes, how the partial values merge
and a final step. Its arithmetic is exact, so the answer is the same however the rows are divided.
It does no input or output: you carry its messages between your machines.

Add it to a program with `stet add PATH/TO/THIS/FOLDER local/shardsplit`, and then:

```stet
import local/shardsplit { Table, column, split }
import uuid

fn main() {
  ms = column("ms")
  plan = split([("mean", ms.mean()), ("above", ms.is_above(ms.mean()).count_true())])
  Console.print("{plan}")

  shards = [
    Table.of_ints(["ms"], [[10], [20], [30]]),
    Table.of_ints(["ms"], []),
    Table.of_ints(["ms"], [[101]]),
  ]
  names: List<Text> = ["north", "south", "west"]

  // Each run needs a new name. The closure is called once for each round, and is where you'd call
  // your servers. Unless each one that's listed replies exactly once, the run fails.
  run = uuid.v4(Random.bytes(16))
  answers = plan.run("{run}", names, request => {
    List.filled_by(shards.size, at => plan.work(request, names[at], shards[at]))
  })

  for name, answer in answers {
    if answer is some(number) { Console.print("{name} is {number}") }
  }
}
```
```text
Round 1
  Each shard replies with
    #1 = count(ms), merged by adding
    #2 = sum(ms), merged by adding
  Once merged
    #3 = #2 / #1
Round 2
  Sent back to the shards: #3
  For each row
    #4 = #3 < ms
    #7 = if #4 then 1 else missing
  Each shard replies with
    #8 = count(#7), merged by adding
Outputs
  mean = #3
  above = #8
mean is 161/4
above is 1
```

demo/main.stet is a longer program, with JSON messages and two aggregates of its own.

## Formulas
A `Formula` is a plain tree. Start from `column(name)`, `whole(n)`, `constant(number)` or
`row_count()`, and go on with its methods:

| Kind | Methods |
|-|-|
| Arithmetic | `plus`, `minus`, `times`, `over`, `negated`, `absolute` |
| Conditions, which are 1 or 0 | `is_below`, `is_at_most`, `is_above`, `is_at_least`, `equals`, `is_missing`, `is_false`, `both`, `either` |
| Choices | `x.only_if(condition)`, `condition.choose(a, b)`, `x.or_else(fallback)` |
| Aggregates | `count`, `count_true`, `sum`, `minimum`, `maximum`, `mean`, `population_variance`, `sample_variance` |

Unless the plan has [keys](#groups), an aggregate is over all the rows, even when it's inside
another. In an output, every column has to be inside an aggregate.

A value is a `Number`, which is an exact fraction, or none if it's missing. Make one with
`Number(3)`, `Number.fraction(1, 3)`, `Number.parse("19.99")` or `Number.from_float(0.5)`, and read
one by printing it, or with `to_int()` or `to_float()`. As in SQL, an operator on a missing value
gives a missing value, and aggregates skip those. **Dividing by 0 gives a missing value too.** The
sum of no values is 0, and their mean is missing. Formulas compute only with numbers, but a
key can be text.

`Number.parse` reads a whole number, a decimal or a fraction such as `-7/2`, exactly. The first two
can have an exponent, as in `1e+05` or `1.5E-3`, **from -9,999 to 9,999.** Any other text gives
none, which a table takes as a missing value, so check for that if your text may be malformed.

There's no plain `variance`, since other tools disagree about its divisor: `population_variance`
divides by n, and `sample_variance` by n - 1. A square root isn't exact, so for a standard
deviation, take the root of the variance's `to_float()`.

## Your own aggregates
If one is a formula of others, just write that, and it shares their partial values. A weighted mean
is `w.times(x).sum().over(w.only_if(x.is_missing().is_false()).sum())`. Otherwise declare it:

```stet
import local/shardsplit { Aggregate, Merge, Number, Table, column, split }

fn start(arguments: [Number]) -> List<Number> { [arguments[0]] }
fn multiply(edit state: List<Number>, other: [Number]) { state[0] = state[0].times(other[0]) }
fn finish(state: [Number]) -> Number? { state[0] }
fn middle(sorted_rows: [List<Number>]) -> Number? { (try sorted_rows.get(sorted_rows.size / 2))[0] }

fn main() {
  merge = Merge { name: "multiply", empty: [Number(1)], of_row: start, combine: multiply }
  merge.check([[Number(2)], [Number(-3)], [Number(7)]])
  product = Aggregate.mergeable("product", merge, finish)
  median = Aggregate.raw("median", middle)

  x = column("x")
  plan = split([("product", product.of([x])), ("median", median.of([x]))], [product, median])
  answers = plan.run_on([Table.of_ints(["x"], [[9], [2]]), Table.of_ints(["x"], [[5]])])
  Console.print("{answers}, with raw values for {plan.needs_raw_values()}")
}
```
```text
Map { "product": some(90), "median": some(5) }, with raw values for ["median"]
```

- A `Merge` has to give the same state in any order and grouping, and its `empty` has to change
  nothing. A plan takes that on trust. `merge.check(rows)` tries it on your samples.
- A raw aggregate has no way to merge, so the shards send every row's arguments, and it's given them
  all, sorted. It's never approximated. `plan.needs_raw_values()` names these before anything runs.
- Your functions have to cope with no rows, even in a branch that `choose` doesn't take.
- **A formula and a shard know an aggregate or a Merge only by its name.** So put its settings in
  the name, as in `p90`, and change the name when you change what it does. Otherwise the states of
  machines with different settings are merged, and if a formula has two aggregates of one name but
  only one is passed to `split`, both get its answer.

## Groups
Give `split` some `keys`, and run the plan by group, to get a line for each route, customer or day:

```stet
import local/shardsplit { Number, Table, column, split }

fn visits(rows: [(Str?, Int)]) -> Table {
  var table = Table(["ms"], text_columns: ["route"])
  for (route, ms) in rows { table.add_row([Number(ms)], texts: [route]) }
  table
}

fn main() {
  ms = column("ms")
  outputs = [("mean", ms.mean()), ("share", ms.sum().over(ms.sum().overall()))]
  plan = split(outputs, keys: [column("route")])
  Console.print("{plan}")

  shards = [
    visits([("/home", 10), ("/cart", 100), ("/home", 20)]),
    visits([("/home", 90), ("/cart", 300), (none, 40)]),
  ]

  for group in plan.run_by_group_on(shards) {
    var line = "{group.keys[0]}:"
    for name, answer in group.answers {
      if answer is some(number) { line.add(" {name} {number}") }
    }

    Console.print(line)
  }
}
```
```text
Keys: route
Round 1
  Each shard replies with, one for all
    #5 = sum(ms), merged by adding
  Each shard replies with, one for each group
    #2 = count(ms), merged by adding
    #3 = sum(ms), merged by adding
  Once merged, one for each group
    #4 = #3 / #2
    #6 = #3 / #5
Outputs
  mean = #4
  share = #6
"/cart": mean 200 share 5/7
"/home": mean 40 share 3/14
missing: mean 40 share 1/14
```

- A key is a column, or a formula of one row, such as `ms.is_above(whole(50))`. `split` refuses one
  that has an aggregate, with `:aggregate_in_key`.
- Rows whose keys are all equal form a group, whichever shards hold them. A key's value is
  `:number(n)`, `:text(t)` or `:missing`. Numbers are compared by value and text exactly, a number
  never equals text, and a missing key isn't the empty text.
- There's a group just if some row has its keys. Groups are ordered by the first key, then the
  second, and so on: numbers rising, then text by code point, then missing.
- **An aggregate is over the row's own group,** even inside another, and so are your own. One that's
  marked by `.overall()` is over all the rows. The mark doesn't pass to the aggregates inside it. On
  a formula of several, such as a weighted mean, it marks each of the outermost.
- Text can only be a key. A shard with rows refuses a round that would compute with a text column,
  even to count it or to make a key, with `:text_column(name)`.
- `run_by_group` and `run_by_group_on` take the place of `run` and `run_on`, and every other call is
  the same. Using the wrong pair fails with `:has_keys` or `:no_keys`.
- Grouping adds no round, except that a plan of only constants needs one to find its groups.

## The largest groups
Add a `limit` to keep just the groups with the most rows. All the other rows form one more group,
the rest, so the lines still add up to the total:

```stet
import local/shardsplit { Number, Table, column, split }

fn main() {
  var table = Table(["ms"], text_columns: ["route"])
  visits = [("/home", 10), ("/pay", 50), ("/cart", 99), ("/home", 20), ("/faq", 30), ("/cart", 1)]
  for (route, ms) in visits { table.add_row([Number(ms)], texts: [route]) }

  plan = split([("total", column("ms").sum())], keys: [column("route")], limit: 2)
  Console.print("{plan}")

  for group in plan.run_by_group_on([table]) {
    label = if group.rest_of is some(count) { "{count} others" } else { "{group.keys[0]}" }
    if group.answers["total"] is some(total) { Console.print("{label}: {total}") }
  }
}
```
```text
Keys: route
Limit: 2, keeping the groups with the most rows (#2)
Round 1
  Each shard replies with, one for each group
    #2 = count(1), merged by adding
    #4 = sum(ms), merged by adding
Outputs
  total = #4
"/cart": 100
"/home": 30
2 others: 80
```

- A limit is 0 or more, and needs keys. `split` refuses any other, with `:negative_limit` or
  `:limit_without_keys`.
- Every row counts toward its group's size, even if its values are missing. Of groups with equally
  many rows, the earlier one in the usual order is kept first.
- The kept groups come in the usual order, and the rest comes last. There's a rest just if some
  group wasn't kept. **Its `keys` are empty,** and its `rest_of` says how many groups went into it.
  On every other line, that's none.
- **The rest is one group in every way.** Its mean is that of all its rows, and that's the mean
  which its rows are compared with in `ms.is_above(ms.mean())`. So a limit can change an overall
  aggregate too, if there's one by group inside it.
- A limit adds no round, since the first one counts the rows. It shortens the report and not the
  messages, as each shard still replies for every group that it holds.

## On several machines
Every machine calls `split` with the same outputs and keys, in the same order, and the same
aggregates and limit.

| Call | Where | What it does |
|-|-|-|
| `plan.run(name, shards, ask)` | The coordinator | Takes the run's name and its shards' names. Calls `ask` with each round's `Request`, checks and merges the replies that it returns, and gives the answers by name |
| `plan.run_by_group(name, shards, ask)` | The coordinator | The same for a plan with keys. Gives each group's keys and answers |
| `plan.work(request, name, table)` | A shard | Returns the `Reply` of the shard that has this name. A shard keeps nothing between rounds |
| `plan.merge_batches(request, name, batches)` | A shard | Makes its one reply from what `work` gave for each batch of its rows |
| `plan.merge(request, replies)` | Anywhere | Makes one reply from different shards' replies, as in a tree of servers. It covers all their shards |

In either merge, a running total should come first, where it isn't copied.

**Every round's replies have to cover each listed shard exactly once,** even one that has no rows.
Otherwise `run` fails with a `RunError`, gives no answers and asks no further round. Names are any
text, and are compared exactly.

| Error | When |
|-|-|
| `:missing_shard(name)` | No reply covers a shard that's on the list |
| `:doubled_shard(name)` | Two replies cover a shard. `merge` refuses that too |
| `:unlisted_shard(name)` | A reply covers a shard that isn't on the list, or `merge_batches` is given another shard's batch |
| `:listed_twice(name)` | The list has a name twice. Nothing is asked |
| `:wrong_reply` | A reply is to another run, round or plan, or to other values, or has a missing count or sum, or a count that's negative or isn't whole, in any group. Or a group has the wrong number of keys, or with a limit, more rows than an Int can count. Or the reply covers no shards, but has a group or a value that isn't that of no rows |
| `:wrong_request` | `work` or a merge is given a request from a plan with different steps or keys, or another limit |
| `:new_group(keys)` | A shard needs a group's value that wasn't sent, or a round has a group that an earlier one didn't |
| `:lost_group(keys)` | A round that replies by group lacks one that an earlier round had |

A reply can't hold a shard or a group twice, so JSON that does is refused as it's read, with a
`json.Error`.

**These are still up to you:**
- **Give each run a new name,** as the examples do with a UUID, and do so when you try one again. A
  late reply to an earlier run of the same name can be counted.
- List every shard, keep each row on just one of them, and don't change the rows between rounds. A
  change is only noticed if a whole group comes or goes between two rounds that reply by group.
- Have a shard's batches hold each of its rows once. `merge_batches` can't tell if one is lost or
  repeated, so never use it on replies that a retry may have doubled.
- Time out and retry inside `ask`, and keep one reply from each shard. A second is refused, and is
  never dropped for you.
- Beyond the refusals, shards are trusted, and so is what they say about which shards they cover.
  Totals that can't go together can give a negative variance. A state in a reply goes to your
  functions as it is, so one of the wrong length can make them panic.

`Request` and `Reply` can be written as JSON. So can a `Formula`, by `json.encode_deep`, which
refuses one that's nested much more than 120 operators deep. To run a plan on an engine of your own,
read its `steps`, `constants`, `rounds` and `outputs`. Its variances come from sums of squares,
which lose digits if that engine uses floats. A sum with a very long denominator may be in a reply
as `{"long_sum":"14/4"}`, in place of `{"reduced":"7/2"}`. That's the same number, but needn't be in
lowest terms. Answers always are.

With keys, also read `keys` and `key_steps`. A round's `sent`, `partials` and `finishing` have one
value for all the rows, and `sent_by_group`, `partials_by_group` and `finishing_by_group` have one
for each group. If it `replies_by_group`, a reply has just the groups that its shards hold.

With a `limit`, the first round's partial value `size_step` counts each group's rows. In every
round, the partial values of the groups that aren't kept are merged, and finished as one group's. A
request has the rest's values once, under no keys, and an empty list for each group that uses them.

### What a reply quotes
A reply doesn't repeat the values that were sent, but quotes a digest of them. In Stet, a request's
`values` are made by `Values(numbers)` and read by `.numbers`, and a reply's `request` is
`request.quote()`. A shard that doesn't use this package can make its reply from the request's JSON.
Here is a request with groups, and a reply:

```json
{"run":"tuesday","plan":"f00d","round":1,"values":["1/3",null],
 "groups":[[[{"text":"/home"}],["15"]]]}

{"request":{"run":"tuesday","plan":"f00d","round":1,
  "digest":"4ad11d9f820ddbea73547a6b06066b5e6c8b29b7bded136104872bea915f49a5"},
 "shards":["north"],"partials":[{"reduced":"2"}],
 "groups":{"digest":"27570c28dae6e00a441cbc8ebdc086837c74b41643bb0626b3097c0c4cf59614",
  "partials":[[[{"text":"/home"}],[{"reduced":"1"}]]]}}
```

- `request` has the request's `run`, `plan` and `round`, and the `digest` of its `values`. That's
  always needed, even if they're `[]`. A reply without it fails to be read, with a `json.Error`.
- The reply has `groups` just if the round `replies_by_group`, even if the shard has no rows. That
  has the `digest` of the request's `groups` if it has any, and otherwise has no `digest`.
- **A digest is the SHA-256, in lowercase hex, of the member's value exactly as `json.encode` wrote
  it in the request,** from its `[` to its `]`, in UTF-8. Above, those are `["1/3",null]` and
  `[[[{"text":"/home"}],["15"]]]`. Hash all the groups, and not just the shard's own.
- If you've parsed the request, write the value again in the same order, with no spaces. Escape only
  `"`, `\` and the characters below U+0020, as `\"`, `\\`, `\b`, `\t`, `\n`, `\f`, `\r` or else in
  lowercase as `\u001f`. In Python that's
  `json.dumps(value, separators=(",", ":"), ensure_ascii=False)`.
- Partial values are in the order of the round's `partials` and `partials_by_group`. Each is
  `{"reduced":"7/2"}`, `{"reduced":null}`, `{"state":["1","2"]}` or `{"raw":[["1"],["2"]]}`. A key
  is `{"number":"7/2"}`, `{"text":"/home"}` or `"missing"`. `shards` has the shard's own name.

## Speed
On one core, a mean or a variance of a million whole numbers takes about 0.1 s, and of a million
floats about a second. Rows and replies are merged by halves, so a state can grow with its rows.
Have your `combine` make one pass over its two states, as the demo's does, since both can be large.
Checking a round's replies from 10,000 shards takes about a millisecond. A million rows in 100,000
groups take 2 to 4 s for two rounds, in memory, through JSON or in small batches. Every shard is
sent every group's values, so with many of both, it's reading the requests that takes the time.
Keeping ten of those groups takes about 1 s for one round, and 2 to 3 s for two. The means of 60,000
columns, for 200 rows on 100 shards, take about 2 s, whatever order each shard has its columns in.
Counting the rows above the mean of 100,000 ratios, on 1,000 shards, takes about 2 s in memory or
through JSON, if the request is read once. The mean is 248 KB long, but each count's reply is under
1 KB.

These are slower:
- **Dividing by a column inside an aggregate.** The exact sum gets longer with each new divisor. The
  mean of a million ratios of six-digit numbers takes 3 s, and their variance 20 s. The mean of just
  100,000 ratios of floats takes 7 s.
- **Using such a mean on every row,** since each row then works with all of its digits. The mean
  absolute deviation of 20,000 ratios of six-digit numbers takes 2 s. **The time grows with nearly
  the square of the rows:** 40,000 take 6 s, and 100,000 take 30 s. It's slower still to compare or
  multiply two such values. The largest of those 20,000 deviations takes 20 s, and the mean square
  of just 2,000 takes 1.5 s, so use a variance for that.
- **A limit can bring that on,** since the rest's mean comes from all of its rows. In 1,000 groups,
  the mean absolute deviations of the 20,000 ratios take 0.07 s, and with a limit of 10 they take
  2 s. Through JSON that's 40 s, as each shard replies with a long sum for each of its groups in the
  rest. Deviations from an `.overall()` mean give every group a long answer, and take 15 s.
- **Thousands of merges into a total that has raw values,** since each call checks them all.
  Keep the batches' replies, and merge them once.
- **Building a formula in a loop that uses it twice.** It's a tree, so it doubles each time.

## What's proved
The main rules are in proved.stet. What a formula means is in src/proofs/meaning.stet, and the textbook
aggregates are in src/proofs/statistics.stet. These gaps apply to every rule:
- The rules are about calls that return. Nothing proves that a call doesn't panic, or that it ends.
- **An answer is only proved for two kinds of output:** one that has just built-in aggregates, and a
  raw aggregate of such formulas. Wherever a reply is called right, that leaves out the state of a
  Merge, with or without keys.
- **With keys, answers are only proved if no output has an `.overall()` mark.**
- `run` and `run_by_group` are proved with this package's own `ask` closures, and not with yours.
  For each, one of those closures returns any replies at all.
- Whatever is said to be sorted is so provided that any two items can be compared without a panic.

**Answers, without keys**
- **`split` and then `run_on` give the answer that a formula has on all the rows together,** however
  they're divided or ordered, and even if some shards are empty. That includes means, variances,
  aggregates inside others, missing values and each operator.
- A raw aggregate's answer is your function's on the values of every row where none is missing. They
  are sorted, and none is dropped or repeated.
- `run_on` only fails if a shard has rows but lacks one of the plan's columns, or has it as text.
- `work` gives the right reply for a shard's rows, under its name. Given a request that it accepts,
  it fails just if the shard has rows but lacks a column of numbers that the round reads.
- `merge` turns right replies from different shards into the right one for all their rows, so they
  can be merged in any order and in a tree of any shape. `merge_batches` does the same for one
  shard's batches.
- `run` accepts right replies that cover each listed shard once, and gives the same answers as
  `run_on` from them.
- If each reply is what `work` gave its shard, then however they're lost, repeated or reordered, any
  answer from `run` is the one for the listed shards' rows. If each shard is listed once, replies
  once in every round and no other does, `run` only fails for a column that's missing or is text.

**Groups and limits**

These are for shards that have the keys' columns. Two keys count as the same if they're `==`, and
it's only tested that this compares Numbers by value.
- **`run_by_group_on` gives a group just if some row has its keys, unless it's in the rest. Its
  answers are those that the outputs have without keys, on just its rows,** however those are
  divided or ordered.
- **With a limit of N, it keeps N groups, or all of them if there are fewer. There's one more line,
  which is last and has no keys, just if some group wasn't kept.** Without a limit there's no rest.
- **No group in the rest has more rows than one that was kept.** `rest_of` is the number of those
  groups, and the rest's answers are those of just their rows.
- `run_by_group` does all this too, if the replies that it accepts are right.
- Whatever replies arrive, it gives at most N groups and one rest. No group is there twice, and
  those that are kept are sorted.
- In a round that replies by group, `work` puts each row in the one group that has its keys, and
  replies for just those groups. Each group's own partial values are right for its rows and for the
  values that were sent. The overall ones are only tested.
- `merge` and `merge_batches` turn replies that are right about a group into one that's right for
  all its rows, in any order and in a tree of any shape.

**Counting shards, and refusals**
- **Whatever replies arrive, `run` and `run_by_group` only answer if each round's replies cover
  every listed shard exactly once, cover no other, and are to that round of a run of this name.
  Any that covers no shards has no groups, and holds just what no rows give.**
- They refuse a list that has a name twice. An error for a missing, doubled or unlisted shard names
  one that really is. A merged reply covers just the shards that its parts did.
- `work` and the merges refuse a request that has another fingerprint, an unknown round or the wrong
  number of values. They also refuse one that has groups when its round is sent none, or the
  reverse. Without keys, they refuse no other.
- `merge` refuses replies just if two cover the same shard, or one doesn't fit. A reply doesn't fit
  if it quotes another run, plan, round or digest, has partial values of the wrong number, kind or
  width, or has an impossible count or sum, in any group. Nor does one that has a group with the
  wrong number of keys, or has groups when its round doesn't or the reverse. Nor does one that
  covers no shards, unless it has no groups and holds just what no rows give.
- `merge_batches` is the same, but refuses another shard's batch in place of a doubled shard.
- A reply that `work` or a merge gives always fits its request.
- With keys, `work` fails if the request sends values by group and doesn't list one of the shard's
  groups, or if the round's aggregates need a column that the shard doesn't have as numbers.
- A round that replies by group is only accepted if it has the same groups as earlier ones,
  including those in the rest.

**Plans and their parts**
- `needs_raw_values()` names exactly the aggregates that are in an output and have no declared way
  to merge.
- No two of a plan's steps are identical, unless one is overall and the other by group. Each partial
  value is listed once, in one round.
- Whatever a shard's steps read is a constant, is computed on the shard, or is listed as sent to it.
  Whatever is listed as sent was finished in an earlier round.
- `split` gives a plan the limit that you pass, and refuses one that's negative or has no keys.
- Each method in the table under Formulas means what its name says. That leaves out arithmetic and
  comparisons with a missing operand, and whether a `both` or an `either` that isn't true is 0 or
  missing.
- Adding, subtracting, multiplying, dividing and comparing Numbers is exact. That a large fraction's
  common factor divides it is checked on every call.
- `add_row` keeps a Table's rows, and refuses just a row with the wrong number of numbers or texts.
- For your own aggregates in any other output, each stage is proved by itself, and it's only tested
  that they add up to the right answer. A Merge's state starts as `empty`. Each row that has all its
  arguments is added by `of_row` and `combine`, and states are merged by `combine`. Raw values are
  gathered from every such row, and merging keeps them all. Your function is given what was merged.

## What's only tested
- The answer of an output that has an aggregate with a Merge, or that computes something from a raw
  aggregate. Random nested formulas, on rows that are divided and merged at random, are compared
  with a model that evaluates them directly (tests/agreement.tests). Random aggregates, with up to
  40 arguments and a random empty state, are compared with their own functions on all the rows
  (tests/drawn_aggregates.tests). Your Merge's laws are taken on trust.
- The answers of a plan that has keys and something marked overall, which aggregates a mark reaches,
  and that it changes nothing in a plan without keys. Random keys, marks, batches and merges are
  compared with the model (tests/group_agreement.tests).
- Which of the groups with equally many rows a limit keeps, and that a limit adds no round. Random
  limits are compared with the model too.
- That a run by group succeeds when nothing is wrong, and which error it gives otherwise. That
  includes refusing a shard that lacks a key's column, or a request that lacks the rest's values.
- That nothing is asked after a list or a round is refused, and whole runs in which replies go
  astray and are also merged on the way and sent as JSON (tests/counting.tests and
  tests/deliveries.tests).
- That `Aggregate.raw`, `Aggregate.mergeable` and `of` pass on the name, functions and arguments
  that you give them. The proofs start from what they return.
- That `split` accepts valid formulas, and which error it gives for the others.
- That plans with different steps, keys, marks or limits have different fingerprints, and that
  different values, for all or for the groups, have different digests. So it's proved that a reply
  with another digest is refused, and tested that one to other values is (tests/quoting.tests). That
  also tests that a reply's size doesn't depend on them, and that one can be made from the JSON.
- That parts which are written the same are shared, that there are no more rounds than needed, and
  that a shard is sent and computes nothing that it doesn't need.
- That merging stays cheap as partial values grow, and with many shards or groups
  (tests/merging_cost.tests, and the scripts in test/). Those also time sums of long fractions,
  and wide tables.
- That a Number is in lowest terms, so that `==` compares values, and its conversions. Reading one
  from text is compared with a second reader (tests/reading.tests).
- The formula methods on missing values (tests/methods.tests), `merge.check`, `Table.of_ints`, the
  printed plan and JSON.
- That the four programs above print what's shown, and can be proved one after another from a new
  project, with an empty cache (slow/importer.sh, which is run by hand).
