// The mean of many ratios is a fraction with tens of thousands of digits. This times rounds that
// are sent one, each against a round that does less with it, so the machine's speed doesn't matter.
import json
import shardsplit {
  Formula, Group, Number, Plan, Reply, Request, RunError, Table, column, split, whole,
}
import ./timing { Bound, exit_code, keeps_up, timed }
import ./workloads { with_running_total }

// Putting every sum in lowest terms would take at least 45 times as long.
const bound = Bound { times: 15, slack: 1s }

fn ratio() -> Formula { column("x").over(column("y")) }
fn deviation() -> Formula { ratio().minus(ratio().mean()).absolute() }

// Each table holds consecutive rows.
fn tables(row_count: Size, shard_count: Size) -> List<Table> {
  rows_in_each = row_count / shard_count
  List.filled_by(shard_count, table => {
    rows = List<List<Int>>.filled_by(rows_in_each, at => {
      i = table * rows_in_each + at
      [100_000 + 7919 * i % 900_000, 100_000 + 104_729 * i % 900_000, i % 1000]
    })

    Table.of_ints(["x", "y", "key"], rows)
  })
}

// The same fraction, with no arithmetic on the mean for each row.
fn mean_deviation_from_sums() -> Formula {
  above = ratio().only_if(ratio().is_above(ratio().mean()))
  excess = above.sum().minus(ratio().mean().times(above.count()))
  excess.plus(excess).over(ratio().count())
}

fn float_in(group: Group) -> F64? { try group.answers["a"]?.to_float() }

fn deviations_keep_up() -> List<Bool> {
  shards = tables(20_000, 10)
  (direct, from_sums) = ([("a", deviation().mean())], [("a", mean_deviation_from_sums())])

  // Counting the deviations works each one out, but doesn't add them.
  counting = timed(() => _ = split([("a", deviation().count())]).run_on(shards))
  overall = timed(() => {
    answers = split(direct).run_on(shards)
    is_right =
      answers == split(from_sums).run_on(shards) and answers["a"]?.to_float() == 0.9040100363376717
    if not is_right { panic("the mean deviation is wrong") }
  })

  limited = timed(() => {
    groups = split(direct, keys: [column("key")], limit: 10).run_by_group_on(shards)
    is_right = groups == split(from_sums, keys: [column("key")], limit: 10).run_by_group_on(shards)
      and groups.size == 11
      and groups[..10].map(group => "{group.keys[0]}").join("") == "0123456789"
      and float_in(groups[0]) == 0.8925152164323435
      and float_in(groups[10]) == 0.9046707819328375
      and groups[10].rest_of == 990
    if not is_right { panic("the groups' mean deviations are wrong") }
  })

  [
    keeps_up("A mean deviation", overall, counting, bound),
    keeps_up("With a limit", limited, counting, bound),
  ]
}

// Adding values up takes about as long as working them out, whatever they do with the mean, and
// however their rows are grouped, divided and merged.
fn sums_keep_up() -> List<Bool> {
  (r, mean) = (ratio(), ratio().mean().overall())
  formulas = [
    ("r - mean", r.minus(mean)),
    ("r / mean", r.over(mean)),
    ("x * mean", column("x").times(mean)),
    ("the greater of r and mean", r.is_above(mean).choose(r, mean)),
    ("y / x - mean", whole(1).over(r).minus(mean)),
  ]

  var results = List<Bool>()
  for (name, formula) in formulas {
    outputs = [formula.count(), formula.sum()]
    for (shard_count, is_in_turn) in [(1, false), (5000, false), (5000, true)] {
      shards = tables(5000, shard_count)
      times = outputs.map(output => timed(() => {
        plan = split([("a", output)], keys: [column("key").is_below(whole(300))])
        _ = if is_in_turn { with_running_total(plan, shards) } else { plan.run_by_group_on(shards) }
      }))

      way = if is_in_turn { "in turn" } else { "by halves" }
      results.push(
        keeps_up("Adding {name} from {shard_count} tables {way}", times[1], times[0], bound)
      )
    }
  }

  results
}

// Each request is read once, for all the shards. If `is_changed`, the first has another mean.
fn count_through_json(plan: Plan, shards: [Table], is_changed: Bool) -> Number? {
  names = List<Text>.filled_by(shards.size, at => "server-{at}")
  plan.run("tuesday", names, request => {
    message = json.encode(request)
    asked = json.decode<Request>(message)
    List.filled_by(shards.size, at => {
      reply = json.encode(
        if is_changed and at == 0 {
          other = json.decode<Request>(message.replace(`"values":["`, `"values":["1`))
          plan.work(other, names[at], shards[at])
        } else {
          plan.work(asked, names[at], shards[at])
        }
      )

      if request.round == 1 and reply.size >= 1000 { panic("a count takes {reply.size} bytes") }
      json.decode<Reply>(reply)
    })
  })["above"]
}

fn replies_keep_up() -> Bool {
  plan = split([("above", ratio().is_above(ratio().mean()).count_true())])
  shards = tables(100_000, 1000)
  in_memory = timed(() => _ = plan.run_on(shards))
  sent = timed(() => {
    if count_through_json(plan, shards, is_changed: false) != Number(32_390) {
      panic("a wrong count")
    }
  })

  _ = count_through_json(plan, shards, is_changed: true) catch RunError.wrong_reply {
    return keeps_up("Counting the rows above the mean through JSON", sent, in_memory, bound)
  }

  panic("a reply to another mean was counted")
}

fn main() -> u8 {
  results = [replies_keep_up()] + deviations_keep_up() + sums_keep_up()
  exit_code(results)
}
