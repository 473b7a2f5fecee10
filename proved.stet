// The package's main promise, stated of the calls that a user makes.
import ./shardsplit { Aggregate, Formula, Group, Number, Plan, Reply, Table, split }
import ./src/aggregate { is_declared_raw }
import ./src/keys { Keys, are_in_order }
import ./src/number { value_of }
import ./src/partial { is_handed }
import ./src/plan {
  RowList, counts_each_once, has_no_group_twice, have_no_mark, keeps_to, kept_in, keys_in, rest_in,
  one_reply_from_each, raw_answer_is_the_originals, rows_held, rows_of,
}
import ./src/proofs/meaning { Row, is_built_in, meaning, on_each_row }
import ./src/proofs/rational { integer }
import ./src/proofs/repeats { has_repeat }
import ./src/proofs/step_values { are_built_in }
import ./src/proofs/summary { all_are_present, complete }

pub fn split_and_run(
  outputs: [(Str, Formula)],
  aggregates: [Aggregate],
  shards: [Table],
) -> Map<Text, Number?> {
  // However some rows are divided among the shards, each output has its answer on all of them.
  claim every all: RowList {
    if succeeds and is_permutation(rows_of(shards), all.rows) {
      has_answers(result, outputs, aggregates, all.rows)
    }
  }

  plan = split(outputs, aggregates)
  answers = plan.run_on(shards)
  proof answers_are_the_originals(plan, outputs, aggregates, answers)
  answers
}

// Whether each output has the answer that its formula has on these rows. Of the outputs that have
// one of the user's own aggregates, only those in `has_raw_answer` are covered.
spec fn has_answers(
  answers: Map<Text, Number?>,
  outputs: [(Str, Formula)],
  aggregates: [Aggregate],
  rows: [Row],
) -> Bool {
  opaque

  every (name, formula) in outputs {
    answers.get(name) is some(answer)
      and has_raw_answer(answers, name, formula, aggregates, rows)
      and if is_built_in(formula) {
        every row: Row { value_of(answer) == meaning(formula, row, rows) }
      }
  }
}

// An output that applies a raw aggregate to built-in formulas has that aggregate's answer when it's
// handed their values, in order, for every row where none is missing.
spec fn has_raw_answer(
  answers: Map<Text, Number?>,
  output: Str,
  formula: Formula,
  aggregates: [Aggregate],
  rows: [Row],
) -> Bool {
  :own(name, arguments) = formula else return true
  if not is_declared_raw(aggregates, name) or not are_built_in(arguments) { return true }
  answers.get(output) is some(answer) and any declared in aggregates {
    declared.name == name and is_handed(declared, complete(on_each_row(arguments, rows)), answer)
  }
}

proof fn answers_are_the_originals(
  plan: Plan,
  outputs: [(Str, Formula)],
  aggregates: [Aggregate],
  answers: Map<Text, Number?>,
) {
  require plan.declares(aggregates),
    every (name, formula) in outputs { plan.computes(name, formula) }
  claim every all: RowList {
    if plan.are_answers(answers, all.rows) { has_answers(answers, outputs, aggregates, all.rows) }
  } by {
    prove every (output, formula) in outputs {
      has_raw_answer(answers, output, formula, aggregates, all.rows)
    } by {
      if formula is :own(name, arguments)
          and is_declared_raw(aggregates, name)
          and are_built_in(arguments) {
        raw_answer_is_the_originals(plan, aggregates, answers, output, name, arguments, all.rows)
      }
    }
  }
}

// Returns the plan too, so that claims can name the rows that it gives some keys.
pub fn split_and_run_by_group(
  outputs: [(Str, Formula)],
  aggregates: [Aggregate],
  key_formulas: [Formula],
  limit: Int?,
  shards: [Table],
) -> (Plan, List<Group>) {
  claim if succeeds { result.0.has_keys(key_formulas) }

  // A group is only there if some row has its keys, and is only left out if there's a rest. It's
  // there once, and in its place.
  claim if succeeds {
    are_in_order(keys_in(result.1)) and has_no_group_twice(result.1)
  }

  claim every keys: Keys, its: RowList {
    if succeeds and is_permutation(result.0.rows_with(keys, shards), its.rows) {
      if keys_in(result.1).has(keys) {
        its.rows.size > 0
      } else {
        its.rows.size == 0 or rest_in(result.1) is not none
      }
    }
  }

  // There's only a rest if just as many groups are kept as the limit says, and no more ever are.
  claim if succeeds { keeps_to(result.1, limit) }

  // The rest says how many other groups there are, and none has more rows than one that was kept.
  // Where nothing is marked overall, it has the outputs' answers on just their rows.
  claim if succeeds and rest_in(result.1) is some(rest) {
    any left_out: Set<Keys> {
      result.0.are_left_out(left_out, keys_in(result.1), shards)
        and rest.rest_of == left_out.size
        and if have_no_mark(outputs) {
          has_answers(rest.answers, outputs, aggregates, result.0.rows_with_any(left_out, shards))
        }
    }
  }

  // Where nothing is marked overall, its answers are those that the outputs have without keys, on
  // just its rows, however those are divided or ordered.
  claim every keys: Keys, its: RowList {
    if succeeds
        and have_no_mark(outputs)
        and is_permutation(result.0.rows_with(keys, shards), its.rows) {
      every group in kept_in(result.1) {
        if group.keys == keys { has_answers(group.answers, outputs, aggregates, its.rows) }
      }
    }
  }

  plan = split(outputs, aggregates, key_formulas, limit)
  groups = plan.run_by_group_on(shards)
  prove every group in groups {
    every its: RowList {
      if plan.are_answers(group.answers, its.rows) {
        has_answers(group.answers, outputs, aggregates, its.rows)
      }
    }
  } by {
    answers_are_the_originals(plan, outputs, aggregates, group.answers)
  }

  prove every left_out: Set<Keys> {
    its = RowList { rows: plan.rows_with_any(left_out, shards) }
    if rest_in(groups) is some(rest) and plan.are_answers(rest.answers, its.rows) {
      has_answers(rest.answers, outputs, aggregates, its.rows)
    }
  }

  (plan, groups)
}

// Whether a round's replies have each listed shard exactly once and nothing else, whether from
// another shard, from no shard or from another run.
spec fn counts_just_these(
  plan: Plan,
  name: Str,
  round: Int,
  replies: [Reply],
  shards: [Text],
) -> Bool {
  opaque

  counts_each_once(replies, shards) and every reply in replies {
    reply.request.run == name and reply.request.round == round and plan.is_accounted_for(reply)
  }
}

// Runs a plan on whatever replies arrive in each round.
pub fn run_on_replies(
  plan: Plan,
  name: Str,
  shards: [Text],
  arrivals: [List<Reply>],
) -> Map<Text, Number?> {
  // There's only an answer if every round counted each listed shard exactly once, and nothing else,
  // from this run or another.
  claim if succeeds {
    every round in 0..plan.rounds.size {
      arrivals.get(round) is some(replies) and counts_just_these(plan, name, round, replies, shards)
    }
  }

  claim if has_repeat(shards) { fails :listed_twice(_) }

  spec var asked = 0
  plan.run(name, shards, request => {
    // A round is only asked once all those before it have passed.
    invariant every round in 0..asked {
      arrivals.get(round) is some(replies) and counts_just_these(plan, name, round, replies, shards)
    }

    spec asked += 1
    arrivals[request.round]
  })
}

// The same holds of a plan with keys.
pub fn run_by_group_on_replies(
  plan: Plan,
  name: Str,
  shards: [Text],
  arrivals: [List<Reply>],
) -> List<Group> {
  claim if succeeds {
    every round in 0..plan.rounds.size {
      arrivals.get(round) is some(replies) and counts_just_these(plan, name, round, replies, shards)
    }
  }

  claim if has_repeat(shards) { fails :listed_twice(_) }

  spec var asked = 0
  plan.run_by_group(name, shards, request => {
    // A round is only asked once all those before it have passed.
    invariant every round in 0..asked {
      arrivals.get(round) is some(replies) and counts_just_these(plan, name, round, replies, shards)
    }

    spec asked += 1
    arrivals[request.round]
  })
}

// Runs a plan over a network that may lose a reply, repeat it, or bring one from a shard that isn't
// listed. `senders` has the names of the shards whose replies arrive in each round.
pub fn run_over_network(
  plan: Plan,
  name: Str,
  shards: [Text],
  tables: Map<Text, Table>,
  senders: [List<Text>],
) -> Map<Text, Number?> {
  // Whatever arrives, an answer is never that of any rows but the listed shards'.
  claim if succeeds { plan.are_answers(result, rows_held(shards, tables)) } by {
    prove plan.has_covered(RowList { rows: rows_held(shards, tables) }.rows)
  }

  // If each of them replies once in every round, in any order, only a missing column is refused.
  claim if fails
      and plan.keys.size == 0
      and not has_repeat(shards)
      and every names in senders { is_permutation(names, shards) } {
    any _, table in tables { plan.may_lack_column(table) }
  }

  plan.run(name, shards, request => {
    names = senders[request.round]
    replies = names.map(sender => plan.work(request, sender, tables[sender]))
    proof one_reply_from_each(plan, request, replies, names, shards, tables)
    replies
  })
}

pub fn split_and_flag(outputs: [(Str, Formula)], aggregates: [Aggregate]) -> List<Text> {
  // An aggregate is flagged exactly if it has no declared way to merge, and an output has it.
  claim if succeeds {
    every name: Text {
      result.has(name)
        == ((any declared in aggregates { declared.name == name and declared.method is :raw(_) })
          and any (_, formula) in outputs { formula.applies(name) })
    }
  }

  split(outputs, aggregates).needs_raw_values()
}

// The four calls that a formula starts from mean what their names say.
pub proof fn starting_points(name: Str, value: Int, number: Number?, row: Row, rows: [Row]) {
  claim meaning(shardsplit.column(name), row, rows) == row.value(name)
  claim meaning(shardsplit.whole(value), row, rows) == integer(value)
  claim meaning(shardsplit.constant(number), row, rows) == value_of(number)
  claim meaning(shardsplit.row_count(), row, rows) == integer(rows.size)

  all_are_present(rows.map(each => meaning(shardsplit.whole(1), each, rows)))
}
