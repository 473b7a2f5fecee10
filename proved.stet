// The package's main promise, stated of the calls that a user makes.
import ./shardsplit { Aggregate, Formula, Number, Table, split }
import ./src/answers { is_answer }
import ./src/meaning { Row, is_built_in, meaning }
import ./src/number { value_of }
import ./src/plan { AllRows, answers_are_the_originals, rows_of }

pub fn split_and_run(
  outputs: [(Str, Formula)],
  aggregates: [Aggregate],
  shards: [Table],
) -> Map<Text, Number?> {
  // However some rows are divided among the shards, each output has the answer that its formula has
  // on all of them. An output that has one of the user's own aggregates isn't covered.
  claim every all: AllRows {
    if succeeds and is_permutation(rows_of(shards), all.rows) {
      every (name, formula) in outputs {
        result.get(name) is some(answer)
          and if is_built_in(formula) {
            every row: Row { value_of(answer) == meaning(formula, row, all.rows) }
          }
      }
    }
  }

  plan = split(outputs, aggregates)
  answers = plan.run_on(shards)
  prove every (name, formula) in outputs {
    every all: AllRows {
      if plan.are_answers(answers, all.rows) {
        answers.get(name) is some(answer) and is_answer(value_of(answer), formula, all.rows)
      }
    }
  } by {
    answers_are_the_originals(plan, answers, name, formula)
  }

  answers
}

pub fn split_and_flag(outputs: [(Str, Formula)], aggregates: [Aggregate]) -> List<Text> {
  // An aggregate is flagged exactly if it has no declared way to merge, and an output has it.
  claim if succeeds {
    every name: Text {
      result.has(name)
        == ((any declared in aggregates { declared.name == name and declared.method is :raw(_) })
          and any (_, formula) in outputs { formula.applies(name) })
    }
  }

  split(outputs, aggregates).needs_raw_values()
}
