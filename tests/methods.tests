// Runs each of the methods that build formulas, and compares it with plain Ints. The random
// formulas in agreement.tests are built from the tree's cases, and so don't try these.
import shardsplit { Formula, Number, constant, split, whole }
import ./helpers { shard, shown, x }

// Every pair of these is tried, so each method meets a tie, both orders, a 0 and a missing value.
fn samples() -> List<Int?> { [none, -6, 0, 1, 6] }

fn given(value: Int?) -> Formula { constant(value.map(Number.new)) }

fn answer(formula: Formula) -> Number? { split([("answer", formula)]).run_on([])["answer"] }

fn number(value: Int?) -> Number? { Number(try value) }

fn bit(holds: Bool) -> Int? {
  if holds { 1 } else { 0 }
}

fn is_true(value: Int?) -> Bool { value is some(known) and known != 0 }

// Expects a method to be missing if either side is, and otherwise to match `expected`.
fn expect_operator(build: fn(Formula, Formula) -> Formula, expected: fn(Int, Int) -> Number?) {
  for a in samples() {
    for b in samples() {
      expect answer(build(given(a), given(b)))
        == if a is some(left) and b is some(right) { expected(left, right) } else { none }
    }
  }
}

test "arithmetic" {
  expect_operator((a, b) => a.plus(b), (a, b) => number(a + b))
  expect_operator((a, b) => a.minus(b), (a, b) => number(a - b))
  expect_operator((a, b) => a.times(b), (a, b) => number(a * b))
  expect_operator((a, b) => a.over(b), (a, b) => Number.fraction(a, b))
}

test "comparisons" {
  expect_operator((a, b) => a.is_below(b), (a, b) => number(bit(a < b)))
  expect_operator((a, b) => a.is_at_most(b), (a, b) => number(bit(a <= b)))
  expect_operator((a, b) => a.is_above(b), (a, b) => number(bit(a > b)))
  expect_operator((a, b) => a.is_at_least(b), (a, b) => number(bit(a >= b)))
  expect_operator((a, b) => a.equals(b), (a, b) => number(bit(a == b)))
}

test "methods of one value" {
  a = each(samples())
  expect answer(given(a).negated()) == a.map(value => Number(-value))
  expect answer(given(a).absolute()) == a.map(value => Number(value.abs()))
  expect answer(given(a).is_missing()) == number(bit(a is none))
  expect answer(given(a).is_false()) == if a is none { none } else { number(bit(a == 0)) }
}

test "`both` and `either` are only missing if the missing side would decide" {
  (a, b) = (each(samples()), each(samples()))
  both = if a == 0 or b == 0 {
    bit(false)
  } else if a is none or b is none {
    none
  } else {
    bit(true)
  }

  either = if is_true(a) or is_true(b) {
    bit(true)
  } else if a == 0 and b == 0 {
    bit(false)
  } else {
    none
  }

  expect answer(given(a).both(given(b))) == number(both)
  expect answer(given(a).either(given(b))) == number(either)
}

test "choices" {
  (a, b) = (each(samples()), each(samples()))
  expect answer(given(a).or_else(given(b))) == number(if a is none { b } else { a })
  expect answer(given(a).only_if(given(b))) == number(if is_true(b) { a } else { none })
  expect answer(given(a).choose(given(b), whole(9))) == number(if is_true(a) { b } else { 9 })
}

test "each aggregate, on rows where no two have the same answer" {
  var table = shard([0, -3, 7, 7, 12])
  table.add_row([none])
  plan = split([
    ("rows", shardsplit.row_count()),
    ("count", x().count()),
    ("true", x().count_true()),
    ("sum", x().sum()),
    ("minimum", x().minimum()),
    ("maximum", x().maximum()),
    ("mean", x().mean()),
    ("population", x().population_variance()),
    ("sample", x().sample_variance()),
  ])

  expect shown(plan.run_on([table]))
    == "rows=6 count=5 true=4 sum=23 minimum=-3 maximum=12 mean=23/5 population=726/25 sample=363/10"
}
