// Draws random values, formulas and orders of merging.
import random { Rng }
import shardsplit { Binary, Builtin, Formula, Number, Plan, Reply, Request, Unary }
import ./examples

pub const columns: List<Text> = ["x", "y"]

pub fn pick<T: Copy + Owned>(edit rng: Rng, choices: [T]) -> T { choices[rng.below(choices.size)] }

// Most values are small, so that ties and zeros are common.
pub fn random_value(edit rng: Rng) -> Number? {
  match rng.below(12) {
    0 => none
    1 => Number(pick(edit rng, [Int.max_value(), Int.min_value(), 1 << 40]))
    2 | 3 => Number.fraction(rng.below(19) - 9, rng.below(6) + 1)
    else => Number(rng.below(7) - 2)
  }
}

// `nesting` limits how many aggregates are inside each other.
pub fn random_formula(edit rng: Rng, depth: Int, nesting: Int, is_per_row: Bool) -> Formula {
  kind = if depth == 0 { rng.below(3) } else { rng.below(9) }
  if kind == 0 and rng.below(2) == 0 { return :constant(random_value(edit rng)) }
  if kind <= 2 {
    if nesting == 0 or (is_per_row and kind != 2) { return :column(pick(edit rng, columns)) }
    if rng.below(3) == 0 {
      own = pick(edit rng, examples.all())
      return own.of(List.filled_by(own.arity, _ => random_formula(edit rng, 1, nesting - 1, true)))
    }

    argument = random_formula(edit rng, 2, nesting - 1, is_per_row: true)
    return :aggregate(pick(edit rng, Builtin.all), argument)
  }

  a = random_formula(edit rng, depth - 1, nesting, is_per_row)
  if kind == 3 { return :unary(pick(edit rng, Unary.all), a) }
  b = random_formula(edit rng, depth - 1, nesting, is_per_row)
  if kind == 4 {
    return :choice(a, b, random_formula(edit rng, depth - 1, nesting, is_per_row))
  }

  :binary(pick(edit rng, Binary.all), a, b)
}

pub fn merged_at_random(
  edit rng: Rng,
  plan: Plan,
  request: Request,
  take replies: List<Reply>,
) -> List<Reply> {
  for _ in 0..rng.below(4) {
    rng.shuffle(edit replies)
    group = replies.split_off(rng.below(replies.size + 1))
    replies.push(plan.merge(request, group))
  }

  replies
}

// Marks some of a formula's parts as overall, at any depth.
pub fn marked_at_random(edit rng: Rng, formula: Formula) -> Formula {
  inside: Formula = match formula {
    :constant(_) | :column(_) | :over_all_rows(_) => formula
    :unary(operator, a) => :unary(operator, marked_at_random(edit rng, a))
    :binary(operator, a, b) =>
      :binary(operator, marked_at_random(edit rng, a), marked_at_random(edit rng, b))
    :choice(condition, a, b) => :choice(
      marked_at_random(edit rng, condition),
      marked_at_random(edit rng, a),
      marked_at_random(edit rng, b),
    )
    :aggregate(builtin, a) => :aggregate(builtin, marked_at_random(edit rng, a))
    :own(name, arguments) => :own(name, arguments.map(a => marked_at_random(edit rng, a)))
  }

  odds = if formula is :aggregate(_, _) | :own(_, _) { 3 } else { 10 }
  if rng.below(odds) == 0 { inside.overall() } else { inside }
}
