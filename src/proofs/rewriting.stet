// Proves that the ways in which a graph rewrites a formula don't change what it means.
import ../formula { Builtin, Formula }
import ../number { Number }
import ../operators { Binary }
import ./meaning { Row, is_built_in, meaning, on_each_row, on_row, present }
import ./rational { Rational, integer }
import ./statistics { total }

// Somewhere that a formula can be evaluated: one row, and all the rows that aggregates are over.
pub spec data Place { row: Row, rows: [Row] }

// Whether a rewritten formula has the original's value everywhere.
pub spec fn stands_for(rewritten: Formula, original: Formula) -> Bool {
  is_built_in(rewritten) == is_built_in(original) and every at: Place {
    meaning(rewritten, at.row, at.rows) == meaning(original, at.row, at.rows)
  }
}

pub proof fn operands_swap(operator: Binary, a: Formula, b: Formula) {
  claim if operator.commutes { stands_for(:binary(operator, b, a), :binary(operator, a, b)) }
}

pub proof fn argument_is_replaced(builtin: Builtin, rewritten: Formula, original: Formula) {
  require stands_for(rewritten, original)
  claim stands_for(:aggregate(builtin, rewritten), :aggregate(builtin, original))

  prove every at: Place {
    at.rows.map(row => meaning(rewritten, row, at.rows))
      == at.rows.map(row => meaning(original, row, at.rows))
  }
}

pub proof fn arguments_are_replaced(rewritten: [Formula], originals: [Formula], rows: [Row]) {
  require rewritten.size == originals.size,
    every at, original in originals { stands_for(rewritten[at], original) }
  claim on_each_row(rewritten, rows) == on_each_row(originals, rows)
}

pub spec fn mean_of(x: Formula) -> Formula {
  :binary(:divide, :aggregate(:sum, x), :aggregate(:count, x))
}

pub spec fn deviations_of(x: Formula) -> Formula {
  :binary(
    :subtract,
    :aggregate(:sum, :binary(:multiply, x, x)),
    :binary(:multiply, :aggregate(:sum, x), mean_of(x)),
  )
}

pub proof fn mean_is_rewritten(x: Formula) { claim stands_for(mean_of(x), :aggregate(:mean, x)) }

pub proof fn population_variance_is_rewritten(x: Formula) {
  claim stands_for(
    :binary(:divide, deviations_of(x), :aggregate(:count, x)),
    :aggregate(:population_variance, x),
  )

  prove every at: Place {
    meaning(:binary(:divide, deviations_of(x), :aggregate(:count, x)), at.row, at.rows)
      == meaning(:aggregate(:population_variance, x), at.row, at.rows)
  } by {
    deviations_are_rewritten(x, at.row, at.rows)
  }
}

pub proof fn sample_variance_is_rewritten(x: Formula, one: Number) {
  require one.rational() == integer(1)

  spec divisor = Formula.binary(:subtract, :aggregate(:count, x), :constant(one))
  claim stands_for(:binary(:divide, deviations_of(x), divisor), :aggregate(:sample_variance, x))

  prove every at: Place {
    meaning(:binary(:divide, deviations_of(x), divisor), at.row, at.rows)
      == meaning(:aggregate(:sample_variance, x), at.row, at.rows)
  } by {
    deviations_are_rewritten(x, at.row, at.rows)
    rational.integers_subtract(present(at.rows.map(row => meaning(x, row, at.rows))).size, 1)
  }
}

proof fn deviations_are_rewritten(x: Formula, row: Row, rows: [Row]) {
  spec values = present(rows.map(each => meaning(x, each, rows)))
  claim meaning(deviations_of(x), row, rows)
    == if statistics.mean(values) is some(mean) {
      some(total(statistics.squared_deviations(values, mean)))
    } else {
      none
    }

  spec square = Formula.binary(:multiply, x, x)
  squares_are_present(
    rows.map(each => meaning(x, each, rows)),
    rows.map(each => meaning(square, each, rows)),
  )
  statistics.deviations_from_sums(values)
}

proof fn squares_are_present(values: [Rational?], squares: [Rational?]) {
  require squares.size == values.size
  require every at, value in values { squares[at] == meaning.binary(:multiply, value, value) }
  decreases values.size
  claim present(squares) == statistics.squares(present(values))

  if values.size > 0 {
    last = values.size - 1
    squares_are_present(values[..last], squares[..last])
  }
}
