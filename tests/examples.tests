// Aggregates that a user might declare.
import shardsplit { Aggregate, Number }

pub fn all() -> List<Aggregate> { [median(), earliest()] }

// Of two middle values, this is the higher.
pub fn median() -> Aggregate { Aggregate.raw("median", middle) }

fn middle(rows: [List<Number>]) -> Number? { (try rows.get(rows.size / 2))[0] }

// Takes a time and a value. It just picks the first row, and so relies on their being sorted.
pub fn earliest() -> Aggregate { Aggregate.raw("earliest", first_value, arity: 2) }

fn first_value(rows: [List<Number>]) -> Number? { (try rows.first())[1] }
