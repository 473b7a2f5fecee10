// The user's own aggregates. A formula names one, and so stays plain data.
import ./formula { Formula }
import ./merge { Merge }
import ./number { Number }

// Like the built-in ones, an aggregate skips a row if any of its arguments is missing there.
pub data Aggregate { name: Text, arity: Size, method: Method }

pub type Method =
  // The function finishes the aggregate from the merged state.
  | mergeable(Merge, fn([Number]) -> Number?)
  // There's no way to merge, so the function needs every row's arguments.
  | raw(fn([List<Number>]) -> Number?)

// Declares an aggregate whose shards each reply with a state. Aggregates that have the same Merge
// and the same arguments share that state, however they finish.
pub fn Aggregate.mergeable(
  take name: Text,
  take merge: Merge,
  take finish: fn([Number]) -> Number?,
  arity: Size = 1,
) -> Aggregate {
  Aggregate { name, arity, method: :mergeable(merge, finish) }
}

// Declares an aggregate that can't be merged, such as a median. `compute` is given a list of
// arguments for each row. They're sorted, so that its answer can't depend on which shard had which.
pub fn Aggregate.raw(
  take name: Text,
  take compute: fn([List<Number>]) -> Number?,
  arity: Size = 1,
) -> Aggregate {
  Aggregate { name, arity, method: :raw(compute) }
}

// Returns a formula that applies the aggregate. Pass the aggregate to `split` as well.
pub fn Aggregate.of(self, take arguments: List<Formula>) -> Formula { :own(@name, arguments) }

// Whether this is the answer of an aggregate that can't be merged, when it's handed these rows.
pub spec fn Aggregate.gives(self, rows: [List<Number>], answer: Number?) -> Bool {
  @method is :raw(compute) and if compute(rows) returns given { given == answer }
}

pub type AggregateError =
  | unknown(Text)
  | declared_twice(Text)
  // An aggregate, how many arguments it takes, and how many it was given.
  | wrong_arity(Text, Size, Size)

pub AggregateError is Shown {
  fn text(self) -> Text {
    match self {
      :unknown(name) => "no aggregate named {name} was passed to split"
      :declared_twice(name) => "{name} has two different declarations"
      :wrong_arity(name, arity, given) => {
        "{name} takes {arity.with_noun("argument", "arguments")}, but was given {given}"
      }
    }
  }
}

// Declarations by name. Steps are shared by name, so each name has to have one meaning.
pub type Catalog {
  pub readonly aggregates: Map<Text, Aggregate> = Map(),
  pub readonly merges: Map<Text, Merge> = Map(),
}
  claim every name, aggregate in @aggregates { aggregate.name == name }

pub spec fn Catalog.is_raw(self, name: Text) -> Bool {
  @aggregates.get(name) is some(aggregate) and aggregate.method is :raw(_)
}

// Whether an aggregate of this name is declared with no way to merge.
pub spec fn is_declared_raw(aggregates: [Aggregate], name: Text) -> Bool {
  any aggregate in aggregates { aggregate.name == name and aggregate.method is :raw(_) }
}

pub fn Catalog.new(aggregates: [Aggregate]) -> Catalog fails AggregateError {
  claim if succeeds {
    every _, known in result.aggregates {
      any aggregate in aggregates { identical(known, aggregate) }
    }
  }

  claim if succeeds {
    every name: Text { result.is_raw(name) == is_declared_raw(aggregates, name) }
  }

  var catalog = Catalog {}
  for aggregate in aggregates {
    if catalog.aggregates.get_or_insert(aggregate.name, aggregate) != aggregate {
      fail :declared_twice(aggregate.name)
    }

    :mergeable(merge, _) = aggregate.method else continue
    if catalog.merges.get_or_insert(merge.name, merge) != merge { fail :declared_twice(merge.name) }
  }

  catalog
}

pub fn Catalog.find(self, name: Str, arity: Size) -> read Aggregate fails AggregateError {
  claim succeeds == (@aggregates.get(name)?.arity == arity)
  claim if succeeds { identical(result, @aggregates[name]) }

  aggregate = @aggregates.get(name) else fail :unknown(name)
  if aggregate.arity != arity { fail :wrong_arity(name, aggregate.arity, arity) }
  aggregate
}
