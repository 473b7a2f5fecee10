// Three shards of response times, by route.
import shardsplit { Formula, Group, GroupValues, Number, Plan, Request, Table, column, split }
import ./examples
import ./helpers { first_request }

pub fn route() -> Formula { column("route") }
pub fn ms() -> Formula { column("ms") }

pub fn rows_above(take limit: Formula) -> Formula { ms().is_above(limit).count_true() }

pub fn by_route(take formula: Formula) -> Plan {
  split([("a", formula)], examples.all(), keys: [route()])
}

pub fn limited(take formula: Formula, limit: Int) -> Plan {
  split([("a", formula)], examples.all(), keys: [route()], limit: limit)
}

pub type Visit = (Str?, Int?)

pub const names: List<Text> = ["a", "b", "c"]

pub fn visits_on(name: Str) -> List<Visit> {
  match name {
    "a" => [("/home", 10), ("/cart", 100), ("/home", 20)]
    "c" => [("/home", 90), ("/cart", 300), (none, 40), ("/pay", none)]
    else => []
  }
}

pub fn table_of(visits: [Visit]) -> Table {
  var table = Table(["ms"], text_columns: ["route"])
  for (path, time) in visits { table.add_row([time.map(Number.new)], texts: [path]) }
  table
}

pub fn shards() -> List<Table> { names.map(name => table_of(visits_on(name))) }

// Sends each of these routes the values in `sent`.
pub fn second_request(plan: Plan, paths: [Str], sent: List<Number?> = [Number(15)]) -> Request {
  groups = Frozen.of(GroupValues(Map.of(paths, path => ([:text(path)], sent))))
  Request { ..first_request(plan), round: 1, groups }
}

// Each shard starts with its `earlier` rows, but c has the `later` ones from the second round on.
pub fn run_with_change(plan: Plan, earlier: fn(Str) -> List<Visit>, later: [Visit]) -> List<Group> {
  plan.run_by_group("tuesday", names, request => names.map(name => {
    visits = if name == "c" and request.round > 0 { copy later } else { earlier(name) }
    plan.work(request, name, table_of(visits))
  }))
}
