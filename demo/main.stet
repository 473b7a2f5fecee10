// Summarizes the response times that three servers recorded, one of which had no traffic.
import json
import shardsplit { Aggregate, Merge, Number, Plan, Reply, Request, Table, column, split }
import uuid

// The distinct values so far, in ascending order, are a state that can be merged.
fn distinct() -> Aggregate {
  merge = Merge { name: "value_set", empty: [], of_row: singleton, combine: union }
  Aggregate.mergeable("distinct", merge, size_of)
}

fn singleton(arguments: [Number]) -> List<Number> { [arguments[0]] }

// Both sets can be large, so this makes one pass over them, and doesn't insert a value at a time.
fn union(edit set: List<Number>, other: [Number]) {
  var united = List<Number>(), at = 0
  for value in take replace(edit set, []) {
    while other.get(at) is some(next) and next.compare(value) <= 0 {
      if next != value { united.push(next) }
      at += 1
    }

    united.push(value)
  }

  united.extend(other[at..])
  set = united
}

fn size_of(set: [Number]) -> Number? { Number(set.size) }

// No small state gives an exact median, so it's declared with no way to merge.
fn median() -> Aggregate { Aggregate.raw("median", middle) }

fn middle(sorted_rows: [List<Number>]) -> Number? {
  low = try sorted_rows.get((sorted_rows.size - 1) / 2)
  low[0].plus(sorted_rows[sorted_rows.size / 2][0]).over(Number(2))
}

// The coordinator and each server make the same plan.
fn make_plan() -> Plan {
  ms = column("ms")
  outputs = [
    ("mean", ms.mean()),
    ("variance", ms.sample_variance()),
    ("above_mean", ms.is_above(ms.mean()).count_true()),
    ("users", distinct().of([column("user")])),
    ("median", median().of([ms])),
  ]

  split(outputs, [distinct(), median()])
}

data Server { name: Text, rows: Table }

// This is what a server does with a message from the coordinator.
fn Server.serve(self, message: Str) -> Text {
  json.encode(make_plan().work(json.decode<Request>(message), @name, @rows))
}

fn main() {
  servers = [
    Server {
      name: "north",
      rows: Table.of_ints(["user", "ms"], [[1, 12], [2, 15], [1, 11], [3, 14], [2, 13]]),
    },
    Server { name: "south", rows: Table.of_ints(["user", "ms"], []) },
    Server { name: "west", rows: Table.of_ints(["user", "ms"], [[3, 250], [4, 90]]) },
  ]

  plan = make_plan()
  Console.print("{plan}\n")

  // A run needs a name that no other has had, or it could count a late reply to that one.
  run = uuid.v4(Random.bytes(16))
  answers = plan.run("{run}", servers.map(server => server.name), request => {
    servers.map(server => json.decode<Reply>(server.serve(json.encode(request))))
  })

  for name, answer in answers {
    Console.print("{name}: {answer.map(number => "{number}") else "missing"}")
  }
}
