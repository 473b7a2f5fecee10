// Decides which of a graph's steps run in each round, and where.
import ./graph { Node, StepId }

// One trip to the shards and back. The lists are in the order that the work is done.
pub data Round {
  // The results of earlier rounds that have to be sent back to the shards.
  sent: List<StepId>,
  // What a shard computes for each of its rows.
  per_row: List<StepId>,
  // What a shard replies with, to be merged with the other shards' replies.
  partials: List<StepId>,
  // What the coordinator computes once they're merged.
  finishing: List<StepId>,
}

// Lists the steps that depend on no data. Every machine computes them for itself.
pub fn constant_steps(nodes: [Node]) -> List<StepId> {
  ids_where(nodes, (_, node) => not node.is_per_row and node.rounds_needed == 0)
}

// Each partial value goes in the earliest round that it can, so there are as few rounds as the
// nesting of aggregates allows.
pub fn schedule(nodes: [Node]) -> List<Round> {
  var round_count: Size = 0
  for node in nodes { round_count = max(round_count, node.rounds_needed) }
  List.filled_by(round_count, earlier => plan_round(nodes, earlier + 1))
}

// Rounds are numbered from 1.
fn plan_round(nodes: [Node], number: Size) -> Round {
  is_read = read_by_shards(nodes, number)
  Round {
    sent: ids_where(
      nodes,
      (id, node) => is_read[id] and not node.is_per_row and node.rounds_needed > 0,
    ),
    per_row: ids_where(nodes, (id, node) => is_read[id] and node.is_per_row),
    partials: ids_where(
      nodes,
      (_, node) => node.step.is_partial() and node.rounds_needed == number,
    ),
    finishing: ids_where(nodes, (_, node) => {
      not node.step.is_partial() and not node.is_per_row and node.rounds_needed == number
    }),
  }
}

// Marks the steps whose values a shard needs in this round. The search stops at a value that's the
// same for every row, so a shard is sent a mean, and not the sum and the count behind it.
fn read_by_shards(nodes: [Node], number: Size) -> List<Bool> {
  var is_read = List.filled(nodes.size, false)
  for id, node in reverse nodes {
    is_due = node.step.is_partial() and node.rounds_needed == number
    if is_due or (node.is_per_row and is_read[id]) {
      for input in node.step.inputs() { is_read[input] = true }
    }
  }

  is_read
}

fn ids_where(nodes: [Node], matches: fn(StepId, Node) -> Bool) -> List<StepId> {
  var ids = List<StepId>()
  for id, node in nodes {
    if matches(id, node) { ids.push(id) }
  }

  ids
}
