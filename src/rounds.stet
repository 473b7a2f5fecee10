// Decides which of a graph's steps run in each round, and where.
import ./graph { Node, Step, StepId, has_a_first_round, has_one_scope, is_well_placed }
import ./proofs/repeats { has_repeat }

// One trip to the shards and back. The lists are in the order that the work is done.
pub data Round {
  // The results of earlier rounds that have to be sent back to the shards.
  sent: List<StepId>,
  // What a shard computes for each of its rows.
  per_row: List<StepId>,
  // What a shard replies with, to be merged with the other shards' replies.
  partials: List<StepId>,
  // What the coordinator computes once they're merged.
  finishing: List<StepId>,
  // `sent`, `partials` and `finishing` have one value for all the rows. These have one for each
  // group, and so are empty in a plan without keys.
  sent_by_group: List<StepId> = [],
  partials_by_group: List<StepId> = [],
  finishing_by_group: List<StepId> = [],
  // Whether a shard works out its rows' keys, and replies for each group that it holds.
  replies_by_group: Bool = false,
}

// The round as it looks from inside one group: the values for all, followed by the group's own.
internal fn Round.whole(self) -> Round {
  Round {
    sent: @sent + @sent_by_group,
    per_row: @per_row,
    partials: @partials + @partials_by_group,
    finishing: @finishing + @finishing_by_group,
  }
}

// Just the values that each group has of its own.
internal fn Round.group_part(self) -> Round {
  claim result == @own_part()

  Round {
    sent: @sent_by_group,
    per_row: @per_row,
    partials: @partials_by_group,
    finishing: @finishing_by_group,
  }
}

// This copy of `group_part` has to stay. A claim that called that one would need it to return,
// which an importer can't prove.
internal spec fn Round.own_part(self) -> Round {
  Round {
    sent: @sent_by_group,
    per_row: @per_row,
    partials: @partials_by_group,
    finishing: @finishing_by_group,
  }
}

// These three are of either kind of value, by group or for all.
pub spec fn Round.sends(self, id: StepId) -> Bool { @sent.has(id) or @sent_by_group.has(id) }

pub spec fn Round.gathers(self, id: StepId) -> Bool {
  @partials.has(id) or @partials_by_group.has(id)
}

pub spec fn Round.finishes(self, id: StepId) -> Bool {
  @finishing.has(id) or @finishing_by_group.has(id)
}

// Whatever a shard's steps read is a constant, is computed on the shard, or is sent to it.
pub spec fn Round.has_its_inputs(self, steps: [Step], constants: [StepId]) -> Bool {
  every id, step in steps {
    every input: StepId {
      if (@per_row.has(id) or @gathers(id)) and step.reads(input) {
        constants.has(input) or @per_row.has(input) or @sends(input)
      }
    }
  }
}

// A shard can go down each list once, and never has to write a slot that another list fills.
pub spec fn Round.is_sound(self, steps: [Step], constants: [StepId]) -> Bool {
  @has_its_inputs(steps, constants)
    and are_self_contained(steps, constants)
    and not has_repeat(@sent)
    and not has_repeat(@sent_by_group)
    and is_ascending(@per_row)
    and (every id in @sent {
      id < steps.size and not constants.has(id) and not @per_row.has(id)
    })
    and (every id in @sent_by_group {
      id < steps.size and not constants.has(id) and not @per_row.has(id) and not @sent.has(id)
    })
    and (every id in @per_row { id < steps.size and not constants.has(id) })
    and (every id in @partials { id < steps.size and steps[id].is_partial() })
    and every id in @partials_by_group { id < steps.size and steps[id].is_partial() }
}

// It can do so with no regard to groups.
pub spec fn Round.is_runnable(self, steps: [Step], constants: [StepId]) -> Bool {
  @is_sound(steps, constants) and @sent_by_group.size == 0 and @partials_by_group.size == 0
}

// Each step comes after its inputs, and a constant reads only constants.
pub spec fn are_self_contained(steps: [Step], constants: [StepId]) -> Bool {
  is_ascending(constants)
    and (every id in constants { id < steps.size })
    and every id, step in steps {
      every input: StepId {
        if step.reads(input) {
          input < id and (constants.has(input) or not constants.has(id))
        }
      }
    }
}

// Whatever is sent to the shards was finished in an earlier round.
pub spec fn sends_only_finished(rounds: [Round]) -> Bool {
  every position, round in rounds {
    every id: StepId {
      if round.sends(id) {
        any earlier in 0..position { rounds[earlier].gathers(id) or rounds[earlier].finishes(id) }
      }
    }
  }
}

// Each partial value is listed in one round, and only once there.
pub spec fn computes_partials_once(steps: [Step], rounds: [Round]) -> Bool {
  (every round in rounds {
    is_ascending(round.partials)
      and is_ascending(round.partials_by_group)
      and every id in round.partials { not round.partials_by_group.has(id) }
  })
    and every id, step in steps {
      if step.is_partial() {
        any position in 0..rounds.size {
          every other, round in rounds { round.gathers(id) == (other == position) }
        }
      }
    }
}

pub spec fn is_ascending(ids: [StepId]) -> Bool {
  every at, id in ids {
    every before in 0..at { ids[before] < id }
  }
}

// Lists the steps that depend on no data. Every machine computes them for itself.
pub fn constant_steps(nodes: [Node]) -> List<StepId> {
  claim is_ascending(result) and every id in result { id < nodes.size }
  claim every id, node in nodes {
    result.has(id) == (not node.is_per_row and node.rounds_needed == 0)
  }

  ids_where(nodes, (_, node) => not node.is_per_row and node.rounds_needed == 0)
}

// Lists what a shard computes for each row to find its keys, given a graph of just the keys. That
// leaves out a column that's only a key, since it may be text.
pub fn key_steps(nodes: [Node]) -> List<StepId> {
  claim is_ascending(result) and every id in result { id < nodes.size and nodes[id].is_per_row }
  claim every id, node in nodes {
    if node.is_per_row and node.step is not :column(_) { result.has(id) }
  }

  claim every node in nodes {
    every id in 0..nodes.size {
      if node.step.reads(id) and nodes[id].is_per_row { result.has(id) }
    }
  }

  inputs = Set.of(nodes.flat_map(node => node.step.inputs()))
  ids_where(
    nodes,
    (id, node) => node.is_per_row and (node.step is not :column(_) or inputs.has(id)),
  )
}

// Each partial value goes in the earliest round that it can, so there are as few rounds as the
// nesting of aggregates allows.
pub fn schedule(nodes: [Node], has_keys: Bool) -> List<Round> {
  proved require is_well_placed(nodes) and has_a_first_round(nodes)
  claim if has_keys { finds_groups(nodes, result) }
  claim every node in nodes { node.rounds_needed <= result.size }
  claim every earlier, round in result { is_planned(nodes, earlier + 1, round) }
  claim if not has_keys and has_one_scope(nodes, false) {
    every round in result { not round.replies_by_group }
  }

  claim sends_only_finished(result) by { sent_values_are_finished(nodes, result) }

  // If no partial value is by group, the first round still has to find the groups.
  must_find_groups = has_keys and not nodes.any(node => node.step.is_partial() and node.is_by_group)
  var round_count: Size = if must_find_groups { 1 } else { 0 }
  for node in nodes { round_count = max(round_count, node.rounds_needed) }
  rounds = List.filled_by(
    round_count,
    earlier => plan_round(nodes, earlier + 1, must_find_groups and earlier == 0),
  )

  prove every id, node in nodes {
    if node.step.is_partial() and node.is_by_group {
      last = rounds[node.rounds_needed - 1]
      last.partials_by_group.has(id) and last.replies_by_group
    }
  }

  rounds
}

// Rounds are numbered from 1.
fn plan_round(nodes: [Node], number: Size, must_find_groups: Bool) -> Round {
  proved require is_well_placed(nodes)
  claim is_planned(nodes, number, result)
  claim result.replies_by_group
    == (must_find_groups or result.sent_by_group.size > 0 or result.partials_by_group.size > 0)

  is_read = read_by_shards(nodes, number)
  (sent, sent_by_group) = ids_by_scope(
    nodes,
    (id, node) => is_read[id] and not node.is_per_row and node.rounds_needed > 0,
  )

  (partials, partials_by_group) =
    ids_by_scope(nodes, (_, node) => node.step.is_partial() and node.rounds_needed == number)
  (finishing, finishing_by_group) = ids_by_scope(nodes, (_, node) => {
    not node.step.is_partial() and not node.is_per_row and node.rounds_needed == number
  })

  Round {
    sent,
    per_row: ids_where(nodes, (id, node) => is_read[id] and node.is_per_row),
    partials,
    finishing,
    sent_by_group,
    partials_by_group,
    finishing_by_group,
    replies_by_group: must_find_groups or sent_by_group.size > 0 or partials_by_group.size > 0,
  }
}

// Marks the steps whose values a shard needs in this round. The search stops at a value that's the
// same for every row, so a shard is sent a mean, and not the sum and the count behind it.
fn read_by_shards(nodes: [Node], number: Size) -> List<Bool> {
  proved require is_well_placed(nodes)
  claim result.size == nodes.size
  claim every id, node in nodes {
    if result[id] { node.rounds_needed < number }
  }

  claim has_marked_inputs(nodes, number, result)

  var is_read = List.filled(nodes.size, false)
  for id, node in reverse nodes {
    is_due = node.step.is_partial() and node.rounds_needed == number
    if is_due or (node.is_per_row and is_read[id]) {
      for input in node.step.inputs() { is_read[input] = true }
    }
  }

  is_read
}

// Returns the matching steps that have one value for all the rows, and those that are by group.
fn ids_by_scope(nodes: [Node], matches: fn(StepId, Node) -> Bool) -> (List<StepId>, List<StepId>) {
  claim is_ascending(result.0) and is_ascending(result.1)
  claim every id: StepId {
    result.0.has(id) == (id < nodes.size and matches(id, nodes[id]) and not nodes[id].is_by_group)
      and result.1.has(id) == (id < nodes.size and matches(id, nodes[id]) and nodes[id].is_by_group)
  }

  (
    ids_where(nodes, (id, node) => matches(id, node) and not node.is_by_group),
    ids_where(nodes, (id, node) => matches(id, node) and node.is_by_group),
  )
}

fn ids_where(nodes: [Node], matches: fn(StepId, Node) -> Bool) -> List<StepId> {
  claim is_ascending(result)
  claim every id: StepId {
    result.has(id) == (id < nodes.size and matches(id, nodes[id]))
  }

  var ids = List<StepId>()
  for id, node in nodes {
    if matches(id, node) { ids.push(id) }
  }

  ids
}

// The rest of this file is for the proofs.

// What `constant_steps` and `schedule` make sure of.
pub spec fn is_schedule(nodes: [Node], constants: [StepId], rounds: [Round]) -> Bool {
  is_ascending(constants)
    and (every id in constants { id < nodes.size })
    and (every id, node in nodes {
      node.rounds_needed <= rounds.size
        and constants.has(id) == (not node.is_per_row and node.rounds_needed == 0)
    })
    and every earlier, round in rounds { is_planned(nodes, earlier + 1, round) }
}

// Some round replies by group. If nothing is overall, the first one does.
pub spec fn finds_groups(nodes: [Node], rounds: [Round]) -> Bool {
  (any round in rounds { round.replies_by_group })
    and if has_one_scope(nodes, true) { rounds.first() is some(first) and first.replies_by_group }
}

// Whether a shard can compute these steps from a row and the constants alone.
pub spec fn need_only_a_row(steps: [Step], constants: [StepId], ids: [StepId]) -> Bool {
  is_ascending(ids) and every id in ids {
    id < steps.size and not constants.has(id) and every input: StepId {
      if steps[id].reads(input) { constants.has(input) or ids.has(input) }
    }
  }
}

pub proof fn schedule_is_sound(nodes: [Node], steps: [Step], constants: [StepId], rounds: [Round]) {
  require is_well_placed(nodes), is_schedule(nodes, constants, rounds)
  require nodes.size <= Size.max_items()
  require steps.size == nodes.size, every id, node in nodes { steps[id] == node.step }
  claim are_self_contained(steps, constants)
  claim every round in rounds { round.is_sound(steps, constants) }
  claim computes_partials_once(steps, rounds)

  // A partial value is computed in the last of the rounds that it needs.
  prove every id, step in steps {
    last = nodes[id].rounds_needed - 1
    if step.is_partial() {
      0 <= last < rounds.size
        and rounds[last].gathers(id)
        and every other, round in rounds { round.gathers(id) == (other == last) }
    }
  }
}

// What `plan_round` makes sure of.
pub spec fn is_planned(nodes: [Node], number: Int, round: Round) -> Bool {
  has_lists(nodes, number, round.sent, round.partials, round.finishing, by_group: false)
    and has_lists(
      nodes,
      number,
      round.sent_by_group,
      round.partials_by_group,
      round.finishing_by_group,
      by_group: true,
    )
    and (round.replies_by_group
      or (round.sent_by_group.size == 0 and round.partials_by_group.size == 0))
    and is_ascending(round.per_row)
    and (every id in round.per_row { id < nodes.size and nodes[id].is_per_row })
    and every id, node in nodes {
      every input: StepId {
        if (round.per_row.has(id) or round.gathers(id)) and node.step.reads(input) {
          input < nodes.size
            and (round.per_row.has(input)
              or round.sends(input)
              or (not nodes[input].is_per_row and nodes[input].rounds_needed == 0))
        }
      }
    }
}

// Whether these are a round's lists of the values that are by group, or of those that aren't.
spec fn has_lists(
  nodes: [Node],
  number: Int,
  sent: [StepId],
  partials: [StepId],
  finishing: [StepId],
  by_group: Bool,
) -> Bool {
  is_ascending(sent)
    and is_ascending(partials)
    and is_ascending(finishing)
    and (every id in partials { id < nodes.size })
    and (every id in finishing { id < nodes.size })
    and (every id in sent {
      id < nodes.size
        and nodes[id].is_by_group == by_group
        and not nodes[id].is_per_row
        and 0 < nodes[id].rounds_needed < number
    })
    and every id, node in nodes {
      is_due = node.rounds_needed == number and node.is_by_group == by_group
      partials.has(id) == (is_due and node.step.is_partial())
        and finishing.has(id) == (is_due and not node.step.is_partial() and not node.is_per_row)
    }
}

pub proof fn round_without_keys(nodes: [Node], number: Int, round: Round) {
  require is_planned(nodes, number, round),
    has_one_scope(nodes, false),
    nodes.size <= Size.max_items()
  claim round.sent_by_group.size == 0 and round.partials_by_group.size == 0
  claim is_round(nodes, number, round)

  prove if round.partials_by_group.first() is some(id) { nodes[id].is_by_group }
}

// If nothing is overall, each group's part of a round is all of it.
pub proof fn round_without_marks(nodes: [Node], number: Int, round: Round) {
  require number > 0, is_planned(nodes, number, round), has_one_scope(nodes, true)
  require is_well_placed(nodes), nodes.size <= Size.max_items()
  claim round.sent.size == 0 and round.partials.size == 0 and round.finishing.size == 0
  claim is_round(nodes, number, round.own_part())

  prove if round.partials.first() is some(id) {
    round.partials.has(id) and not nodes[id].is_by_group
  }

  prove if round.finishing.first() is some(id) {
    round.finishing.has(id) and not nodes[id].is_by_group
  }
}

// Whether `sent`, `partials` and `finishing` have all of a round's values, as they do without keys.
pub spec fn is_round(nodes: [Node], number: Int, round: Round) -> Bool {
  is_ascending(round.sent)
    and is_ascending(round.per_row)
    and is_ascending(round.partials)
    and (every id in round.per_row { id < nodes.size and nodes[id].is_per_row })
    and is_ascending(round.finishing)
    and (every id in round.partials { id < nodes.size })
    and (every id in round.finishing { id < nodes.size })
    and (every id in round.sent {
      id < nodes.size and not nodes[id].is_per_row and 0 < nodes[id].rounds_needed < number
    })
    and (every id, node in nodes {
      round.partials.has(id) == (node.step.is_partial() and node.rounds_needed == number)
        and round.finishing.has(id)
          == (not node.step.is_partial() and not node.is_per_row and node.rounds_needed == number)
    })
    and every id, node in nodes {
      every input: StepId {
        if (round.per_row.has(id) or round.partials.has(id)) and node.step.reads(input) {
          input < nodes.size
            and (round.per_row.has(input)
              or round.sent.has(input)
              or (not nodes[input].is_per_row and nodes[input].rounds_needed == 0))
        }
      }
    }
}

// Every step that the shards compute has had its inputs marked.
spec fn has_marked_inputs(nodes: [Node], number: Int, is_read: [Bool]) -> Bool {
  is_read.size == nodes.size and every id, node in nodes {
    every input in 0..nodes.size {
      is_due = node.step.is_partial() and node.rounds_needed == number
      if (is_due or (node.is_per_row and is_read[id])) and node.step.reads(input) { is_read[input] }
    }
  }
}

proof fn sent_values_are_finished(nodes: [Node], rounds: [Round]) {
  require every earlier, round in rounds { is_planned(nodes, earlier + 1, round) }
  claim sends_only_finished(rounds)

  // A value is finished in the last of the rounds that it needs.
  prove every position, round in rounds {
    every id: StepId {
      if round.sends(id) {
        last = nodes[id].rounds_needed - 1
        0 <= last < position and (rounds[last].gathers(id) or rounds[last].finishes(id))
      }
    }
  }
}
