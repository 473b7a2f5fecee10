// Making a plan that has a limit.
import shardsplit { Plan, row_count, split, whole }
import ./helpers { first_request }
import ./routes { by_route, limited, ms, rows_above, shards }

expect split([("a", ms().sum())], limit: each(0, 2)) fails :limit_without_keys
expect limited(ms().sum(), each(-1, Int.min_value())) fails :negative_limit

test "a plan shows its limit, and the step that counts each group's rows" {
  plan = limited(ms().sum(), 2)
  expect plan.limit == 2 and plan.size_step == 2
  expect "{plan}" == """
    Keys: route
    Limit: 2, keeping the groups with the most rows (#2)
    Round 1
      Each shard replies with, one for each group
        #2 = count(1), merged by adding
        #4 = sum(ms), merged by adding
    Outputs
      a = #4
    """

  unlimited = each(by_route(ms().sum()), Plan([("a", ms().sum())], [], [ms()]))
  expect unlimited.limit is none and unlimited.size_step is none
}

test "the rows are counted once, even if an output counts them too" {
  plan = limited(row_count(), 2)
  expect plan.size_step == plan.outputs["a"]
  expect plan.rounds[0].partials_by_group == [plan.outputs["a"]]
}

test "a limit adds no round, since the first one counts the rows" {
  formula =
    each(whole(7), ms().sum().overall(), rows_above(ms().mean()), rows_above(ms().mean().overall()))
  plan = limited(formula, 2)
  expect plan.rounds.size == by_route(formula).rounds.size
  expect plan.size_step is some(size) and plan.rounds[0].partials_by_group.has(size)
}

test "a shard refuses a request from a plan with another limit, or with none" {
  plan = limited(row_count(), 2)
  other = each(limited(row_count(), 0), limited(row_count(), 3), by_route(row_count()))
  expect plan.work(first_request(other), "a", shards()[0]) fails :wrong_request
}
