import shardsplit { Formula, Number, column, constant, split, whole }
import ./examples { distinct, median }
import ./helpers { rows_above_mean, x }

test "a plan says what runs where, and what's sent back" {
  expect "{split([("mean", x().mean()), ("above", rows_above_mean())])}" == """
    Round 1
      Each shard replies with
        #1 = count(x), merged by adding
        #2 = sum(x), merged by adding
      Once merged
        #3 = #2 / #1
    Round 2
      Sent back to the shards: #3
      For each row
        #4 = #3 < x
        #7 = if #4 then 1 else missing
      Each shard replies with
        #8 = count(#7), merged by adding
    Outputs
      mean = #3
      above = #8
    """
}

test "a plan says which aggregates need raw values" {
  scaled = x().over(whole(1).plus(constant(Number.fraction(1, 2)))).absolute()
  outputs = [("middle", median().of([scaled])), ("kinds", distinct().of([scaled]))]
  expect "{split(outputs, examples.all())}" == """
    Constants
      #3 = 1 + (1/2)
    Round 1
      For each row
        #4 = x / #3
        #5 = absolute(#4)
      Each shard replies with
        #6 = raw values of (#5), all kept
        #8 = value_set(#5), merged as declared
      Once merged
        #7 = median from #6
        #9 = distinct from #8
    Outputs
      middle = #7
      kinds = #9
    Needs raw values: median
    """
}

fn printed(take formula: Formula) -> Text { "{split([("a", formula)])}" }

test "a column that's named for a year isn't printed as a number" {
  expect printed(x().minus(column("2024")).sum()).contains(`#2 = x - "2024"`)
  expect printed(x().minus(whole(2024)).sum()).contains("#2 = x - 2024")
}

test "plans that read different things never print the same" {
  // The columns' names are made of what a plan prints.
  words: List<Text> = ["x", "1", "-1", "(1/2)", "missing", "#0", `"1"`, ""]
  names = words + words.flat_map(word => [" - ", "\n"].map(gap => "x{gap}{word}"))
  constants: List<Number?> = [none, Number(1), Number(-1), Number.fraction(1, 2)]
  operands = names.map(name => column(name)) + constants.map(number => constant(number))

  var seen = Map<Text, Formula>()
  for left in operands {
    for right in operands {
      formula = left.minus(right).sum()
      expect seen.get_or_insert(printed(formula), formula) == formula
    }
  }
}
