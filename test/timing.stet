// Each script in test/ times some work against a baseline that it also runs, so the machine's speed
// doesn't matter. Tests of what the package answers are in tests/.

// The work may take this many times as long as its baseline, and then `slack` more, which is for a
// machine that's busy with something else.
pub data Bound { times: Int, slack: Duration }

pub fn timed<E>(work: fn() fails E) -> Duration fails E {
  start = Clock.monotonic()
  work()
  Clock.monotonic() - start
}

pub fn keeps_up(name: Str, time: Duration, baseline: Duration, bound: Bound) -> Bool {
  Console.print("{name} took {time}, against {baseline}")
  time <= baseline * bound.times + bound.slack
}

pub fn exit_code(results: [Bool]) -> u8 {
  if results.has(false) { 1 } else { 0 }
}
