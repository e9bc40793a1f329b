// How many evaluations a call takes, and how its times and delays share them.

import laplace { Delay, Options }
import ./helpers/evaluations { evaluations_for }
import ./helpers/transforms { rc }

test "times in one band share their evaluations" {
  expect evaluations_for(rc, [1.5]) == 365
  expect evaluations_for(rc, List.filled_by(500, i => 1.0 + F64(i) / 500.0)) == 365
  expect evaluations_for(rc, [1.5, 3.0, 1.2, 2.5]) == 2 * 365
  expect evaluations_for(rc, [-1.0]) == 0
}

test "delayed copies share their evaluations" {
  delays = List.filled_by(100, i => Delay { time: F64(i) / 200.0 })
  expect evaluations_for(rc, [1.9], delays: delays) == evaluations_for(rc, [1.9])
}

test "the value at a start is found once, for all the times and delays that need it" {
  expect evaluations_for(rc, [0.0]) == 64
  expect evaluations_for(rc, [0.0, -0.0, 1.5, 0.0]) == 64 + 365
  expect evaluations_for(rc, [0.0, 1.5], delays: [Delay { time: 0.0 }, Delay { time: 1.5 }])
    == 64 + 365
}

test "a row takes all of the caller's evaluations, even if fewer would seem to do" {
  max_evaluations = each(300, 1_001, 25_000)
  count = evaluations_for(rc, [1.5], [:row(0.0, 1.0)], options: Options { max_evaluations })
  expect max_evaluations - 1 <= count <= max_evaluations
}
