import ./drive { drive_of }

test "forgetting the shapes bounds what's held, and costs no digit and no evaluation" {
  log = Input(drive_of(List.filled_by(100, k => (F64(k), F64(k % 7)))))
  var roomy = Response(log, [], 20_000), cramped = Response { ..roomy, most_held: 2_000 }
  var evaluations = 0
  for time in [90.5, 3.0, 40.0, 90.5, 99.0] {
    expected = roomy.at(s => 1 / (s + 1), time, 0.0)
    found = cramped.at(s => {
      evaluations += 1
      1 / (s + 1)
    }, time, 0.0)

    expect found == expected and cramped.held < 4_000
  }

  expect roomy.held > 10_000 and evaluations == roomy.samples.size
}
