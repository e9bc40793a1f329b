import /tests/helpers/drives { drive_of, log_of }

test "forgetting the shapes bounds what's held, and costs no digit and no evaluation" {
  log = Input(log_of(100, k => F64(k % 7)))
  var roomy = Response(log, [], 20_000), cramped = Response { ..roomy, most_held: 2_000 }
  var evaluations = 0
  for time in [90.5, 3.0, 40.0, 90.5, 99.0] {
    expected = roomy.at(s => 1 / (s + 1), time, 0.0)
    found = cramped.at(s => {
      evaluations += 1
      1 / (s + 1)
    }, time, 0.0)

    expect found == expected and cramped.transforms.count < 4_000
  }

  expect roomy.transforms.count > 10_000 and evaluations == roomy.transforms.samples.size
}

// Returns how many of its parts' values a system works out for one time, and what it finds.
fn work_for(
  transfer: fn(Complex) -> Complex,
  singularities: [Singularity],
  log: Input,
  time: F64,
  limit: Int,
) -> (Int, Finding?) {
  var response = Response(log, singularities, limit)
  found = response.at(transfer, time, 0.0)
  (response.transforms.count, found)
}

type Tenths = Int where 3 <= it <= 20
type ModestLimit = Int where 2_000 <= it <= 50_000

test "once it can't be trusted, a damped ringing under a log costs only a few times a plain decay" (
  decay: Tenths,
  frequency: Tenths,
  limit: ModestLimit,
) {
  // The log is long enough for the point to be too high for its oldest part.
  pole = Complex(-0.1 * F64(decay), 1.0) * F64(frequency)
  end = F64(limit) / 4.0 / pole.im
  log = Input(drive_of(List.filled_by(128, k => (end * F64(k) / 127.0, F64(k % 7)))))
  (plain, _) = work_for(s => 1 / (s - pole.re), [], log, end, limit)
  (work, found) =
    work_for(s => 1 / ((s - pole) * (s - pole.conj())), [:point(pole)], log, end, limit)
  expect found is some(finding) and not finding.is_confirmed and finding.error < 1e-8
  expect work < 5 * plain
}
