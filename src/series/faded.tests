type Count = Int where 0 <= it <= 5
type Steps = Int where 1 <= it <= 40
type Gaps = List<Steps> where it.size <= 3

test "measuring takes the evaluations that were counted, less those kept back for an overflow" (
  points: Count,
  gaps: Gaps,
  has_room: Bool,
) {
  singularities = List.filled_by(points, i => Singularity.point(Complex(-200.0, F64(i + 1))))
    + gaps.map(steps => Singularity.row(-200.0, 200.0 * F64(steps)))
  var faded =
    Faded.plan(Band.containing(1.0, 0.0), singularities, 0.0, 1_000) else panic("the gaps fit")
  faded.add_ringings(if has_room { 1_000.0 } else { 0.0 })

  var count = 0
  _ = faded.measure_points(s => {
    count += 1
    1 / s
  })
    + faded.measure_rows(s => {
      count += 1
      1 / s
    })

  kept_back = gaps.size * if has_room { 1 + points } else { 1 }
  expect count + kept_back == faded.evaluations()
}
