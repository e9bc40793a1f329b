type Octave = Int where 0 <= it <= 14
type Limit = Int where 256 <= it <= 3_000

// At time 1, it has faded if its decay is 8 or more.
data Declared { is_row: Bool, decay: Octave, frequency: Octave }
type Several = List<Declared> where it.size <= 4

fn plan_for(declared: [Declared], limit: Int, most_slack: F64) -> Plan? {
  singularities = declared.map(each => {
    place = Complex(-(1.9.powi(each.decay)), 1.5.powi(each.frequency))
    if each.is_row { Singularity.row(place.re, place.im) } else { Singularity.point(place) }
  })

  Plan(Band.containing(1.0, 0.0), singularities, limit, most_slack)
}

test "the terms and the measuring take all of the limit between them, and no more" (
  declared: Several,
  limit: Limit,
) {
  plan = plan_for(declared, limit, each(1.0, 3.0)) else return
  var count = 0
  _ = plan.measure(
    s => {
      count += 1
      1 / s
    },
    List.filled(plan.lead + plan.first_width, Complex(1.0)),
  )

  // faded.tests shows that the faded parts only keep some back for an overflow.
  unspent = limit - plan.lead - plan.max_width - count
  rows = declared.count(each => each.is_row)
  expect 0 <= unspent <= if plan.rest is :faded(_) { rows * (1 + declared.size - rows) } else { 0 }
}

test "slack never costs a band its plan" {
  row = Declared { is_row: true, decay: 5, frequency: each(0, 9, 11, 12) }
  declared = [row, Declared { is_row: false, decay: 0, frequency: each(0, 9, 11, 12) }]
  for limit in 256..6_000 {
    expect (plan_for(declared, limit, 3.0) is none) == (plan_for(declared, limit, 1.0) is none)
  }
}

test "slack leaves room to double the width twice" (limit: Limit) {
  plan = plan_for([], limit, 3.0) else panic("there's nothing to reach")
  expect plan.grid.slack == 1.0 or 4 * plan.first_width <= plan.max_width
}
