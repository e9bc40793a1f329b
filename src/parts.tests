import /tests/helpers/drives { drive_of, log_of }

test "a time has a few parts for each doubling of the cycles or the corners before it" {
  wave = Input(drive_of([(0.0, 0.0), (1e-9, 1.0), (0.5, 1.0), (0.5, 0.0)], 1.0))
  log = Input(log_of(20_000, k => F64(k % 7)))
  for input in [wave, log] {
    for time in List.filled_by(50, k => 10.0 * 1.45.powi(k)) {
      position = input.position(time, 0.0) else panic("it's within a billion cycles")
      expect F64(parts_at(input, position).size) < 10.0 + 6.0 * time.log2()
    }
  }
}
