// Short ways to write a drive. This isn't a .tests file, so that the scripts in test/ can use it.

import /src/drive { Corner, Drive }

// Each corner is a time and a level.
pub fn drive_of(corners: [(F64, F64)], period: F64? = none) -> Drive {
  Drive { corners: corners.map(((time, level)) => Corner { time, level }), period }
}

// It's 1 for the first half of each period, and then `low`.
pub fn square_of(period: F64, low: F64 = -1.0) -> Drive {
  drive_of([(0.0, 1.0), (period / 2.0, 1.0), (period / 2.0, low)], period)
}

// It has a corner at each unit of time, from 0.
pub fn log_of(count: Int, level: fn(Int) -> F64) -> Drive {
  drive_of(List.filled_by(count, k => (F64(k), level(k))))
}

pub const unit_step: Drive = drive_of([(0.0, 1.0)])
pub const square: Drive = square_of(2.0)
pub const triangle: Drive = drive_of([(0.0, 0.0), (1.0, 1.0), (2.0, 0.0)], 2.0)
