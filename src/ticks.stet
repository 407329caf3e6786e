// The game advances in ticks, and every rate in it is per tick.

pub const per_second = 10
pub const period = 1s / per_second

// Rounds down, so that a countdown never promises more time than there is.
pub fn seconds(ticks: Int) -> Int { ticks / per_second }

// At four knots, a ship covers one cell each second.
pub fn cells_at(knots: F64) -> F64 { knots / 4.0 / F64(per_second) }
