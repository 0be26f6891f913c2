// The meadow moves in ticks, ten to a second. The picture glides between one and the next.

pub const tick_seconds: F32 = 0.1

pub fn seconds(ticks: Int) -> F32 { F32(ticks) * tick_seconds }
