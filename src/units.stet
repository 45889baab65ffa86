// Lengths along the road are whole micrometers, and time is whole ticks. With no floats in it, the
// prediction gives exactly the same numbers in every simulator, whatever it's written in.

pub const millimeter = 1000
pub const meter = 1000 * millimeter

pub const ticks_per_second = 50
pub const tick_duration = 20ms

// A number of ticks since the server started.
pub type Tick = Size

// Converts a length, a speed or an acceleration from micrometers.
pub fn in_meters(micrometers: Int) -> F64 { F64(micrometers) / F64(meter) }

// A car's position in the list of all cars. Computer cars come first, and then one for each seat.
pub type CarId = u16
