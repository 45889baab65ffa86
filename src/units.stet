// Lengths along the road are whole micrometers, and time is whole ticks. With no floats in it, the
// prediction gives exactly the same numbers in every simulator, whatever it's written in.

pub const millimeter = 1000
pub const meter = 1000 * millimeter

pub const ticks_per_second = 50
pub const tick_duration = 20ms

// A number of ticks since the server started.
pub type Tick = Size

// A session ends if the newest update that it has acknowledged is this old.
pub const timeout_ticks = 3 * ticks_per_second

// Converts a length, a speed or an acceleration from micrometers.
pub fn in_meters(micrometers: Int) -> F64 { F64(micrometers) / F64(meter) }

// A length on the map is far smaller than this allows.
pub type Micrometers = Int where -(1 << 50) <= it <= 1 << 50

pub fn in_micrometers(meters: F64) -> Micrometers {
  (meters * F64(meter)).round().to_int_clamped(-(1 << 50), 1 << 50)
}

// A car's position in the list of all cars. Computer cars come first, and then one for each seat.
pub type CarId = u16

pub const max_car_count = 65_536  // as many as a CarId can number
pub const max_seats = 32

// Returns the number of the next tick or verdict. At a million a second, they'd last 2,000 years.
pub fn next_number(number: Size) -> Size {
  Size.of(number + 1) else panic("the numbers have run out")
}
