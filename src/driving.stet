// How hard a computer car accelerates or brakes. This is Treiber's Intelligent Driver Model, in
// meters and seconds.
import ./footprint { car_length }
import ./motion { Acceleration }
import ./units { in_meters, in_micrometers, meter, ticks_per_second }

const best_acceleration = 1.5
const gentle_braking = 2.0
pub const hardest_braking = 9.0
const usual_standing_gap = 2.0
const least_standing_gap = 0.2
const time_gap = 1.2

// Accelerations are rounded toward zero, to this fraction of a meter. The model alone would go on
// adjusting for ever, but this way a car settles to a speed that simulators predict exactly.
const steps_per_meter = 10

// Something ahead. `gap` is from the car's front bumper, and `standing_gap` is what it leaves at
// rest.
pub data Obstacle { gap: F64, speed: F64, standing_gap: F64 = usual_standing_gap }

// A line that's this many micrometers ahead of the car's center.
pub fn stop_line(distance: Int) -> Obstacle {
  Obstacle { gap: in_meters(distance) - car_length / 2.0, speed: 0.0 }
}

// A car that has `distance` left to go to clear a junction pulls up closer, if that gets it clear.
pub fn Obstacle.when_clearing(self, distance: F64) -> Obstacle {
  standing_gap = (@gap - distance) / 2.0
  if @speed == 0.0 and least_standing_gap <= standing_gap < usual_standing_gap {
    Obstacle { ..self, standing_gap }
  } else {
    self
  }
}

pub fn acceleration(speed: F64, wanted_speed: F64, obstacles: [Obstacle]) -> Acceleration {
  eagerness = max(best_acceleration * (1.0 - (speed / wanted_speed).powi(4)), -gentle_braking)
  var caution = 0.0
  for obstacle in obstacles { caution = max(caution, braking_for(speed, obstacle)) }
  rounded(speed, eagerness - caution)
}

const emergency_braking: Acceleration = -in_micrometers(hardest_braking)

pub fn emergency_stop(speed: F64) -> Acceleration {
  if speed > 0.0 { emergency_braking } else { 0 }
}

// The spare centimeter covers the tick on which the car comes to rest.
fn stopping_distance(speed: F64) -> F64 { speed * speed / (2.0 * hardest_braking) + 0.01 }

pub fn can_stop(speed: F64, gap: F64) -> Bool { stopping_distance(speed) <= gap }

// With a gap of no more than this, a car that didn't brake now might not be able to stop on the
// next tick.
pub fn last_chance(speed: F64) -> F64 {
  faster = speed + best_acceleration / F64(ticks_per_second)
  faster / F64(ticks_per_second) + stopping_distance(faster)
}

// The fastest that a car can go for this many seconds, and then still stop within `gap`.
pub fn speed_to_stop_after(seconds: F64, gap: F64) -> F64 {
  lost = hardest_braking * seconds
  (lost * lost + 2.0 * hardest_braking * max(gap, 0.0)).sqrt() - lost
}

// The fastest that a car can go now, and still slow down to `limit` gently within `distance`.
pub fn approach_speed(limit: F64, distance: F64) -> F64 {
  (limit * limit + gentle_braking * distance).sqrt()
}

fn braking_for(speed: F64, obstacle: Obstacle) -> F64 {
  if obstacle.gap <= 0.0 { return F64.infinity() }
  closing = speed * (speed - obstacle.speed) / (2.0 * (best_acceleration * gentle_braking).sqrt())
  wanted_gap = obstacle.standing_gap + max(speed * time_gap + closing, 0.0)
  best_acceleration * (wanted_gap / obstacle.gap).powi(2)
}

// A car that's at rest has nothing to brake.
fn rounded(speed: F64, wanted: F64) -> Acceleration {
  possible = max(wanted, if speed > 0.0 { -hardest_braking } else { 0.0 })
  steps = (possible * F64(steps_per_meter)).trunc().to_int(-90, 15)
    else panic("it's between the hardest braking and the best acceleration")
  steps * (meter / steps_per_meter)
}
