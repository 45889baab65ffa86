// How the traffic moves where no driver is in danger. The digests were recorded before computer
// cars looked for drivers on the map.
import ./motion { Motion }
import ./roads { car }
import ./scenes { Scene, parked, second }

const town: [u8] = embed "../demo/town.json"
const motorway: [u8] = embed "../demo/motorway.json"
const tight: [u8] = embed "../test/roads/tight.json"
const streets: [u8] = embed "../test/roads/streets.json"
const bend_wide: [u8] = embed "../test/roads/bend-wide.json"

fn digest(file: [u8], seconds: Int, driver: Motion? = none, from_tick: Int = 0) -> u64 {
  var scene = Scene(file)
  scene.run_until(from_tick)
  if driver is some(motion) { scene.drive(0, motion) }
  scene.run_until(seconds * second)
  scene.digest
}

test "with no drivers, the traffic moves as recorded" {
  expect digest(town, 120) == 7_619_137_338_690_811_820
  expect digest(motorway, 120) == 18_162_969_428_213_359_518
  expect digest(tight, 60) == 15_524_705_135_521_729_960
  expect digest(streets, 60) == 8_050_155_086_076_679_791
  expect digest(bend_wide, 40) == 263_721_562_666_685_076
}

test "cars go by a driver who has pulled over on the straight" {
  expect digest(town, 60, parked(0, 240_000, -3000)) == digest(town, 60)
}

test "cars queue behind a driver who is in their lane, or overtake, as recorded" {
  expect digest(town, 60, parked(0, 283_000)) == 1_797_285_768_083_414_359
  expect digest(town, 60, car(0, 240, 1)) == 11_710_803_228_847_444_254
  expect digest(motorway, 60, parked(0, 427_000, 500)) == 17_579_472_970_676_679_401
}
