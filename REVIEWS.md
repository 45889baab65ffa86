# Reviews

## 2027-01-07, at 08bd052
**Tried over UDP, on the built server:** two drivers in one crash, 20,000 datagrams from a stranger (half with
a stolen session), reports at every limit, stalls of 0.5 s and 4 s, a kill and restart, odd TOKENS, and the
scripts for the largest roads and a lossy link. **Tried faster than real time, by a caller of the same code:**
300 generated rings of 2 to 4 lanes, with lanes that end or a parked driver, 600 runs with a driver parked
somewhere on the project's roads, and 5,000 cars on 10 m lanes. On the rings there was no verdict, and no car
stood for over 70 s. Two bugs turned up, both seen on the built server.

### Bugs
**1. A computer car drives at full speed into a standing driver whose tail is still in a junction.** On this
road, report lane 1, along 0.3 m, offset 0 and speed 0, from the first second.

    {"lanes": [
      {"points_mm": [[-2500, 0], [2500, 0]], "next": [1], "junction": 0},
      {"points_mm": [[2500, 0], [200000, 0]]},
      {"points_mm": [[0, -200000], [0, -2500]], "next": [3], "cars": 1},
      {"points_mm": [[0, -2500], [0, 2500]], "next": [4], "junction": 0},
      {"points_mm": [[0, 2500], [0, 900000]]}]}

- Right: car 0 waits, and there's no verdict. Nearly 2 m of the driver's car is in the junction, and README.md
  says that a driver who stops in one holds up the cross traffic. A computer car there would have the junction
  until its tail was out. With the driver 0.4 m further back, at 4.9 m along lane 0, there's no verdict.
- Seen: car 0 hits the driver inside the junction on tick 625, at 13.1 m/s, and is named as the striker.
- It happens on the project's roads too. On test/roads/tight.json, a driver parked 0.1 m along lane 1 is hit by
  four cars in 40 s, at up to 6.4 m/s, the first on tick 196. `demo/simulator.py … --lane 1 --seconds 40` shows it.

**2. A computer car runs into the back of a driver who has stopped just over a junction's line, if it's taking
another turn.** On demo/town.json, report lane 5, along 0.2 m, offset 0 and speed 0, from the first second.
`demo/simulator.py … --lane 5 --seconds 16` shows it too.
- Right: car 15 stops behind the driver, half of whose car is still in its lane, and there's no verdict.
  NOTES.md says that a computer car stops 2 m short of a car, and gives way to a driver in the junction.
- Seen: car 15 hits the driver on tick 697, at 0.5 m/s, and is named as the striker. It's the same from 0 to
  0.5 m along lane 5, from 0 to 0.3 m along lane 2, and at junctions of all four towns in test/roads.

### For the owner to decide
README.md or NOTES.md allows each of these, but each could spoil a session.
- **Where two lanes end close together, cars still stand for good.** A 2.2 km ring with 133 cars had three lanes
  for 1,500 m, two for 200 m, and then one. After an hour, the car at the end of the outer lane had stood for
  43 minutes while the middle lane crept by. It doesn't want a lane that slow, so it's never waiting. With 400 m
  between the two ends, the longest stand was 20 s. With 90 m, even a car alone on the road never gets out.
- **So does one where a lane ends at a slow zone.** With queue.json's lane 3 limited to 10 km/h, car 0 stands for
  9 minutes while the others pass at 1.7 m/s. At 15 km/h it stands for 16 s. On a ring limited to 7 km/h, or
  where the lane ends 30 m before a junction, the car at the end never leaves.
- **A standing driver can shut both lanes.** On queue.json, stop at 11.2 m along lane 0, with offset 0.1 m, from
  8 s on. That's 12 cm behind car 0, which then never starts, so the car that's letting it in never moves either.
  7 of the 103 cars got through in 5 minutes. With offset 0, all did. A driver who stays alongside shuts both too.
- **Just past a fork, nobody may let a car in.** With nearly all of the traffic turning off, one stood for over 2 minutes.
- **Computer cars don't brake for a driver who reported another road's lane.** One who stood astray in the oncoming
  lane was hit at 13.6 m/s, as was one on a crossing with no `junction`, which is what a bridge would be. One who
  stood 5 m past a fork with no `junction` was hit at 10.8 m/s.
- **A late report can cost a driver a crash that didn't happen.** One braked to a stop 1.8 m short of a car, but
  the report took 0.8 s. Both drivers got a verdict of 5 m/s.
- **A restart can leave just one driver with a verdict,** if the other's copies were lost until then.
- **Overload slows the clock for everyone.** With 2,500 cars waiting it ran at 44 ticks a second. With 5,000 cars,
  and 32 simulators that acknowledged none of them, it ran at 24.

Two other limits were tried, and did no harm in those runs: traffic at 150 to 200 km/h past the end of a lane,
and letting a car in 40 m beyond a junction.

## 2027-01-07, a second review, at 50a81ad
This looked where the first didn't. Five more bugs turned up, all in the computer cars' driving, and all seen on
the built server over UDP.
- **Tried over UDP:** 32 simulators and 5,000 cars, with round trips of up to 300 ms. The server kept 50 ticks a
  second, and every session. Empty, cut, doubled and out-of-range road files were all refused with exit code 2.
- **Tried faster than real time, by a caller of the same code:** 300 generated roads with no drivers, for 15 minutes
  each: crossings at up to 200 km/h, roundabouts, and motorway ramps. There was no verdict, and no stand of a minute.
  Also 64 drives through the project's towns by a moving driver who turns at random, bends of 15° to 90° with lanes
  2.5 to 3.5 m apart, drivers on the shoulder, and drops in the speed limit.

### Bugs
**1. Computer cars keep hitting a driver who has pulled over at a bend.** On demo/town.json, report lane 0,
along 283 m, offset -3 m and speed 0, from the first second.
- Right: the cars pass or stop, and there's no verdict. The driver is standing still, and by NOTES.md is out of
  the lane, at over 2.3 m. At 240 m along, on the straight, there's no verdict.
- Seen: five cars hit the driver in 60 s, at up to 9.1 m/s, and each is named as the striker. The first is car 1,
  on tick 514.

**2. Computer cars that keep to their own lanes hit each other at a bend, if the lanes are 3 m apart.** Run this
road, which bends by 45°, with no drivers.

    {"lanes": [
      {"points_mm": [[0, 0], [100000, 0], [160000, 60000]], "left": 1, "cars": 2},
      {"points_mm": [[0, 3000], [98757, 3000], [157879, 62121]], "cars": 2}]}

- Right: there's no verdict, or else the road is refused. README.md allows lanes 2.5 to 5 m apart, and warns of
  corners only for a car that's changing lanes. At 3.5 m apart there's no verdict.
- Seen: the log has a verdict on cars 0 and 2, on tick 451. Both have offset 0. An eight-sided ring with such
  lanes and 37 cars had 25 verdicts in its first minute.
- In the faster runs, it also happened at 22.5° with lanes 2.5 m apart, at 30° with 2.75 m, and at 60° with 3.25 m.
  It didn't at 15°. The tests' generated loops leave such roads out on purpose (`polygon`, in
  src/overtaking.tests), though the server accepts them.

**3. A computer car that's in a junction drives into a driver who is standing in it, far ahead.** On this on-ramp,
report lane 3, along 90 m, offset 0 and speed 0, from tick 250 on. Car 0 is then 7 m along lane 1.

    {"lanes": [
      {"points_mm": [[-20000, -8000], [0, -8000]], "next": [1], "cars": 1, "speed_limit_kmh": 30},
      {"points_mm": [[0, -8000], [100000, 0]], "next": [4], "junction": 0, "speed_limit_kmh": 30},
      {"points_mm": [[-200000, 0], [0, 0]], "next": [3]},
      {"points_mm": [[0, 0], [100000, 0]], "next": [4], "junction": 0},
      {"points_mm": [[100000, 0], [900000, 0]]}]}

- Right: car 0 stops, since it has nearly 80 m and 10 s to do so. NOTES.md says that a computer car gives way to a
  driver who is in the junction on another of its lanes, and makes no exception for a car that entered first.
- Seen: it hits the driver on tick 746, at its full 8.2 m/s, and is named as the striker. It's the same if the driver
  comes in along lane 2 at 20 m/s, and brakes to a stop there by tick 600. With the driver there from the first
  second, there's no verdict.

**4. Computer cars don't give way to a driver who is coming up to a junction, if the lane's first `next` is a slip
road.** On this road, drive at a steady 13 m/s from 36 m along lane 0 on tick 0, and on through lanes 2 and 3.
Report on every tick.

    {"lanes": [
      {"points_mm": [[-300000, 0], [-10000, 0]], "next": [1, 2]},
      {"points_mm": [[-10000, 0], [-5000, -10000], [-5000, -200000]]},
      {"points_mm": [[-10000, 0], [10000, 0]], "next": [3], "junction": 0},
      {"points_mm": [[10000, 0], [900000, 0]]},
      {"points_mm": [[0, 400000], [0, 10000]], "next": [5], "cars": 1},
      {"points_mm": [[0, 10000], [0, -10000]], "next": [6], "junction": 0},
      {"points_mm": [[0, -10000], [0, -900000]]}]}

- Right: car 0 gives way, as NOTES.md says that it does to a driver who is nearer to the junction. With lane 0's
  `next` written as `[2, 1]`, the same drive has no verdict.
- Seen: car 0 hits the driver's side on tick 1010, at 12.9 m/s, and is named as the striker.

**5. A computer car enters a 50 km/h lane at 144 km/h.** Run this road, with no drivers.

    {"lanes": [
      {"points_mm": [[0, 0], [4000000, 0]], "next": [1], "speed_limit_kmh": 200, "cars": 1},
      {"points_mm": [[4000000, 0], [9000000, 0]]}]}

- Right: it enters lane 1 at about 50 km/h. README.md gives each lane's limit for computer cars, with no exception.
- Seen: it enters on about tick 2942 at 144 km/h, and is over 55 km/h for the next 340 m. In the faster runs, a drop
  from 160 to 60 km/h was entered at 96. From 130 km/h or less, cars were 15% to 20% over.

### For the owner to decide
- **A report that's just 20 ms late can cost a driver a crash at a fork.** NOTES.md allows this, and the first review
  saw it with a delay of 0.8 s, but an ordinary network is enough. A lane's first `next` turned 45° left, and a car
  stood level with the fork in the oncoming lane, 3 m over. The driver went straight on at 10 m/s, 1.2 m clear of it,
  and reported on every tick. With each report one tick late, the driver was named as the striker, at 7.1 m/s. With
  no delay, there was no verdict.
