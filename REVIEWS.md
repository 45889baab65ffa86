# Reviews

## 2027-01-07, at 08bd052
**Tried over UDP, on the built server:** two drivers in one crash, 20,000 datagrams from a stranger (half with
a stolen session), reports at every limit, stalls of 0.5 s and 4 s, a kill and restart, odd TOKENS, and the
scripts for the largest roads and a lossy link. **Tried faster than real time, by a caller of the same code:**
300 generated rings of 2 to 4 lanes, with lanes that end or a parked driver, 600 runs with a driver parked
somewhere on the project's roads, and 5,000 cars on 10 m lanes. On the rings there was no verdict, and no car
stood for over 70 s. Two bugs turned up, both seen on the built server.

### Bugs
**1. A computer car drives at full speed into a standing driver whose tail is still in a junction.** On this
road, report lane 1, along 0.3 m, offset 0 and speed 0, from the first second.

    {"lanes": [
      {"points_mm": [[-2500, 0], [2500, 0]], "next": [1], "junction": 0},
      {"points_mm": [[2500, 0], [200000, 0]]},
      {"points_mm": [[0, -200000], [0, -2500]], "next": [3], "cars": 1},
      {"points_mm": [[0, -2500], [0, 2500]], "next": [4], "junction": 0},
      {"points_mm": [[0, 2500], [0, 900000]]}]}

- Right: car 0 waits, and there's no verdict. Nearly 2 m of the driver's car is in the junction, and README.md
  says that a driver who stops in one holds up the cross traffic. A computer car there would have the junction
  until its tail was out. With the driver 0.4 m further back, at 4.9 m along lane 0, there's no verdict.
- Seen: car 0 hits the driver inside the junction on tick 625, at 13.1 m/s, and is named as the striker.
- It happens on the project's roads too. On test/roads/tight.json, a driver parked 0.1 m along lane 1 is hit by
  four cars in 40 s, at up to 6.4 m/s, the first on tick 196. `demo/simulator.py … --lane 1 --seconds 40` shows it.

**2. A computer car runs into the back of a driver who has stopped just over a junction's line, if it's taking
another turn.** On demo/town.json, report lane 5, along 0.2 m, offset 0 and speed 0, from the first second.
`demo/simulator.py … --lane 5 --seconds 16` shows it too.
- Right: car 15 stops behind the driver, half of whose car is still in its lane, and there's no verdict.
  NOTES.md says that a computer car stops 2 m short of a car, and gives way to a driver in the junction.
- Seen: car 15 hits the driver on tick 697, at 0.5 m/s, and is named as the striker. It's the same from 0 to
  0.5 m along lane 5, from 0 to 0.3 m along lane 2, and at junctions of all four towns in test/roads.

### For the owner to decide
README.md or NOTES.md allows each of these, but each could spoil a session.
- **Where two lanes end close together, cars still stand for good.** A 2.2 km ring with 133 cars had three lanes
  for 1,500 m, two for 200 m, and then one. After an hour, the car at the end of the outer lane had stood for
  43 minutes while the middle lane crept by. It doesn't want a lane that slow, so it's never waiting. With 400 m
  between the two ends, the longest stand was 20 s. With 90 m, even a car alone on the road never gets out.
- **So does one where a lane ends at a slow zone.** With queue.json's lane 3 limited to 10 km/h, car 0 stands for
  9 minutes while the others pass at 1.7 m/s. At 15 km/h it stands for 16 s. On a ring limited to 7 km/h, or
  where the lane ends 30 m before a junction, the car at the end never leaves.
- **A standing driver can shut both lanes.** On queue.json, stop at 11.2 m along lane 0, with offset 0.1 m, from
  8 s on. That's 12 cm behind car 0, which then never starts, so the car that's letting it in never moves either.
  7 of the 103 cars got through in 5 minutes. With offset 0, all did. A driver who stays alongside shuts both too.
- **Just past a fork, nobody may let a car in.** With nearly all of the traffic turning off, one stood for over 2 minutes.
- **Computer cars don't brake for a driver who reported another road's lane.** One who stood astray in the oncoming
  lane was hit at 13.6 m/s, as was one on a crossing with no `junction`, which is what a bridge would be. One who
  stood 5 m past a fork with no `junction` was hit at 10.8 m/s.
- **A late report can cost a driver a crash that didn't happen.** One braked to a stop 1.8 m short of a car, but
  the report took 0.8 s. Both drivers got a verdict of 5 m/s.
- **A restart can leave just one driver with a verdict,** if the other's copies were lost until then.
- **Overload slows the clock for everyone.** With 2,500 cars waiting it ran at 44 ticks a second. With 5,000 cars,
  and 32 simulators that acknowledged none of them, it ran at 24.

Two other limits were tried, and did no harm in those runs: traffic at 150 to 200 km/h past the end of a lane,
and letting a car in 40 m beyond a junction.
