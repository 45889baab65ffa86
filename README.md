# Shared Simulator Traffic

This is a server for a team, such as a carmaker's, that links several driving simulators so that their drivers
share one road. It fills the road with computer cars, keeps every simulator agreed on where all the cars are, and
gives the one verdict on each collision.

Between updates, a simulator predicts the other cars by carrying them along their lanes. The server runs that same
prediction on every *tick*, which is 50 times a second, and sends a correction over UDP only when it has drifted
too far. In these pages, a *driver* is a person in a simulator, and the server drives the *computer cars*.

[PROTOCOL.md](PROTOCOL.md) has all that you need to connect a simulator, and demo/simulator.py is a small one.
[NOTES.md](NOTES.md) has the exact rules of the traffic. Read the [limits](#limits) before you draw a road.

## Try it
You need Stet and Python 3. Build the server, and start it with seats for two drivers, Ann and Bo.

    stet build
    TOKENS=ann:change-me-0123456789,bo:change-me-9876543210 \
      tmp/main --listen 127.0.0.1:7400 --road demo/town.json

It prints `listening on 127.0.0.1:7400`. In another terminal, park Ann, and have Bo run into her at 10 m/s.

    TOKEN=change-me-0123456789 demo/simulator.py 127.0.0.1:7400 demo/town.json --along 30 --seconds 5 &
    TOKEN=change-me-9876543210 demo/simulator.py 127.0.0.1:7400 demo/town.json --speed 10 --seconds 5

Each prints a line a second, and both print the same verdict. Bo's lines look like these. The tick and the counts
depend on when you start, and you may get more verdicts if a computer car is passing just then.

    1 s: lane 0 at 10 m, 17 other cars, 17 corrections, 4 heartbeats
    2 s: lane 0 at 20 m, 17 other cars, 0 corrections, 5 heartbeats
    3 s: lane 0 at 30 m, 17 other cars, 0 corrections, 6 heartbeats
    Verdict(number=1, tick=233, first=16, second=17, striker=2, x=0, y=37750, closing_speed=10000)
    4 s: lane 0 at 40 m, 17 other cars, 1 corrections, 4 heartbeats
    5 s: lane 0 at 50 m, 17 other cars, 1 corrections, 4 heartbeats

The server logs who joins and leaves, and each verdict.

    "ann" joined as car 16
    "bo" joined as car 17
    verdict 1 on tick 233: cars 16 and 17 at 10000 mm/s, striker second
    "ann" left
    "bo" left

To see overtaking, start the server on demo/motorway.json instead, and drive slowly. As cars pull out around you
and back in, the simulator prints lines such as `car 7 is 1.0 m to the left of lane 0`.

    TOKEN=change-me-0123456789 demo/simulator.py 127.0.0.1:7400 demo/motorway.json --speed 5 --seconds 30

TOKENS has a name and a token for each simulator. For real use, make the tokens random. SIGTERM stops the server.
It exits with 2 for a bad option, token or road, and with 1 for other failures, such as a port that's in use.

## The road
The server and every simulator need the very same file. It's a JSON object with a list of `lanes`,
which are numbered from 0, as in demo/town.json.

| A lane's field | Meaning | Default |
|-|-|-|
| `points_mm` | Its center line, as `[x, y]` pairs of whole millimeters, within 1,000 km of 0. From 5 m to 1,000 km long | |
| `next` | The lanes that begin at its last point. A prediction takes the first | a dead end |
| `speed_limit_kmh` | For computer cars, from 1 to 200 | 50 |
| `junction` | A number that it shares with the lanes that it crosses or merges with. Computer cars take turns through them | none |
| `cars` | How many computer cars start on it: at most one for each 10 m, none in a junction, and 5,000 in all | 0 |
| `left` | The lane beside it on its left. They run the same way from end to end, 2.5 to 5 m apart, with equally many points, each within 5 m of its match. Neither is in a junction, and no lane is the `left` of two | none |

A road is refused if two cars could come within about 2 cm while they keep to lanes that `left` joins. That
includes across a joint where both lanes go on side by side, and where they loop round and cross each other. The
error names the two lanes. Draw the bend with more points, or the lanes further apart: it's enough that cars
always clear each other by 5 cm.

## How the computer cars drive
- **They follow their lanes,** and each has a usual turn at every fork.
- **They take turns at junctions,** and enter only with room beyond. One that has had no room for a while takes
  another turn. They give way to a driver who is nearer to the junction.
- **They overtake** where `left` joins two lanes, and otherwise keep right. A car waits for a safe gap, and then
  slides across. Simulators get that as corrections to its offset, and then its lane.
- **They let each other in.** If one has been stuck at the end of its lane, or behind a parked driver, a car in
  the next lane stops for it. This slows the open lane.
- **They stop for a standing driver** who is in their way, or else overtake.

## Tolerances
| The other car is | Along the road | Sideways | Speed |
|-|-|-|-|
| on a collision course: predicted to come within 0.5 m in the next 3 s | 5 cm | 2 cm | 0.1 m/s |
| near: within 100 m | 25 cm | 10 cm | 0.5 m/s |
| far | 2 m | 50 cm | 2 m/s |

A car that's shown in the wrong lane, or that has come or gone, is out of tolerance at any distance. Where
one lane leads to the next, the error is measured across the joint.

## Limits

### The server
- It takes up to 32 simulators, 5,000 computer cars and 65,536 lanes. [The road](#the-road) gives each lane's ranges.
- A token must be 16 to 1,156 bytes.
- **Nothing is encrypted,** so keep the server on a network that you trust. Anyone who can read the traffic can
  learn the tokens and the sessions' keys.
- It saves nothing. A verdict that isn't acknowledged is lost if the server stops, so a restart can leave just one
  of its drivers with it.
- A flood can crowd out simulators' datagrams.
- If ticks keep taking over 20 ms, the traffic slows for everyone. See the [timings](#timings).

### Contacts and corrections
- **A late report can bring a verdict for a crash that didn't happen,** above all at a fork, where one tick late
  is enough. Until the report arrives, the server carries the driver on as predicted, which is into the first
  lane in `next`.
- A collision course uses the prediction, and not a computer car's real turn. So a car that's about to turn toward
  a driver has the tightest tolerance only once it has turned.

### Roads
- The map is flat, so a bridge over another lane counts as a crossing.
- **Only lanes that `left` joins are checked for being too close.** Others, such as oncoming ones, aren't.
- A computer car may enter a slower lane above its speed limit.

### Junctions
- **Traffic with nowhere to go may stop for good:** at a dead end, or where full lanes lead only into each
  other. A lane holds about one car for each 6.5 m, so one under 13 m is full with a single car.
- A car changes its turn only at the end of a lane that leads into a junction. At a fork inside one, or
  away from one, it keeps to its usual turn even if that's jammed.
- A driver who stops in a lane holds up the cars behind, unless they can overtake. One who stops in a junction,
  or nearer to it than the cars that wait there, holds up the cross traffic too.
- Only `junction` keeps cars apart where lanes cross, merge or fork. So a junction's lanes have to cover
  all of the ground on which such cars could touch.

### Lane changes
- A car looks only one lane across, so two blocked lanes hold it even if a third is free.
- A car doesn't pick its lane for a turn. It takes its usual turn from whichever lane it's in.
- A car that stands within 30 m of a junction can't pull out. Nor can one whose bumper is over a joint where
  the lanes part, or one in a queue within 7 m of a corner of over about 45°.
- At speed, a change needs a long run before such a joint: about 60 m at 50 km/h, and 140 m at 100 km/h.
- A driver who stays alongside keeps a car astride both lanes, and it blocks both.
- A car points along its lane as it slides. At a corner, its offset makes it jump on the map, by up to 5 m at a
  right angle. So draw bends with many points.
- Cars side by side go through a junction one at a time, as any two do that take different lanes of it.

### Letting a car in
- **It's between computer cars only.** Nobody stops to let a driver in, and a driver is never slowed, so a stream
  of drivers can keep a car waiting.
- A driver who keeps the waiting car from starting also keeps the one that stopped for it standing.
- Nobody stops for a car that can't pull out where it stands: near a junction, a joint or a corner, as above.
- A car at over about 150 km/h can't stop in the 300 m that it sees, so traffic that fast lets nobody in.
- A car doesn't want a lane that's crawling past at under 2 m/s, and never overtakes where the limit is
  under about 8 km/h. So it isn't waiting then. It can stand for good where a lane ends at a slow zone, or
  where two lanes end close together.
- Just past a fork, cars that turn off don't stop for it, but they still count against its gap.
- A junction's cars don't foresee that one beyond it will stop to let a car in. So they may stand in the junction
  until that one drives on.

### Drivers who are out of their lanes
- A driver at 3 m/s or more is seen only in the lane that was reported, and those that `left` joins to it. So one
  who is over 2.3 m from those isn't seen, and nor is one who strays over from an oncoming lane.
- A car that would miss a driver who is out of its lane doesn't slow down, however narrowly it misses.
- At a sharp corner a car's nose and tail swing wide, so a driver who pulls over there can block the lane.

## Timings
A tick has 20 ms. These were measured on one core, with 5,000 computer cars and 32 simulators.

| Road and traffic | A tick took |
|-|-|
| A city of 5.5 km square | about 10 ms |
| A 50 km ring, with four lanes side by side | about 12 ms |
| That ring, while a large share of the cars were changing lanes | about 13 ms |
| All of the cars moving on 2.5 km of a 20-lane road | 19 ms, and more at extreme speeds |
| That road, with its lanes joined by `left` | about 21.5 ms |
| The few seconds in which 2,500 cars were all waiting to be let in | 21 to 33 ms |

| Extra load | It adds to a tick |
|-|-|
| 32 standing drivers, on the roads above | about 0.5 ms |
| 32 standing drivers, in a town of 60,000 lanes | 4 to 6 ms |
| 32 standing drivers, on lanes with a point every centimeter | about 9 ms |
| Reading a flood of datagrams | about 5 ms |

If all 32 simulators stay connected but acknowledge no cars, the traffic slows to about a quarter speed. Two lanes
side by side with a million points between them take about 7 s to check at the start.

## What's proved, and what's only tested
`stet prove` checks the proofs, and `stet test --scripts` runs the tests. Each proof is about one request or one
tick, from any state that the server can be in, so it covers cars that are changing lanes too. The proofs assume
that Stet's libraries work as documented.

**A simulator is corrected when its prediction has drifted, and otherwise gets only heartbeats.**
- *Proved:* On each tick, a car is corrected if the prediction that the simulator acknowledged is out of tolerance,
  or if a later one that may have reached it is. Otherwise it isn't, unless one of its corrections has gone
  unacknowledged for 3 s. Each correction has the car's true state. With no corrections or verdicts, the driver
  gets only the heartbeat that's due. A driver's car moves exactly as predicted between reports.
- *Only tested:* The tests check that the prediction gives PROTOCOL.md's numbers and agrees with the demo's Python,
  and how often heartbeats come.

**When the server is silent about a car, the simulator shows it within tolerance.**
- *Proved:* A car that isn't in the update is within tolerance, whichever corrections have arrived. Neither a tick
  nor an acknowledgment makes the server overlook one that may have.
- *Only tested:* The tests check that this adds up over many ticks, on links that lose, repeat and reorder, and
  with cars that overtake on a two-lane ring. It relies on a simulator that keeps to PROTOCOL.md.

**Nearby cars have tighter limits, and those on a collision course have the tightest.**
- *Proved:* An error is tolerated just when it's within its zone's three limits, and never in a lane that isn't
  joined to the true one. Each limit is tighter when near than when far, and tightest on a collision course. A car
  is judged in the zone that's worked out for it and that driver alone.
- *Only tested:* The tests check the limits' values, and compare the geometry that picks the zone with real
  contacts.

**A late datagram never replaces newer state.**
- *Proved:* A driver's car follows the newest accepted report whose tick has come, and never goes back to an older
  one in that session. A late acknowledgment changes nothing that a newer one settled, and a hello changes no
  session.
- *Only tested:* The tests check that an older session can't replace a newer one. Ignoring a late *correction* is
  the simulator's job.

**A contact gets one verdict, and both drivers get the same one.**
- *Proved:* Each contact that's found gets one verdict, unless its cars are still in an earlier one. That same
  verdict is owed to both drivers and nobody else, until each acknowledges it in their own session. The oldest that
  are owed are in the driver's update on every tick.
- *Only tested:* The tests cover finding the contacts, what a verdict says of them, and how long a contact lasts.

**Nobody else can move a driver's car, or end that driver's session.**
- *Proved:* A message can't change a driver's session or car without a key: the session id that a welcome gave to
  the sender's address. A key is random, and is given only for that driver's token. With no key or token, a sender
  gets only a refusal or nothing, whoever has a session. A tick ends only a session that has timed out, and moves a
  driver's car only by its own reports, or off the road while it's owed too many verdicts.
- *Only tested:* The tests check that a right token and valid messages are accepted, the tokens' sizes, and that
  the log has no token or key.

**Computer cars get their turns at a junction, and never hit each other there.**
- *Proved:* Among the computer cars in the queue for a junction, one that can still stop is told to wait if an
  earlier one is going another way. None is told to wait for its turn unless it can still stop, and another is no
  later in the queue.
- *Only tested:* The proof leaves out who has room and so joins the queue, each car's place in it, whether two go
  the same way, giving way to drivers, and that a car stops when it's told to, or ever gets its turn. So the rules
  as a whole are tested: on the roads in test/roads for up to half an hour, and on generated junctions and towns.

**A lane change starts only into a safe gap, and causes no crash or lock-up.**
- *Proved:* When a lane is picked for a change, no car that's listed in that lane is within 2 m of the bumpers. A
  gap is judged safe just when it meets the formula in NOTES.md, and then a follower at up to 200 km/h has room to
  stop if both are going forward and brake at 9 m/s². A computer car's offset changes only in a lane change that
  isn't paused: by 2 cm a tick, or back to 0.
- *Only tested:* The proof leaves out which lanes each car is listed in, which cars the gap is measured to, what a
  car wants, when a slide pauses, when and where it ends, and that a follower does brake. So the rules as a whole
  are tested: against a slow model of when a change starts, on generated loops with drivers in the way, and in a
  town for half an hour.

**A waiting car is let in.**
- *Proved:* Only another computer car is picked to let one in, and only if it's measured to be within 300 m, with
  room to stop 5 m short at 3 m/s². The search of any one lane finds the nearest such car. Letting in never asks it
  to brake harder than that. None is picked until some car, anywhere on the road, is recorded as having stood for
  10 s.
- *Only tested:* It isn't proved that a waiting car is let in at all. That takes timing its stand, knowing which
  lane it wants, searching the right lanes, measuring the distances, picking among the cars that are found, and
  stopping the one that's picked. Nor is it proved that the other cars are left alone. So the rules as a whole are
  tested: against the slow model, on generated loops with a parked driver, on rings for 10 minutes, and against
  recordings of the traffic from before there was letting in.

**Cars in lanes side by side never touch, and a car with room to stop never hits a standing driver.**
- *Proved:* Neither of these is proved.
- *Only tested:* Which bends are refused is tested against a slow model, and cars pass each other on the accepted
  ones at up to 200 km/h. Stopping is tested with drivers who stand at generated places in junctions, towns, loops
  and corners. Traffic with no drivers is compared with recordings.

Each update is proved to be addressed to its own driver's session. Its bytes, reading a request from
bytes, the socket and the clock are only tested. So are the computer cars' driving, and the errors for a
bad road file.

**Once it's listening, no datagram or tick can panic the server,** unless one of these fails. They're
checked at run time, and the proof also assumes that memory doesn't run out.
- A contact's place and speed are finite and in range, and so is a computer car's acceleration. Both are
  floats, and are tested with generated reports on a road at the file's limits.
- A name that the token library returns is one that it listed.
- There are fewer than 2^56 ticks, and verdicts.

## The code
| In src/ | Job |
|-|-|
| main, tokens, pump, lobby, wire | settings, the socket and the clock, sessions, and bytes |
| hub | each tick's work, with no input or output |
| view, belief, tolerance, survey | what each simulator shows, and when to correct it |
| world, reports, motion, units | where the cars really are |
| road_file, road, ground | checking the road's file, the lanes' geometry, and the ground that a car covers |
| referee, contact, footprint | collisions |
| traffic, plan | the order of the computer cars' decisions on a tick, and what each car remembers |
| surroundings, route | what they can see on a tick, and which lanes and cars are ahead of each |
| drivers, blocks | which lanes they see a driver in, and where they'd touch one who is standing |
| junctions, giving_way, room, turns | whose turn it is, drivers at a junction, room beyond it, and detours |
| changes, gaps, slide, clearance | when to change lanes, the safe gap, moving across, and missing drivers meanwhile |
| courtesy | which car lets a waiting one in |
| pedals, driving | which rule settles a car's acceleration, and the model that it drives by |

Tests are beside the code, in .tests files. Those of the traffic run a `Scene` from scenes.tests, and roads.tests
writes their generated roads. The scripts in test/ run the built server.
