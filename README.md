# Shared Simulator Traffic

A UDP server that keeps driving simulators agreed on the traffic around them. It drives the computer
cars, hears each driver's reports, and runs every simulator's own prediction 50 times a second. It
sends a correction only when that has drifted too far, and it gives the one ruling on each contact.
[PROTOCOL.md](PROTOCOL.md) has all that a simulator needs, and demo/simulator.py is a small one.

## Try it
    stet build
    TOKENS=ann:change-me-0123456789,bo:change-me-9876543210 \
      tmp/main --listen 127.0.0.1:7400 --road demo/town.json

In another terminal, park one driver and have the other run into it. Both print the same verdict.

    TOKEN=change-me-0123456789 demo/simulator.py 127.0.0.1:7400 demo/town.json --along 30 --seconds 5 &
    TOKEN=change-me-9876543210 demo/simulator.py 127.0.0.1:7400 demo/town.json --speed 10 --seconds 5

To see overtaking, start the server on demo/motorway.json instead. The simulator lists the cars that are
changing lanes, as they pull out around its slow driver and back in.

    TOKEN=change-me-0123456789 demo/simulator.py 127.0.0.1:7400 demo/motorway.json --speed 5 --seconds 30

TOKENS names up to 32 simulators. Give each a random token, which must be 16 to 1,156 bytes. Nothing is
encrypted, so keep the server on a network that you trust. It logs joins, departures and verdicts, and
saves nothing. SIGTERM stops it. It exits with 2 for a bad option, token or road, and 1 for other failures.

## The road
The server and every simulator need the very same file. It's a JSON object with a list of `lanes`,
which are numbered from 0, as in demo/town.json.

| A lane's field | Meaning | Default |
|-|-|-|
| `points_mm` | Its center line, as `[x, y]` pairs of whole millimeters, within 1,000 km of 0. From 5 m to 1,000 km long | |
| `next` | The lanes that begin at its last point. A prediction takes the first | a dead end |
| `speed_limit_kmh` | For computer cars, from 1 to 200 | 50 |
| `junction` | A number that it shares with the lanes that it crosses or merges with. Computer cars take turns through them | none |
| `cars` | How many computer cars start on it: at most one for each 10 m, none in a junction, and 5,000 in all | 0 |
| `left` | The lane beside it on its left. They run the same way from end to end, 2.5 to 5 m apart, with equally many points, each within 5 m of its match. Neither is in a junction, and no lane is the `left` of two | none |

A road is refused if two cars could touch while they keep to lanes that `left` joins, including across a joint
where both lanes go on side by side. Draw the bend with more points, or the lanes further apart: it's enough
that cars always clear each other by 5 cm. **Other lanes, such as oncoming ones, aren't checked.**

## Junctions
A computer car enters a junction only when it has room beyond, and cars go in the order in which they
stopped. One that has had no room for 10 s takes another turn. They give way to a driver who is nearer, by
any turn, until that driver has turned off or has the tail out of the junction. NOTES.md has the exact rules.
These limits are left:
- **Traffic with nowhere to go may stop for good:** at a dead end, or where full lanes lead only into each
  other. A lane holds about one car for each 6.5 m, so one under 13 m is full with a single car.
- A car changes its turn only at the end of a lane that leads into a junction. At a fork inside one, or
  away from one, it keeps to its usual turn even if that's jammed.
- A driver who stops in a lane holds up the cars behind, unless they can overtake. One who stops in a junction,
  or nearer to it than the cars that wait there, holds up the cross traffic too.
- Only `junction` keeps cars apart where lanes cross, merge or fork. So a junction's lanes have to cover
  all of the ground on which such cars could touch.

## Lanes side by side
Where `left` joins two lanes, a computer car overtakes whatever holds it up, and otherwise keeps right. It
waits for a safe gap, and slides across at 1 m/s. Simulators get that as corrections to its offset, and then
its lane. A driver counts in every lane within 2.3 m. NOTES.md has the exact rules. These limits are left:
- A car looks only one lane across, so two blocked lanes hold it even if a third is free.
- A car doesn't pick its lane for a turn. It takes its usual turn from whichever lane it's in.
- A car that stands within 30 m of a junction can't pull out. Nor can one whose bumper is over a joint where
  the lanes part, or one in a queue within 7 m of a corner of over about 45°.
- At speed, a change needs a long run before such a joint: about 60 m at 50 km/h, and 140 m at 100 km/h.
- A driver who stays alongside keeps a car astride both lanes, and it blocks both.
- A car points along its lane as it slides. At a corner, its offset makes it jump on the map, by up to 5 m at a
  right angle. So draw bends with many points.
- Cars side by side go through a junction one at a time, as any two do that take different lanes of it.

## Letting a car in
A computer car is waiting once it has stood for 10 s and wants the next lane, as at the end of its own or
behind a parked driver. The nearest computer car behind it in that lane that could stop 5 m short, at
3 m/s², does so, and stays until the change has started. Nearer ones go by. Where lanes merge, the nearest on
each way in stops. This slows the open lane. NOTES.md has the exact rules. These limits are left:
- **It's between computer cars only.** Nobody stops for a driver, and a stream of drivers can keep a car waiting.
- A driver who keeps the waiting car from starting also keeps the one that stopped for it standing.
- Nobody stops for a car that can't pull out where it stands: near a junction, a joint or a corner, as above.
- A car at over about 150 km/h can't stop in the 300 m that it sees, so traffic that fast lets nobody in.
- A car doesn't want a lane that's crawling past at under 2 m/s, and never overtakes where the limit is
  under about 8 km/h. So it isn't waiting then.
- Just past a fork, cars that turn off don't stop for it, but they still count against its gap.
- A junction's cars don't foresee that one beyond it will stop to let a car in. So they may stand in the junction
  until that one drives on.

## Standing drivers
A computer car stops short of a standing driver whom it would touch by going on, whatever that driver's lane
and offset, and even if it's already in a junction. It brakes at up to 9 m/s², and may overtake as usual. A
driver counts as standing at under 3 m/s. NOTES.md has the exact rules. These limits are left:
- A faster driver is seen only in the lane that was reported, and those that `left` joins to it. So one who is over
  2.3 m from those isn't seen, and nor is one who strays over from an oncoming lane.
- A car that would miss a driver who is out of its lane doesn't slow down, however narrowly it misses.
- At a sharp corner a car's nose and tail swing wide, so a driver who pulls over there can block the lane.

## Other limits
- **A late report can bring a verdict for a crash that didn't happen,** above all at a fork. Until the report
  arrives, the server carries the driver on as predicted, which is into the first lane in `next`.
- A computer car may enter a slower lane above its speed limit.

## Tolerances
| The other car is | Along the road | Sideways | Speed |
|-|-|-|-|
| on a collision course: predicted to come within 0.5 m in the next 3 s | 5 cm | 2 cm | 0.1 m/s |
| near: within 100 m | 25 cm | 10 cm | 0.5 m/s |
| far | 2 m | 50 cm | 2 m/s |

A car that's shown in the wrong lane, or that has come or gone, is out of tolerance at any distance. Where
one lane leads to the next, the error is measured across the joint.

## What's proved, and what's tested
The numbers are those of the rules in NOTES.md. Each proof is about one request or one tick, from any
state that the server can be in. They assume that Stet's libraries work as documented.

| Rule | Proved | Where the proof stops, and tests take over |
|-|-|-|
| 1, 3 | On each tick, a car is corrected if the prediction that the simulator acknowledged is out of tolerance, or if a later one that may have reached it is. Otherwise it isn't, unless one of its corrections has gone unacknowledged for 3 s. Each correction has the car's true state. With no corrections or verdicts, the driver gets only the heartbeat that's due. A driver's car moves exactly as predicted between reports. | That the prediction gives PROTOCOL.md's numbers (also tested against the demo's Python), and how often heartbeats come. |
| 2 | A car that isn't in the update is within tolerance, whichever corrections have arrived. Neither a tick nor an acknowledgment makes the server overlook one that may have. | That this adds up over many ticks, on links that lose, repeat and reorder. It relies on a simulator that keeps to PROTOCOL.md. |
| 4 | An error is tolerated just when it's within its zone's three limits, and never in a lane that isn't joined to the true one. Each limit is tighter when near than when far, and tightest on a collision course. A car is judged in the zone that's worked out for it and that driver alone. | The limits' values, and the geometry that picks the zone, which is tested against real contacts. |
| 5 | A driver's car follows the newest accepted report whose tick has come, and never goes back to an older one in that session. A late acknowledgment changes nothing that a newer one settled, and a hello changes no session. | That an older session can't replace a newer one. Ignoring a late *correction* is the simulator's job. |
| 6 | Each contact that's found gets one verdict, unless its cars are still in an earlier one. That same verdict is owed to both drivers and nobody else, until each acknowledges it in their own session. The oldest that are owed are in the driver's update on every tick. | Finding the contacts, what a verdict says of them, and how long a contact lasts. |
| 7 | A message can't change a driver's session or car without a key: the session id that a welcome gave to the sender's address. A key is random, and is given only for that driver's token. With no key or token, a sender gets only a refusal or nothing, whoever has a session. A tick ends only a session that has timed out, and moves a driver's car only by its own reports, or off the road while it's owed too many verdicts. | That a right token and valid messages are accepted, the tokens' sizes, and that the log has no token or key. Anyone who can read the traffic can learn both. |
| 8, 9 | Among the computer cars in the queue for a junction, one that can still stop is told to wait if an earlier one is going another way. None is told to wait for its turn unless it can still stop, and another is no later in the queue. | Who has room and so joins the queue, each car's place in it, whether two go the same way, giving way to drivers, and that a car stops when it's told to, or ever gets its turn. So the rules as a whole are tested: on the roads in test/roads for up to half an hour, and on generated junctions and towns. |
| 10, 11 | When a lane is picked for a change, no car that's listed in that lane is within 2 m of the bumpers. A gap is judged safe just when it meets the formula in NOTES.md, and then a follower at up to 200 km/h has room to stop if both are going forward and brake at 9 m/s². A computer car's offset changes only in a lane change that isn't paused: by 2 cm a tick, or back to 0. | Which lanes each car is listed in, which cars the gap is measured to, what a car wants, when a slide pauses, when and where it ends, and that a follower does brake. So the rules as a whole are tested: against a slow model of when a change starts, on generated loops with drivers in the way, and in a town for half an hour. |
| 12 | The proofs of rules 1 to 9 cover cars that are changing lanes. | Rule 2 is also tested on a two-lane ring, over a lossy link. |
| 13, 14 | Only another computer car is picked to let one in, and only if it's measured to be within 300 m, with room to stop 5 m short at 3 m/s². The search of any one lane finds the nearest such car. Letting in never asks it to brake harder than that. None is picked until some car, anywhere on the road, is recorded as having stood for 10 s. | **That a waiting car is let in at all.** That takes timing its stand, knowing which lane it wants, searching the right lanes, measuring the distances, picking among the cars that are found, and stopping the one that's picked. Nor is it proved that the other cars move as before. So the rules as a whole are tested: against the slow model, on generated loops with a parked driver, on rings for 10 minutes, and against recordings of the traffic from before there was letting in. |
| 15 to 17 | Nothing, except that a tick doesn't panic, as below. | Which bends are refused is tested against a slow model, and cars pass each other on the accepted ones at up to 200 km/h. Stopping is tested with drivers who stand at generated places in junctions, towns, loops and corners. Traffic with no drivers is compared with recordings. |

Each update is proved to be addressed to its own driver's session. Its bytes, reading a request from
bytes, the socket and the clock are only tested. So are the computer cars' driving, and the errors for a
bad road file.

**Once it's listening, no datagram or tick can panic the server,** unless one of these fails. They're
checked at run time, and the proof also assumes that memory doesn't run out.
- A contact's place and speed are finite and in range, and so is a computer car's acceleration. Both are
  floats, and are tested with generated reports on a road at the file's limits.
- A name that the token library returns is one that it listed.
- There are fewer than 2^56 ticks, and verdicts.

With 5,000 computer cars and 32 simulators in a city of 5.5 km square, a tick took about 10 ms of its 20,
on one core. On a 50 km ring with four lanes side by side it took about 12 ms, or 13 ms while a large
share of the cars were changing lanes at once. With all of them moving on 2.5 km of a 20-lane road it
took 19 ms, and more at extreme speeds. Joining those lanes by `left` adds about 2.5 ms, which can put a
tick over its 20. So can letting in: for the few seconds in which 2,500 cars were all waiting at once, a
tick took 21 to 33 ms. If all 32 stay connected but acknowledge no cars, the traffic slows to about a quarter
speed. A flood can crowd out simulators' datagrams, and reading it holds up a tick by about 5 ms.

Looking out for 32 standing drivers adds about 0.5 ms to those ticks. It adds 4 to 6 ms in a town of 60,000
lanes, and about 9 ms on lanes with a point every centimeter. Two lanes side by side with a million points
between them take about 7 s to check at the start.

## The code
| In src/ | Job |
|-|-|
| main, tokens, pump, lobby, wire | settings, the socket and the clock, sessions, and bytes |
| hub | each tick's work, with no input or output |
| view, belief, tolerance, survey | what each simulator shows, and when to correct it |
| world, reports, motion, road, units | where the cars really are |
| referee, contact, footprint | collisions |
| ground | the ground that a car covers in its lane, and which lanes are too close |
| traffic, plan, route, junctions, room, driving | the computer cars |
| changes, gaps, slide, drivers | their lane changes, and the lanes that they see a driver in |
| courtesy | which of them lets a waiting car in |
| blocks, swings | stopping short of a standing driver, in a lane and during a change |
