# Shared Simulator Traffic

A UDP server that keeps driving simulators agreed on the traffic around them. It drives the computer
cars, hears each driver's reports, and runs every simulator's own prediction 50 times a second. It
sends a correction only when that has drifted too far, and it gives the one ruling on each contact.
[PROTOCOL.md](PROTOCOL.md) has all that a simulator needs, and demo/simulator.py is a small one.

## Try it
    stet build
    TOKENS=ann:change-me-0123456789,bo:change-me-9876543210 \
      tmp/main --listen 127.0.0.1:7400 --road demo/town.json

In another terminal, park one driver and have the other run into it. Both print the same verdict.

    TOKEN=change-me-0123456789 demo/simulator.py 127.0.0.1:7400 demo/town.json --along 30 --seconds 5 &
    TOKEN=change-me-9876543210 demo/simulator.py 127.0.0.1:7400 demo/town.json --speed 10 --seconds 5

TOKENS names up to 32 simulators. Give each a token of 16 or more random bytes. Nothing is encrypted,
so keep the server on a network that you trust. It logs joins, departures and verdicts, and saves
nothing. SIGTERM stops it. It exits with 2 for a bad option, token or road, and 1 for other failures.

## The road
The server and every simulator need the very same file. It's a JSON object with a list of `lanes`,
which are numbered from 0, as in demo/town.json.

| A lane's field | Meaning | Default |
|-|-|-|
| `points_mm` | Its center line, as `[x, y]` pairs of whole millimeters, within 1,000 km of 0. From 5 m to 1,000 km long | |
| `next` | The lanes that begin at its last point. A prediction takes the first | a dead end |
| `speed_limit_kmh` | For computer cars, from 1 to 200 | 50 |
| `junction` | A number that it shares with the lanes that it crosses or merges with. Computer cars take turns through them | none |
| `cars` | How many computer cars start on it: at most one for each 10 m, none in a junction, and 5,000 in all | 0 |

## Tolerances
| The other car is | Along the road | Sideways | Speed |
|-|-|-|-|
| on a collision course: predicted to come within 0.5 m in the next 3 s | 5 cm | 2 cm | 0.1 m/s |
| near: within 100 m | 25 cm | 10 cm | 0.5 m/s |
| far | 2 m | 50 cm | 2 m/s |

A car that's shown in the wrong lane, or that has come or gone, is out of tolerance at any distance.

## What's proved, and what's tested
Proved, for every call that returns:
- The corrections that are chosen for a tick include every other car whose acknowledged prediction is
  out of tolerance, and each has the car's true state.
- A car that needs no correction is within tolerance under the acknowledged prediction, and under any
  recorded correction that may have arrived since. Sending and acknowledging keep that record
  complete, and a late or repeated acknowledgment changes nothing.
- A car is not corrected if it's exactly where the acknowledged prediction has it, and no correction
  of it is outstanding.
- An error over a zone's limit is never tolerated, and what's tolerated on a collision course is
  tolerated when near, and that when far.
- Within a session, each report that's used is newer than the last.
- A contact gets a verdict just when its two cars aren't already in one, and the same verdict is queued
  for both of their drivers, and nobody else.
- The prediction keeps a car on the road, given that its next lane exists, and braking never reverses it.
- No datagram makes the code that reads it panic.

Only tested: checking the road file, the prediction's numbers (also against the demo's Python), which
zone a car is in, that smaller errors are tolerated and the wrong lane isn't, finding contacts and when
they end, the computer cars' driving, sessions and tokens, and the bytes on the wire. So is the code that
calls the proved parts on each tick, and records, sends and repeats what they chose.

Several of those tests use links that lose, repeat and reorder datagrams. Ignoring a late
*correction* is the simulator's job.

With 5,000 computer cars and 32 simulators, a tick took about 10 ms of its 20, on one core. If all
32 stay connected but acknowledge no cars, the traffic slows to about half speed.

## The code
| In src/ | Job |
|-|-|
| main, pump, lobby, wire | settings, the socket and the clock, sessions, and bytes |
| hub | each tick's work, with no input or output |
| view, belief, tolerance, survey | what each simulator shows, and when to correct it |
| world, reports, motion, road, units | where the cars really are |
| referee, contact, footprint | collisions |
| traffic, junctions, driving | the computer cars |
