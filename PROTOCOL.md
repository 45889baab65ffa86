# The protocol

Every datagram is at most 1,200 bytes, and begins with the bytes `S`, `T` and 1, a byte for its kind,
and a u64 id. Numbers are big-endian. A datagram that isn't exactly one request gets no reply.

| Kind | From | Id | Then |
|-|-|-|-|
| 0x01 hello | simulator | a random nonce | the SHA-256 of its road file (32 bytes), and its token |
| 0x02 ack | simulator | the session | u64 an update's tick, u8 a count, and a u16 for each car in that update |
| 0x03 report | simulator | the session | u64 a tick, and its own car's motion on that tick |
| 0x04 goodbye | simulator | the session | |
| 0x05 verdict ack | simulator | the session | u64 a verdict's number |
| 0x81 welcome | server | the hello's nonce | u64 the session, u64 the tick, u16 the simulator's own car |
| 0x82 refusal | server | the request's id | u8 a reason |
| 0x83 update | server | the session | u64 the tick, u8 a count, and that many corrections |
| 0x84 verdict | server | the session | a verdict |

| Reason | Meaning |
|-|-|
| 1 | The token is wrong. A right one is 16 to 1,156 bytes, and a hello with a longer one gets this too. |
| 2 | The road file isn't the server's. |
| 3 | There's no such session for this address. Say hello again, with a new nonce. |
| 4 | The tick is too far from the server's clock. |
| 5 | The reported motion is out of range, or isn't on the road. |

## A session
Send a hello every 200 ms or so, until a welcome with its nonce arrives. Forget all cars, and send an
ack of the welcome's tick in the same way, until an update arrives. That starts the session, and ends
any other that the token had. Use one address and port throughout, and ignore datagrams whose id
isn't your session.

An update comes at least every 10 ticks. One with no corrections is a heartbeat. Acknowledge every
update, since the session ends once the newest that was acknowledged is 3 s old.

You aren't told when a session ends, or when the server restarts. So while updates are missing, send an
ack of the newest tick, with no cars, every 200 ms or so. If the session has gone, that's refused with
reason 3.

## Corrections
A correction is a u16 car, and then either a byte 1 and the car's motion on the update's tick, or a
byte 0 if the car isn't on the road. One tick may have several updates.

For each car, **keep the correction with the highest tick, and ignore any other,** even if the one
that you have says that the car has gone. Acknowledge the cars whose corrections you ignore, too. To
show a car, carry its motion on from that tick to the present.

The server corrects a car on every tick when the prediction that you acknowledged is out of
tolerance, or when a later one that may have reached you is. Your own car is never corrected.

## Reports
Take the present tick to be that of the newest update, plus one for each 20 ms since it arrived. You
may add the network's delay. Report your car on every tick, or only when it strays from the prediction
of your last report. It's on the road from your first report until your session ends.

The server uses the report with the highest tick, and ignores those that come too late to be that. A
report may be up to 50 ticks behind its clock, or 10 ahead, not counting any ticks that it's about to
make up after a stall. Reports aren't acknowledged, so repeat a change on later ticks.

After the server stalls, an update can set your clock back. Then report on every tick until you've
passed the highest tick that you had reported, or else that older report would have the last word.

## Verdicts
A simulator doesn't decide its own collisions. When two cars touch, each of their drivers is sent the
same verdict, on every tick until that driver acknowledges it, even in a later session.

| Field | Type | Meaning |
|-|-|-|
| number | u64 | counts from 1, since the server started |
| tick | u64 | the first tick after they touched |
| first, second | u16, u16 | the two cars, with the lower number first |
| striker | u8 | which was driving into the other: 0 neither, 1 the first, 2 the second, 3 both |
| x, y | i32, i32 | mm on the map, midway between their centers |
| closing speed | u32 | mm/s, square to the sides that met |

Acknowledge every copy, and act only on the first. A copy is the same in every field, and not just in
its number, which a restarted server uses again. Up to 16 are sent on a tick, oldest first. A driver
who leaves 256 unacknowledged is kept off the road until there are fewer, and its next report arrives.

## The prediction
Time is in ticks of 20 ms. A car's *motion* is five whole numbers:

| Field | Type | Meaning | Range |
|-|-|-|-|
| lane | u16 | its lane's position in the road file, from 0 | |
| along | u64 | µm from the start of the lane to the car's center | up to the lane's length |
| offset | i32 | µm to the left of the lane's center line | ±50 m |
| speed | i32 | µm/s along the lane | ±120 m/s |
| acceleration | i32 | µm/s² along the lane | ±50 m/s² |

A lane's length is the sum of its segments' lengths, each rounded down to a millimeter. To carry a
motion on by one tick, with each division rounded toward zero:

1. The new speed is `speed + acceleration / 50`.
2. If `speed >= 0` and the new speed is negative, or `speed < 0` and the new speed isn't negative,
   the new speed and the acceleration become 0. If the new speed is beyond ±120 m/s, it becomes that
   limit, and the acceleration becomes 0.
3. Add `(speed + new speed) / 100` to `along`.
4. If `along` is now over the lane's length, subtract that length, and go on to the first lane in its
   `next`. If there's none, the car stops at the end. If `along` is negative, the car stops at 0. A
   car that stops has speed and acceleration 0.

The server runs exactly this for every simulator. Between ticks, draw the cars however you like.
