# The protocol

Every datagram is at most 1,200 bytes, and begins with the bytes `S`, `T` and 1, a byte for its kind,
and a u64 id. Numbers are big-endian. A datagram that isn't exactly one request gets no reply.

| Kind | From | Id | Then |
|-|-|-|-|
| 0x01 hello | simulator | a random nonce | the SHA-256 of its road file (32 bytes), and its token |
| 0x81 welcome | server | the hello's nonce | u16 the simulator's car |
| 0x82 refusal | server | the request's id | u8 reason: 1 for a wrong token, 2 for another road |

## The prediction
Time is in ticks of 20 ms. A car's *motion* is five whole numbers:

| Field | Type | Meaning | Range |
|-|-|-|-|
| lane | u16 | its lane's position in the road file, from 0 | |
| along | u64 | µm from the start of the lane to the car's center | up to the lane's length |
| offset | i32 | µm to the left of the lane's center line | ±50 m |
| speed | i32 | µm/s along the lane | ±120 m/s |
| acceleration | i32 | µm/s² along the lane | ±50 m/s² |

A lane's length is the sum of its segments' lengths, each rounded down to a millimeter. To carry a
motion on by one tick, with each division rounded toward zero:

1. The new speed is `speed + acceleration / 50`.
2. If `speed >= 0` and the new speed is negative, or `speed < 0` and the new speed isn't negative,
   the new speed and the acceleration become 0. If the new speed is beyond ±120 m/s, it becomes that
   limit, and the acceleration becomes 0.
3. Add `(speed + new speed) / 100` to `along`.
4. If `along` is now over the lane's length, subtract that length, and go on to the first lane in its
   `next`. If there's none, the car stops at the end. If `along` is negative, the car stops at 0. A
   car that stops has speed and acceleration 0.

The server runs exactly this for every simulator. Between ticks, draw the cars however you like.
