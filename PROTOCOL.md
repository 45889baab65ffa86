# The protocol

Every datagram is at most 1,200 bytes, and begins with the bytes `S`, `T` and 1, a byte for its kind,
and a u64 id. Numbers are big-endian. A datagram that isn't exactly one request gets no reply.

| Kind | From | Id | Then |
|-|-|-|-|
| 0x01 hello | simulator | a random nonce | the SHA-256 of its road file (32 bytes), and its token |
| 0x81 welcome | server | the hello's nonce | u16 the simulator's car |
| 0x82 refusal | server | the request's id | u8 reason: 1 for a wrong token, 2 for another road |
