# The broadcast format

A broadcast is a series of frames, in the order that they arrived. Numbers are unsigned, with the
most significant byte first. A value that may be negative is sent with 2^39 added. CRC-32 is zlib's.

## A frame

| Bytes | Field |
|-|-|
| 1 | 0xb7 |
| 2 | The size of the message, at most 1017 |
| n | The message: an announcement or a part |
| 4 | The CRC-32 of all the above |

## An announcement of a base's position

| Bytes | Field |
|-|-|
| 1 | 1 |
| 2 | The station |
| 6 | The time, in milliseconds since 1970 in UTC, up to the end of 9999 |
| 15 | x, y and z, in 0.1 mm, each plus 2^39 |

## A part of an instant

Each part has its own masks, so a lost frame can't shift another frame's values.

| Bytes | Field |
|-|-|
| 1 | 2 |
| 2 | The station |
| 6 | The time |
| 4 | The fingerprint: the CRC-32 of the 15 bytes of the base's position |
| 4 | The tag, which tells packings of one instant apart: the CRC-32 of all its parts' masks and readings |
| 1 | How many parts the instant has, from 1 |
| 1 | This part's index, from 0 |
| 8 | The satellite mask, with a bit for each of satellites 1 to 64 |
| 4 | The signal mask, with a bit for each of signals 1 to 32 |
| n | The cell mask: for each marked satellite in turn, a bit for each marked signal |
| 11 each | A reading for each marked cell: the range in mm (5), the phase in thousandths of a cycle plus 2^39 (5), and the strength in dB-Hz (1) |

A mask starts at the highest bit of its first byte, and zeros fill its last. Parts belong together
only if their station, time, fingerprint, tag and count all agree.

For example, if satellite 1 has signal 2, and satellite 64 has signals 2 and 32, the masks are
`8000000000000001`, `40000001` and `b0` in hex. The cell mask's bits, 1011, stand for (1, 2),
(1, 32), (64, 2) and (64, 32), and three readings follow.
