# The receiver
This is the data sheet of the invented receiver that the package drives.

## Behavior
It draws 25 mA while it's on, and nothing while it's off. It forgets everything when it's turned
off, and starts idle. There are 32 satellites, numbered from 0, and about ten are up at a time.

| Job | What it needs | Time |
|-|-|-|
| Find a satellite in a warm start | That satellite's orbit data | 2 s |
| Find a satellite in a full search | Any signal from it | 6 to 10 s |
| Read the time | Any satellite that it has found | 2 s |
| Download a satellite's orbit data | An unbroken signal of 32 dB-Hz or more | 30 s |
| Measure a position | Four satellites that it hears and has orbit data for | 1 s |

A change of search keeps the satellites that were found, and asking for the search that's already
running does nothing. Orbit data may be loaded at any time. The receiver doesn't check what it's
given, so expired or damaged data would give wrong positions.

## Frames
Both directions of the serial line carry frames. A frame is the byte `A5`, a byte for its kind, the
fields of that kind, and the CRC-32 (as in gzip) of all that. Numbers are little-endian. The line
may lose or damage a report, and may lose a command.

| Kind | Frame | Bytes | Direction |
|-|-|-|-|
| `01` | Warm start, with no fields | 6 | To the receiver |
| `02` | Full search, with no fields | 6 | To the receiver |
| `10` | Status | 51 | From it, each second |
| `11` | Position | 21 | From it, each second that it has one |
| `12` | Orbit | 64 | From it after a download, once per satellite while it stays on. Send the same bytes back to load them |

A *stamp* counts the milliseconds since the receiver was turned on, and is right to 0.05%.

| Status | Type | Meaning |
|-|-|-|
| 2 | u32 | Stamp |
| 6 | u32 | The satellites' time at that stamp, in whole seconds since 1970, or 0 if it hasn't been read |
| 10 | u8 | The search that's running: 0 for none, or the kind of its command |
| 11 | u32 | A bit for each satellite whose orbit data the receiver holds |
| 15 | 32 × u8 | Each satellite's signal in dB-Hz, or 0 if it isn't heard |

| Position | Type | Meaning |
|-|-|-|
| 2 | u32 | The stamp at which the measurement began |
| 6 | i32 | Latitude, in ten-millionths of a degree north |
| 10 | i32 | Longitude, in ten-millionths of a degree east |
| 14 | u16 | The expected (RMS) error in centimeters, at least 1. Half of its square is shared with the positions around it |
| 16 | u8 | How many satellites were used, from 4 to 32 |

| Orbit | Type | Meaning |
|-|-|-|
| 2 | u8 | The satellite |
| 3 | u32 | When the data expires, in seconds since 1970. That's when it goes stale or the satellite sets, and is at most four hours away |
| 7 | 53 bytes | The orbit itself, which only the receiver understands |
