# The roast log format, version 1

A log is a header, then any number of readings and events, and then an end record.

- Numbers are little-endian. `u8` and `u32` are unsigned, and `i16` is two's complement.
- A *name* is UTF-8 text that isn't empty and has no control characters (U+0000 to U+001F and U+007F to U+009F).
- Checksums are CRC-32, as in zip and PNG.

## The header

| Bytes | Type | Meaning |
|-|-|-|
| 8 | ASCII | `ROASTLOG` |
| 1 | u8 | The version, which is 1 |
| 4 | u32 | The batch number, which should differ from one log to the next |
| 1 | u8 | How many probes there are |
| varies | | For each probe, a u8 with the size of its name in bytes, and then the name |
| 4 | u32 | The checksum of all the bytes above |

Probes are numbered from 0 in this order, and no two have the same name. The header gives no sampling rates, since each reading has its own time.
