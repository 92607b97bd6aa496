# The roast log format, version 1

A log is a header, then any number of readings and events, and then an end record.

- Numbers are little-endian. `u8` and `u32` are unsigned, and `i16` is two's complement.
- A *name* is UTF-8 text that isn't empty and has no control characters (U+0000 to U+001F and U+007F to U+009F).
- Checksums are CRC-32, as in zip and PNG.

## The header

| Bytes | Type | Meaning |
|-|-|-|
| 8 | ASCII | `ROASTLOG` |
| 1 | u8 | The version, which is 1 |
| 4 | u32 | The batch number, which should differ from one log to the next |
| 1 | u8 | How many probes there are |
| varies | | For each probe, a u8 with the size of its name in bytes, and then the name |
| 4 | u32 | The checksum of all the bytes above |

Probes are numbered from 0 in this order, and no two have the same name. The header gives no sampling rates, since each reading has its own time.

## Records

| Bytes | Type | Meaning |
|-|-|-|
| 1 | u8 | The marker 0xFE, which never occurs in UTF-8, so no record can start inside a label |
| 1 | ASCII | The kind: `R`, `E` or `Z` |
| 1 | u8 | The size of the payload in bytes |
| varies | | The payload |
| 4 | u32 | The checksum of the record's bytes above, continued from the header's checksum |

In zlib's terms, the checksum is `crc32(header_checksum, marker + kind + size + payload)`. So a record that's left over from another batch doesn't pass as one of this batch's.

| Kind | What it is | Payload |
|-|-|-|
| `R` | A reading | u32 time, u8 probe number, i16 temperature |
| `E` | An event | u32 time, and then its label, which is a name of up to 251 bytes |
| `Z` | The end of the log | Nothing |

A time is in milliseconds since the log was started. A temperature is in tenths of a degree Celsius, and can't be below absolute zero, so the lowest is -2731. Readings and events may come in any order, so a logger can buffer each probe separately.

## Damage

A damaged header is fatal, since no record can be verified without it. Any other damage is reported, and the rest of the log is converted.

| Damage | What the converter does |
|-|-|
| A missing marker, a wrong checksum or a record that's cut short | Skips to the next byte at which an intact record starts. It doesn't trust the damaged record's size. |
| No intact record after a checksum that matches, but one that starts inside it | Keeps both, and warns that bytes are missing. This happens if a checksum loses its last bytes, and the next record begins with the same ones. |
| A record with the right checksum that breaks a rule above | Skips that record. |
| Different temperatures for one probe at one time | Leaves them all out. A reading that's simply repeated counts once, and isn't damage. |
| No end record | Warns that the log may be incomplete. |
| Bytes after the end record | Ignores them. |

Records aren't numbered, so if whole ones are removed from the middle of a log, it looks as if they were never written.

A time can hold the marker. So an event can be made on purpose whose time and label spell another record, with the right checksum. That record is read if the event around it is damaged.
