"""Writes the made-up sample logs into a folder: python3 samples/make.py samples

It's also an example of a writer for FORMAT.md.
"""
import math
import struct
import sys
import zlib
from pathlib import Path


class Log:
    def __init__(self, batch_number, probe_names):
        header = b"ROASTLOG" + struct.pack("<BIB", 1, batch_number, len(probe_names))
        for name in probe_names:
            header += bytes([len(name.encode())]) + name.encode()
        self.header_checksum = zlib.crc32(header)
        self.header = header + struct.pack("<I", self.header_checksum)

    def record(self, kind, payload):
        record = b"\xfe" + kind + bytes([len(payload)]) + payload
        return record + struct.pack("<I", zlib.crc32(record, self.header_checksum))

    def reading(self, ms, probe, celsius):
        return self.record(b"R", struct.pack("<IBh", ms, probe, round(celsius * 10)))

    def event(self, ms, label):
        return self.record(b"E", struct.pack("<I", ms) + label.encode())

    def end(self):
        return self.record(b"Z", b"")


def tiny():
    log = Log(1, ["bean", "exhaust"])
    return b"".join([
        log.header,
        log.reading(0, 0, 195.0),
        log.reading(500, 1, 221.0),
        log.reading(2000, 0, 195.6),
        log.event(2340, "first crack"),
        log.reading(3000, 1, 222.5),
        log.reading(4000, 0, 196.0),
        log.end(),
    ])


def bean(seconds):
    """The hot probe is cooled by the cold beans, and then follows them up."""
    return 250 - 225 * math.exp(-seconds / 380) + 170 * math.exp(-seconds / 32)


def exhaust(seconds):
    return 245 - 110 * math.exp(-seconds / 300) + 80 * math.exp(-seconds / 25)


def drum(seconds):
    return 215 + seconds / 25 - 18 * math.sin(math.pi * min(seconds, 240) / 240)


def full_records(log):
    """An 11-minute roast, in which the exhaust probe is silent for half a minute."""
    events = [
        (0, "charge"),
        (85_120, "turning point"),
        (308_400, "dry end"),
        (420_000, "gas down, fan up"),
        (535_270, "first crack"),
        (659_815, "drop"),
    ]
    timed = [(ms, log.event(ms, label)) for ms, label in events]
    for probe, curve, first_ms, period_ms in [
        (0, bean, 0, 1000),
        (1, exhaust, 1300, 2500),
        (2, drum, 2000, 4000),
    ]:
        for ms in range(first_ms, 660_001, period_ms):
            if not (curve is exhaust and 200_000 < ms < 230_000):
                timed.append((ms, log.reading(ms, probe, curve(ms / 1000))))
    return [record for _, record in sorted(timed)]


def full():
    log = Log(2, ["bean", "exhaust", "drum"])
    return log.header + b"".join(full_records(log)) + log.end()


def damaged():
    """The same roast with a flipped bit, a blanked stretch, and a power cut before the drop."""
    data = bytearray(full())
    data[1000] ^= 0x10
    data[8192:8704] = bytes(512)
    return data[:-200]


if __name__ == "__main__":
    for sample in [tiny, full, damaged]:
        (Path(sys.argv[1]) / f"{sample.__name__}.roast").write_bytes(sample())
